#!/bin/sh
# Runs the built program on a million packets, with a line in the loss script for every twentieth.
# Each run takes about a second, and minutes if each message is compared with every line.
set -e

# Every way that a line can pick out a packet: by its number, a range, its time, or number and time.
for form in number range time both; do
  awk -v form="$form" 'BEGIN {
    print "source studio"
    print "receiver ann under studio 10ms"
    print "send 1000000 every 10ms from 10ms"
    for (line = 0; line < 50000; line++) {
      packet = (line * 7919 % 50000 + 1) * 20  # In no useful order.
      span = sprintf("during %dms..%dms", packet * 10, packet * 10 + 5)
      if (form == "number") print "drop original", packet, "from studio to ann"
      if (form == "range") print "drop original", packet - 1 ".." packet, "from studio to ann"
      if (form == "time") print "drop original from studio to ann", span
      if (form == "both") print "drop original", packet, "from studio to ann", span
    }
  }' > scenario

  echo "by $form"
  timeout 30 "$PROGRAM" scenario > out
  if [ "$form" = range ]; then losses='900,000 +100,000'; else losses='950,000 +50,000'; fi
  grep -qE "^original +1,000,000 +0 +$losses\$" out
done
