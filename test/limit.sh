#!/bin/sh
# Runs the built program with a limit on asking: README.md's example, and then the shortest limit.
set -e

awk 'BEGIN {
  print "source studio\nrouter hub under studio 5ms\nreceivers 1000 home under hub 10ms..30ms"
  print "send 27 every 1s\nstatus every 10s"
  for (packet = 2; packet <= 24; packet += 2) print "drop original", packet, "from studio to hub"
  print "drop original 26 from hub to home500"
}' > scenario

"$PROGRAM" scenario > before
echo 'ask within 500ms' >> scenario
"$PROGRAM" scenario > after
grep -qE '^ +26  home500 .* 21912\.461$' before
grep -qE '^ +26  home500 .* 590\.599$' after

# The shared losses draw no more requests than they did.
grep -qE '^request +345 ' before
grep -qE '^request +345 ' after

cat > scenario <<END
source studio
receivers 2 far under studio 100s
send 2 every 1ms from 1000s
ask within 1ms
drop original 1 from studio to far1
drop original 1 from studio to far2
END

# Each asks every millisecond for the 200 s until it hears the other. That takes about a second, and
# minutes if each request that's heard marks the hearer's duplicates all over again.
timeout 30 "$PROGRAM" scenario > out
grep -qE '^request +400,000 +399,999 ' out
