#!/bin/sh
# Runs the built program with a thousand listeners in a hundred zones, and then in one deep nest.
set -e

awk 'BEGIN {
  print "source studio\nsend 2001 every 10ms\nstatus every 10s"
  for (lab = 0; lab < 100; lab++) {
    print "router lab" lab, "under studio 20ms\nzone lab" lab
    print "receivers 10 desk" lab "-", "under lab" lab, "1ms..5ms"
  }
  for (loss = 0; loss < 1000; loss++) {
    print "drop original", loss * 2 + 2, "from lab" loss % 100, "to desk" loss % 100 "-" int(loss / 100) + 1
  }
}' > scenario

# Each listener loses one packet, and nobody outside its lab hears of that.
timeout 60 "$PROGRAM" scenario > out
grep -q '^Delivered 2,001 packets to 1,000 receivers' out
test "$(grep -cE '^lab[0-9]+ +10 +[0-9]+ +[0-9]+ +10 ' out)" -eq 100
grep -qE '^studio +0 +0 +0 +0$' out

awk 'BEGIN {
  print "source n0\nsend 3 every 1s\nstatus every 10s"
  for (id = 1; id <= 1000; id++) print "receiver n" id, "under n" id - 1, "100us"
  for (id = 1; id < 1000; id++) print "zone n" id
  print "drop original 2 from n0 to n1"
}' > scenario

# No zone has the packet, so they all get it from the whole group.
timeout 60 "$PROGRAM" scenario > out
grep -qE '^n0 +[0-9]+ +1 +[0-9,]+ +1,000 ' out
