#!/bin/sh
# Runs the built program with a thousand listeners, who lose packets next to the source.
set -e

# The example's last loss is moved to the final packet, which only a status can reveal.
sed 's/original 24 /original 25 /' "$(dirname "$0")/../examples/thousand.txt" > scenario
grep -q '^drop original 25 ' scenario

"$PROGRAM" scenario --details > out
"$PROGRAM" - --details < scenario > again
cmp out again
grep -q '^Delivered 25 packets to 1,000 receivers' out

# Counts the messages of a kind for a packet.
count() { grep -cE "^ +$2  $1 " out; }

# Most listeners hold back from the first loss on, and nearly all do once the timers have adapted.
test "$(count request 2)" -le 200
test "$(count request 22)" -le 5

# One repair mends them all each time, even for the final packet.
test "$(count repair '[0-9]+')" -eq 12
test "$(grep -cE ' repair +studio .* 1,000  no$' out)" -eq 12
