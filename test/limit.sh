#!/bin/sh
# Runs the built program with a limit on asking: README.md's example, and then the shortest limit.
set -e

example="$(dirname "$0")/../examples/alone.txt"
"$PROGRAM" "$example" > limited
grep -v '^ask' "$example" | "$PROGRAM" - > unlimited
grep -qE '^ +26  home500 .* 21912\.461$' unlimited
grep -qE '^ +26  home500 .* 590\.599$' limited

# The shared losses draw no more requests with the limit than without.
grep -qE '^request +345 ' unlimited
grep -qE '^request +345 ' limited

cat > scenario <<END
source studio
receivers 2 far under studio 100s
send 2 every 1ms from 1000s
ask within 1ms
drop original 1 from studio to far1
drop original 1 from studio to far2
END

# Each asks every millisecond for the 200 s until it hears the other. That takes about a second, and
# minutes if each request that's heard marks the hearer's duplicates all over again.
timeout 30 "$PROGRAM" scenario > out
grep -qE '^request +400,000 +399,999 ' out
