#!/bin/sh
# Runs the built program on large groups whose timers have to prevent a flood.
set -e
here=$(dirname "$0")

# Runs the file `scenario` with any options, which has to print exactly what's in expected/NAME.txt.
expect() {
  name=$1
  shift
  "$PROGRAM" - "$@" < scenario > out
  diff "$here/expected/$name.txt" out
}

# This is alone.txt the other way around. Twelve lone losses widen the holders' windows. Only the
# source has the next packet that's lost, and it answers promptly.
sed 's/studio to hub/hub to home900/; s/hub to home500/studio to hub/' \
  "$here/../examples/alone.txt" > scenario
expect flood_after_lone_losses

# The source mends near's frequent losses, which mustn't undo what the hundred learn from h1's.
cat > scenario <<END
source s
receiver near under s 1ms
router hub under s 100ms
receivers 100 h under hub 1ms
send 101 every 2s
END
for packet in $(seq 10 10 100); do
  echo "drop original $((packet - 9))..$((packet - 1)) from s to near"
  echo "drop original $packet from hub to h1"
done >> scenario
expect flood_of_answers

# The thousand hear near's request, and its repair only reaches them after their first limit.
cat > scenario <<END
source s
receiver near under s 100ms
receivers 1000 h under near 20ms
send 2 every 1ms
drop original 1 from s to near
ask within 500ms
END
expect flood_on_limit --seed 2

# The repair for near's request never reaches the hundred, so their duplicates come with the retry.
cat > scenario <<END
source s
receiver near under s 10ms
router hub under near 1ms
receivers 100 h under hub 100ms
send 20 every 20s
drop original from s to near
drop repair from near to hub
END
expect flood_with_retry

# Near alone asks for the first loss of each pair, so the duplicates come with the second.
cat > scenario <<END
source s
receiver near under s 1ms
router hub under near 5ms
receivers 100 h under hub 20ms
send 800 every 20ms
END
for packet in $(seq 50 50 750); do
  echo "drop original $packet from s to near"
  echo "drop original $((packet + 2)) from near to hub"
done >> scenario
expect flood_in_burst
