# The thousand listeners share twelve losses, which spreads their timers over many seconds. Then
# home500 loses a packet alone. Without the last line, it takes 22 seconds to recover it.
source studio
router hub under studio 5ms
receivers 1000 home under hub 10ms..30ms

send 27 every 1s
status every 10s  # Each round of statuses is a million deliveries.

drop original 2 from studio to hub
drop original 4 from studio to hub
drop original 6 from studio to hub
drop original 8 from studio to hub
drop original 10 from studio to hub
drop original 12 from studio to hub
drop original 14 from studio to hub
drop original 16 from studio to hub
drop original 18 from studio to hub
drop original 20 from studio to hub
drop original 22 from studio to hub
drop original 24 from studio to hub
drop original 26 from hub to home500

ask within 500ms
