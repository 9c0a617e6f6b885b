# A thousand listeners all lose every other packet, just below the source. The first loss draws
# over a hundred requests. Then the timers spread out, until a few are enough.
source studio
router hub under studio 5ms
receivers 1000 home under hub 10ms..30ms

send 25 every 1s
status every 10s  # Each round of statuses is a million deliveries.

drop original 2 from studio to hub
drop original 4 from studio to hub
drop original 6 from studio to hub
drop original 8 from studio to hub
drop original 10 from studio to hub
drop original 12 from studio to hub
drop original 14 from studio to hub
drop original 16 from studio to hub
drop original 18 from studio to hub
drop original 20 from studio to hub
drop original 22 from studio to hub
drop original 24 from studio to hub
