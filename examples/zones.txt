# A hundred listeners in four wings, each of which is a zone. Twenty packets are each lost by one
# listener. Then packet 42 is lost by the whole north wing, which can't mend that for itself.
source studio
router core under studio 20ms
receiver archive under core 1ms

router north under core 10ms
receivers 25 north under north 1ms..10ms
zone north

router east under core 10ms
receivers 25 east under east 1ms..10ms
zone east

router south under core 10ms
receivers 25 south under south 1ms..10ms
zone south

router west under core 10ms
receivers 25 west under west 1ms..10ms
zone west

send 43 every 100ms

drop original 2 from north to north1
drop original 4 from east to east8
drop original 6 from south to south15
drop original 8 from west to west22
drop original 10 from north to north4
drop original 12 from east to east11
drop original 14 from south to south18
drop original 16 from west to west25
drop original 18 from north to north7
drop original 20 from east to east14
drop original 22 from south to south21
drop original 24 from west to west3
drop original 26 from north to north10
drop original 28 from east to east17
drop original 30 from south to south24
drop original 32 from west to west6
drop original 34 from north to north13
drop original 36 from east to east20
drop original 38 from south to south2
drop original 40 from west to west9

drop original 42 from core to north
