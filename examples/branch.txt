# A branch office at the end of a long link loses packet 2, and later the final packet.
#
#   studio --40ms-- core --2ms-- hana
#                     \--3ms-- ann --15ms-- office --2..8ms-- desk1 to desk4
source studio
router core under studio 40ms
receiver hana under core 2ms
receiver ann under core 3ms
router office under ann 15ms
receivers 4 desk under office 2ms..8ms

send 5 every 100ms

drop original 2 from core to ann
drop original 5 from ann to office
