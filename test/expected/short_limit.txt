  3000.000  studio sends original 1
  3000.000  studio loses studio's original 1 on the link to ann
  3100.000  studio sends original 2
  3140.000  ann hears studio's original 2: misses 1, and will ask at 3175.000
  3175.000  ann sends request 1
  3210.000  ann sends request 1
  3215.000  studio hears ann's request 1: will answer at 3275.817
  3245.000  ann sends request 1
  3275.817  studio sends repair 1
  3280.000  ann sends request 1
  3315.000  ann sends request 1
  3315.817  ann hears studio's repair 1: recovers it

Delivered 2 packets to 1 receiver, and finished at 3355.000 ms.

Packet  Asked                  Repaired  Recovered  Unnoticed ms  Delay ms: min   median      max
     1  ann, ann, ann +2 more  studio            1       100.000        175.817  175.817  175.817

Message   Sent  Duplicates  Link crossings  Drops
original     2           0               1      1
request      5           0               5      0
repair       1           0               1      0
status       7           0               7      0

Repairs that mended nobody: 0 of 1
Repair copies that reached a holder: 0 of 1
