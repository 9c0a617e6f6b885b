  3000.000  studio sends original 1
  3100.000  studio sends original 2
  3145.000  lab loses studio's original 2 on the link to ann
  3200.000  studio sends original 3
  3246.000  ann hears studio's original 3: misses 2, and will ask at 3369.278
  3369.278  ann sends request 2
  3369.278  ann loses ann's request 2 on the link to lab
  3683.610  ann sends request 2
  3683.610  ann loses ann's request 2 on the link to lab
  4083.610  ann sends request 2
  4083.610  ann loses ann's request 2 on the link to lab
  4483.610  ann sends request 2
  4486.610  bob hears ann's request 2: will answer at 4490.815
  4490.815  bob sends repair 2
  4492.610  cat hears ann's request 2: will answer at 4504.188
  4493.815  ann hears bob's repair 2: recovers it
  4500.815  cat hears bob's repair 2: cancels its answer
  4529.610  studio hears ann's request 2: will answer at 4599.550
  4537.815  studio hears bob's repair 2: cancels its answer

Delivered 3 packets to 3 receivers, and finished at 4537.815 ms.

Packet  Asked                  Repaired  Recovered  Unnoticed ms  Delay ms: min    median       max
     2  ann, ann, ann +1 more  bob               1       100.000       1247.815  1247.815  1247.815

Message   Sent  Duplicates  Link crossings  Drops
original     3           0              14      1
request      4           0               5      3
repair       1           0               5      0
status      18           0              90      0

Repairs that mended nobody: 0 of 1
Repair copies that reached a holder: 2 of 3

Packet  Message  Sender     At ms  Mended  Duplicate
     2  request  ann     3369.278       -  no
     2  request  ann     3683.610       -  no
     2  request  ann     4083.610       -  no
     2  request  ann     4483.610       -  no
     2  repair   bob     4490.815       1  no

Packet  Receiver  Repairer  Unnoticed ms  Delay ms
     2  ann       bob            100.000  1247.815
