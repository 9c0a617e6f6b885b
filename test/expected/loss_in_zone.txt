  3000.000  studio sends original 1
  3100.000  studio sends original 2
  3145.000  lab loses studio's original 2 on the link to ann
  3200.000  studio sends original 3
  3246.000  ann hears studio's original 3: misses 2, and will ask at 3254.040
  3254.040  ann sends request 2 in lab
  3257.040  bob hears ann's request 2 in lab: will answer at 3261.245
  3261.245  bob sends repair 2 in lab
  3264.245  ann hears bob's repair 2 in lab: recovers it

Delivered 3 packets to 4 receivers, and finished at 3264.245 ms.

Packet  Asked  Repaired  Recovered  Unnoticed ms  Delay ms: min  median     max
     2  ann    bob               1       100.000         18.245  18.245  18.245

Message   Sent  Duplicates  Link crossings  Drops
original     3           0              17      1
request      1           0               2      0
repair       1           0               2      0
status      16           0              95      0

Repairs that mended nobody: 0 of 1
Repair copies that reached a holder: 0 of 1

Zone    Requests  Repairs  Link crossings  Recovered  Delay ms: median     max
lab            1        1               4          1            18.245  18.245
studio         0        0               0          0

Packet  Message  Sender     At ms  Mended  Duplicate  Zone
     2  request  ann     3254.040       -  no         lab
     2  repair   bob     3261.245       1  no         lab

Packet  Receiver  Repairer  Unnoticed ms  Delay ms
     2  ann       bob            100.000    18.245
