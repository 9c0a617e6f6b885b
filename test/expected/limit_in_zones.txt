  3000.000  studio sends original 1
  3100.000  studio sends original 2
  3145.000  lab loses studio's original 2 on the link to ann
  3200.000  studio sends original 3
  3246.000  ann hears studio's original 3: misses 2, and will ask at 3254.040
  3254.040  ann sends request 2 in lab
  3254.040  ann loses ann's request 2 in lab on the link to lab
  3279.040  ann sends request 2 in campus
  3279.040  ann loses ann's request 2 in campus on the link to lab
  3304.040  ann sends request 2
  3307.040  bob hears ann's request 2: will answer at 3311.245
  3311.245  bob sends repair 2
  3313.040  cat hears ann's request 2: will answer at 3324.618
  3314.245  ann hears bob's repair 2: recovers it
  3321.245  cat hears bob's repair 2: cancels its answer
  3350.040  studio hears ann's request 2: will answer at 3419.980
  3358.245  studio hears bob's repair 2: cancels its answer

Delivered 3 packets to 3 receivers, and finished at 3358.245 ms.

Packet  Asked          Repaired  Recovered  Unnoticed ms  Delay ms: min  median     max
     2  ann, ann, ann  bob               1       100.000         68.245  68.245  68.245

Message   Sent  Duplicates  Link crossings  Drops
original     3           0              14      1
request      3           0               5      2
repair       1           0               5      0
status      13           0              65      0

Repairs that mended nobody: 0 of 1
Repair copies that reached a holder: 2 of 3

Zone    Requests  Repairs  Link crossings  Recovered  Delay ms: median     max
lab            1        0               0          0
campus         1        0               0          0
studio         1        1              10          1            68.245  68.245
