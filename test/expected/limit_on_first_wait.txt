  3000.000  studio sends original 1
  3100.000  studio sends original 2
  3145.000  lab loses studio's original 2 on the link to ann
  3200.000  studio sends original 3
  3246.000  ann hears studio's original 3: misses 2, and will ask at 3326.000
  3326.000  ann sends request 2
  3329.000  bob hears ann's request 2: will answer at 3333.205
  3333.205  bob sends repair 2
  3335.000  cat hears ann's request 2: will answer at 3346.578
  3336.205  ann hears bob's repair 2: recovers it
  3343.205  cat hears bob's repair 2: cancels its answer
  3372.000  studio hears ann's request 2: will answer at 3441.940
  3380.205  studio hears bob's repair 2: cancels its answer

Delivered 3 packets to 3 receivers, and finished at 3380.205 ms.

Packet  Asked  Repaired  Recovered  Unnoticed ms  Delay ms: min  median     max
     2  ann    bob               1       100.000         90.205  90.205  90.205

Message   Sent  Duplicates  Link crossings  Drops
original     3           0              14      1
request      1           0               5      0
repair       1           0               5      0
status      13           0              65      0

Repairs that mended nobody: 0 of 1
Repair copies that reached a holder: 2 of 3
