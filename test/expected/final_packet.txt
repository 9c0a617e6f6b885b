  3000.000  s sends original 1
  3010.000  s sends original 2
  3020.000  h loses s's original 2 on the link to a
  3020.000  h loses s's original 2 on the link to b
  3696.449  h loses a's status on the link to b
  3710.576  h loses s's status on the link to a
  3710.576  h loses s's status on the link to b
  3725.568  h loses h's status on the link to a
  3725.568  h loses h's status on the link to b
  3900.936  h loses b's status on the link to a
  4696.449  h loses a's status on the link to b
  4710.576  h loses s's status on the link to b
  4712.576  a hears s's status: misses 2, and will ask at 4743.067
  4725.568  h loses h's status on the link to b
  4743.067  a sends request 2
  4745.067  h loses a's request 2 on the link to b
  4745.067  h hears a's request 2: will answer at 4748.213
  4748.213  h sends repair 2
  4750.213  a hears h's repair 2: recovers it
  4755.067  s hears a's request 2: will answer at 4770.412
  4758.213  s hears h's repair 2: cancels its answer
  4778.213  b hears h's repair 2: recovers it

Delivered 2 packets to 3 receivers, and finished at 4778.213 ms.

Packet  Asked  Repaired  Recovered  Unnoticed ms  Delay ms: min  median     max
     2  a      h                 2      1728.213          0.000  18.818  37.637

Message   Sent  Duplicates  Link crossings  Drops
original     2           0               4      2
request      1           0               2      1
repair       1           0               3      0
status      19           0              48      9

Repairs that mended nobody: 0 of 1
Repair copies that reached a holder: 1 of 3

Packet  Message  Sender     At ms  Mended  Duplicate
     2  request  a       4743.067       -  no
     2  repair   h       4748.213       2  no

Packet  Receiver  Repairer  Unnoticed ms  Delay ms
     2  a         h             1690.576    37.637
     2  b         h             1728.213     0.000
