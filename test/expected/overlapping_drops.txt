Delivered 4 packets to 1 receiver, and finished at 3688.469 ms.

Packet  Asked            Repaired         Recovered  Unnoticed ms  Delay ms: min   median      max
     2  a, a, a +1 more  s, s, s +1 more          1       100.000        478.469  478.469  478.469

Message   Sent  Duplicates  Link crossings  Drops
original     4           0               3      1
request      4           0               4      0
repair       4           0               1      3
status       7           0               7      0

Repairs that mended nobody: 3 of 4
Repair copies that reached a holder: 0 of 1

Packet  Message  Sender     At ms  Mended  Duplicate
     2  request  a       3246.349       -  no
     2  repair   s       3271.553       0  no
     2  request  a       3322.253       -  no
     2  repair   s       3347.994       0  no
     2  request  a       3408.657       -  no
     2  repair   s       3432.570       0  no
     2  request  a       3651.497       -  no
     2  repair   s       3678.469       1  no

Packet  Receiver  Repairer  Unnoticed ms  Delay ms
     2  a         s              100.000   478.469
