  5000.000  s sends original 1
  5000.000  s loses s's original 1 on the link to far
  5000.000  s loses s's original 1 on the link to near
  5010.000  s sends original 2
  5110.000  near hears s's original 2: misses 1, and will ask at 5400.526
  5210.000  far hears s's original 2: misses 1, and will ask at 5936.967
  5400.526  near sends request 1
  5400.526  near loses near's request 1 on the link to s
  5936.967  far sends request 1
  6089.108  near sends request 1
  6136.967  s loses far's request 1 on the link to near
  6136.967  s hears far's request 1: will answer at 6441.054
  6389.108  far hears near's request 1: holds back, and will ask at 7907.172
  6441.054  s sends repair 1
  6541.054  near hears s's repair 1: recovers it
  6641.054  far hears s's repair 1: recovers it

Delivered 2 packets to 2 receivers, and finished at 6641.054 ms.

Packet  Asked            Repaired  Recovered  Unnoticed ms  Delay ms: min    median       max
     1  near, far, near  s                 2        10.000       1431.054  1431.054  1431.054

Message   Sent  Duplicates  Link crossings  Drops
original     2           0               2      2
request      3           0               3      2
repair       1           0               2      0
status      20           0              40      0

Repairs that mended nobody: 0 of 1
Repair copies that reached a holder: 0 of 2
