  3000.000  studio sends original 1
  3000.000  studio loses studio's original 1 on the link to ann
  3100.000  studio sends original 2
  3140.000  ann hears studio's original 2: misses 1, and will ask at 3141.000
  3141.000  ann sends request 1
  3142.000  ann sends request 1
  3143.000  ann sends request 1

Sent 2 packets to 1 receiver, and stopped unfinished at 3143.500 ms.

Packet  Asked          Repaired  Recovered  Unnoticed ms  Delay ms: min  median  max
     1  ann, ann, ann  -                 0

Packet 1 hasn't reached ann.

Message   Sent  Duplicates  Link crossings  Drops
original     2           0               1      1
request      3           0               3      0
repair       0           0               0      0
status       6           0               6      0
