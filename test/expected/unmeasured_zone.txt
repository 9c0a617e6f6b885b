     0.000  studio sends original 1
    10.000  studio sends original 2
    20.000  ann loses studio's original 1 on the link to bob
    32.000  bob hears studio's original 2: misses 1, and will ask at 322.526
   322.526  bob sends request 1 in ann
   324.526  ann hears bob's request 1 in ann: will answer at 506.268

Sent 2 packets to 2 receivers, and stopped unfinished at 450.000 ms.

Packet  Asked  Repaired  Recovered  Unnoticed ms  Delay ms: min  median  max
     1  bob    -                 0

Packet 1 hasn't reached bob.

Message   Sent  Duplicates  Link crossings  Drops
original     2           0               3      1
request      1           0               1      0
repair       0           0               0      0
status       0           0               0      0

Zone    Requests  Repairs  Link crossings  Recovered  Delay ms: median  max
ann            1        0               1          0
studio         0        0               0          0
