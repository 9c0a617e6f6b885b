Delivered 3 packets to 4 receivers, and finished at 3247.000 ms.

Nobody asked for a repair.

Message   Sent  Duplicates  Link crossings  Drops
original     3           0              18      0
request      0           0               0      0
repair       0           0               0      0
status      15           0              90      0

Zone    Requests  Repairs  Link crossings  Recovered  Delay ms: median  max
lab            0        0               0          0
studio         0        0               0          0
