Delivered 2 packets to 1,001 receivers, and finished at 3723.006 ms.

Packet  Asked  Repaired  Recovered  Unnoticed ms  Delay ms: min   median      max
     1  near   s             1,001         1.000        602.006  602.006  602.006

Message    Sent  Duplicates  Link crossings  Drops
original      2           0           1,001      1
request       1           0           1,001      0
repair        1           0           1,001      0
status    3,737           0       3,719,737      0

Repairs that mended nobody: 0 of 1
Repair copies that reached a holder: 0 of 1,001
