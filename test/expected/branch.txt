Delivered 5 packets to 6 receivers, and finished at 4013.061 ms.

Packet  Asked         Repaired  Recovered  Unnoticed ms  Delay ms: min   median      max
     2  ann           hana              5       100.000        132.501  132.501  132.501
     5  desk1, desk2  ann               4       302.921        224.140  224.140  224.140

Message   Sent  Duplicates  Link crossings  Drops
original     5           0              29      2
request      3           1              24      0
repair       2           0              16      0
status      28           0             224      0

Repairs that mended nobody: 0 of 2
Repair copies that reached a holder: 3 of 12
