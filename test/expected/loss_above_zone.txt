  3000.000  studio sends original 1
  3100.000  studio sends original 2
  3140.000  campus loses studio's original 2 on the link to lab
  3200.000  studio sends original 3
  3246.000  ann hears studio's original 3: misses 2, and will ask at 3254.040
  3247.000  bob hears studio's original 3: misses 2, and will ask at 3255.409
  3254.040  ann sends request 2 in lab
  3255.409  bob sends request 2 in lab
  3257.040  bob hears ann's request 2 in lab: holds back, and will ask at 3308.179
  3258.409  ann hears bob's request 2 in lab: holds back, and will ask at 3301.159
  3301.159  ann sends request 2 in campus
  3304.159  bob hears ann's request 2 in campus: holds back, and will ask at 3444.756
  3310.159  cat hears ann's request 2 in campus: will answer at 3321.737
  3321.737  cat sends repair 2 in campus
  3330.737  ann hears cat's repair 2 in campus: recovers it
  3331.737  bob hears cat's repair 2 in campus: recovers it

Delivered 3 packets to 4 receivers, and finished at 3331.737 ms.

Packet  Asked          Repaired  Recovered  Unnoticed ms  Delay ms: min  median     max
     2  ann, bob, ann  cat               2       100.000         84.737  84.737  84.737

Message   Sent  Duplicates  Link crossings  Drops
original     3           0              15      1
request      3           1               8      0
repair       1           0               4      0
status      16           0              96      0

Repairs that mended nobody: 0 of 1
Repair copies that reached a holder: 0 of 2

Zone    Requests  Repairs  Link crossings  Recovered  Delay ms: median     max
lab            2        0               4          0
campus         1        1               8          2            84.737  84.737
studio         0        0               0          0
