  3000.000  studio sends original 1
  3100.000  studio sends original 2
  3100.000  studio loses studio's original 2 on the link to campus
  3200.000  studio sends original 3
  3243.000  cat hears studio's original 3: misses 2, and will ask at 3268.728
  3246.000  ann hears studio's original 3: misses 2, and will ask at 3254.040
  3247.000  bob hears studio's original 3: misses 2, and will ask at 3255.409
  3254.040  ann sends request 2 in lab
  3255.409  bob sends request 2 in lab
  3257.040  bob hears ann's request 2 in lab: holds back, and will ask at 3308.179
  3258.409  ann hears bob's request 2 in lab: holds back, and will ask at 3301.159
  3268.728  cat sends request 2 in campus
  3277.728  ann hears cat's request 2 in campus: holds back, and will ask at 3493.630
  3278.728  bob hears cat's request 2 in campus: holds back, and will ask at 3419.325
  3409.685  cat sends request 2
  3418.685  ann hears cat's request 2: holds back, and will ask at 3639.819
  3419.325  bob sends request 2
  3419.685  bob hears cat's request 2: holds back, and will ask at 3672.869
  3422.325  ann hears bob's request 2: holds back, and will ask at 3643.459
  3429.325  cat hears bob's request 2: holds back, and will ask at 3661.767
  3452.685  studio hears cat's request 2: will answer at 3518.064
  3482.685  far hears cat's request 2: will answer at 3606.538
  3518.064  studio sends repair 2
  3548.064  far hears studio's repair 2: cancels its answer
  3561.064  cat hears studio's repair 2: recovers it
  3564.064  ann hears studio's repair 2: recovers it
  3565.064  bob hears studio's repair 2: recovers it

Delivered 3 packets to 4 receivers, and finished at 3565.064 ms.

Packet  Asked                  Repaired  Recovered  Unnoticed ms  Delay ms: min   median      max
     2  ann, bob, cat +2 more  studio            3       100.000        318.064  318.064  318.064

Message   Sent  Duplicates  Link crossings  Drops
original     3           0              13      1
request      5           2              20      0
repair       1           0               6      0
status      17           0             102      0

Repairs that mended nobody: 0 of 1
Repair copies that reached a holder: 1 of 4

Zone    Requests  Repairs  Link crossings  Recovered  Delay ms: median      max
campus         1        0               4          0
lab            2        0               4          0
studio         2        1              18          3           318.064  318.064

Packet  Message  Sender     At ms  Mended  Duplicate  Zone
     2  request  ann     3254.040       -  no         lab
     2  request  bob     3255.409       -  yes        lab
     2  request  cat     3268.728       -  no         campus
     2  request  cat     3409.685       -  no         studio
     2  request  bob     3419.325       -  yes        studio
     2  repair   studio  3518.064       3  no         studio

Packet  Receiver  Repairer  Unnoticed ms  Delay ms
     2  cat       studio         100.000   318.064
     2  ann       studio         100.000   318.064
     2  bob       studio         100.000   318.064
