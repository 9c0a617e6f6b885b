  3000.000  s sends original 1
  3000.000  s loses s's original 1 on the link to near
  3100.000  s sends original 2
  3101.000  near hears s's original 2: misses 1, and will ask at 3104.635
  3104.635  near sends request 1
  3104.635  near loses near's request 1 on the link to s
  3112.227  near sends request 1
  3112.227  near loses near's request 1 on the link to s
  3120.867  near sends request 1
  3120.867  near loses near's request 1 on the link to s
  3141.000  far hears s's original 2: misses 1, and will ask at 3260.115
  3144.635  far hears near's request 1: holds back, and will ask at 3294.635
  3145.147  near sends request 1
  3145.147  near loses near's request 1 on the link to s
  3152.227  far hears near's request 1: holds back, and will ask at 3302.227
  3160.867  far hears near's request 1: holds back, and will ask at 3310.867
  3185.147  far hears near's request 1: holds back, and will ask at 3335.147
  3203.611  near sends request 1
  3203.611  near loses near's request 1 on the link to s
  3243.611  far hears near's request 1: holds back, and will ask at 3393.611
  3273.563  near sends request 1
  3273.563  near loses near's request 1 on the link to s
  3313.563  far hears near's request 1: holds back, and will ask at 3463.563
  3423.563  near sends request 1
  3423.563  near loses near's request 1 on the link to s
  3463.563  far sends request 1
  3463.563  far hears near's request 1: holds back, and will ask at 3613.564
  3503.563  near hears far's request 1: holds back, and will ask at 3652.235
  3504.563  s hears far's request 1: will answer at 3566.901
  3566.901  s sends repair 1
  3567.901  near hears s's repair 1: recovers it
  3607.901  far hears s's repair 1: recovers it

Delivered 2 packets to 2 receivers, and finished at 3607.901 ms.

Packet  Asked                     Repaired  Recovered  Unnoticed ms  Delay ms: min   median      max
     1  near, near, near +5 more  s                 2       100.000        466.901  466.901  466.901

Message   Sent  Duplicates  Link crossings  Drops
original     2           0               2      1
request      8           1               9      7
repair       1           0               2      0
status      11           0              22      0

Repairs that mended nobody: 0 of 1
Repair copies that reached a holder: 0 of 2
