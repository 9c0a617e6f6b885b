  3000.000  s sends original 1
  4000.000  s sends original 2
  4000.000  s loses s's original 2 on the link to near
  4712.921  near hears s's status: misses 2, and will ask at 4749.270
  4749.270  near sends request 2
  4757.921  h1 hears s's status: misses 2, and will ask at 4972.317
  4757.921  h2 hears s's status: misses 2, and will ask at 4982.167
  4759.270  s hears near's request 2: will answer at 4774.474
  4774.474  s sends repair 2
  4784.474  near hears s's repair 2: recovers it
  4794.270  h1 hears near's request 2: holds back, and will ask at 5170.100
  4794.270  h2 hears near's request 2: holds back, and will ask at 5224.796
  4829.474  h1 hears s's repair 2: recovers it
  4829.474  h2 hears s's repair 2: recovers it
  5000.000  s sends original 3
  5000.000  s loses s's original 3 on the link to near
  5712.921  near hears s's status: misses 3, and will ask at 5734.322
  5734.322  near sends request 3
  5744.322  s hears near's request 3: will answer at 5760.063
  5757.921  h1 hears s's status: misses 3, and will ask at 6070.793
  5757.921  h2 hears s's status: misses 3, and will ask at 5929.151
  5760.063  s sends repair 3
  5770.063  near loses s's repair 3 on the link to hub
  5770.063  near hears s's repair 3: recovers it
  5779.322  h1 hears near's request 3: holds back, and will ask at 6092.194
  5779.322  h2 hears near's request 3: holds back, and will ask at 6066.066
  6000.000  s sends original 4
  6000.000  s loses s's original 4 on the link to near
  6066.066  h2 sends request 3
  6092.194  h1 sends request 3
  6111.066  near hears h2's request 3: will answer at 6193.264
  6121.066  s hears h2's request 3: will answer at 6197.589
  6146.066  h1 hears h2's request 3: holds back, and will ask at 6612.558
  6172.194  h2 hears h1's request 3: holds back, and will ask at 6728.214
  6193.264  near sends repair 3
  6197.589  s sends repair 3
  6238.264  h1 hears near's repair 3: recovers it
  6238.264  h2 hears near's repair 3: recovers it
  6712.921  near hears s's status: misses 4, and will ask at 6734.746
  6734.746  near sends request 4
  6744.746  s hears near's request 4: will answer at 6761.718
  6757.921  h1 hears s's status: misses 4, and will ask at 6948.017
  6757.921  h2 hears s's status: misses 4, and will ask at 6980.343
  6761.718  s sends repair 4
  6771.718  near hears s's repair 4: recovers it
  6779.746  h1 hears near's request 4: holds back, and will ask at 7170.934
  6779.746  h2 hears near's request 4: holds back, and will ask at 7115.194
  6816.718  h1 hears s's repair 4: recovers it
  6816.718  h2 hears s's repair 4: recovers it
  7000.000  s sends original 5

Delivered 5 packets to 3 receivers, and finished at 7055.000 ms.

Packet  Asked         Repaired    Recovered  Unnoticed ms  Delay ms: min   median      max
     2  near          s                   3       702.921         71.553   71.553   71.553
     3  near, h2, h1  s, near, s          3       702.921         57.142  480.343  480.343
     4  near          s                   3       702.921         58.797   58.797   58.797

Message   Sent  Duplicates  Link crossings  Drops
original     5           0               8      3
request      5           1              20      0
repair       5           1              17      1
status      28           0             112      0

Repairs that mended nobody: 1 of 5
Repair copies that reached a holder: 4 of 13

Zone  Requests  Repairs  Link crossings  Recovered  Delay ms: median      max
hub          0        0               0          0
s            5        5              37          9            71.553  480.343
