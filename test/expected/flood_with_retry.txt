Delivered 20 packets to 101 receivers, and finished at 384950.312 ms.

Packet  Asked                    Repaired    Recovered  Unnoticed ms  Delay ms: min    median       max
     1  near, h98, h81 +45 more  s, near           101       702.921         71.553   793.173   793.173
     2  near, h3, h52 +31 more   s, near           101       702.921         74.622   804.827   804.827
     3  near, h32, h3 +10 more   s, near           101       702.921        116.536   885.675   885.675
     4  near, h43, h4 +2 more    s, near           101       702.921        208.958  1014.520  1014.520
     5  near, h1, h87 +2 more    s, near           101       702.921         63.802   998.084   998.084
     6  near, h57, h15 +1 more   s, near           101       702.921        132.738  1397.016  1397.016
     7  near, h94, h24 +4 more   s, near           101       702.921        348.948  1727.372  1727.372
     8  h14, h41, h69 +5 more    s, near, s        101       702.921        727.288  1964.473  1964.473
     9  h94, h85, h5 +2 more     s, s              101       702.921        609.658  2050.374  2050.374
    10  near, h35                s, s, near        101       702.921        265.824  5577.770  5577.770
    11  near, h71                s, near           101       702.921        244.582  2441.168  2441.168
    12  near, h24                s, near           101       702.921         69.387  2468.539  2468.539
    13  near, h44                s, s              101       702.921        335.140  2889.581  2889.581
    14  near, h42                s, near           101       702.921         92.433  1717.846  1717.846
    15  near, h79                s, s              101       702.921        148.915  2502.245  2502.245
    16  near, h58                s, near           101       702.921         84.757  1320.986  1320.986
    17  near, h93                s, near           101       702.921         55.231  2244.042  2244.042
    18  near, h42                s, s              101       702.921        101.008  1270.386  1270.386
    19  near, h85                s, s, near        101       702.921         71.057  1321.921  1321.921
    20  near, h81                s, near           101       702.921         64.827  1136.391  1136.391

Message     Sent  Duplicates  Link crossings  Drops
original      20           0               0     20
request      151         111          15,402      0
repair        43           3           2,366     20
status    39,267           0       4,004,325      0

Repairs that mended nobody: 3 of 43
Repair copies that reached a holder: 323 of 2,343
