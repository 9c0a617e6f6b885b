#!/bin/sh
# Runs the built program on large groups whose timers have to prevent a flood.
set -e

# Twelve lone losses widen the holders' windows. Only the source has the next, and answers promptly.
"$PROGRAM" - > out <<END
source studio
router hub under studio 5ms
receivers 1000 home under hub 10ms..30ms
send 27 every 1s
status every 10s
drop original 2 from hub to home900
drop original 4 from hub to home900
drop original 6 from hub to home900
drop original 8 from hub to home900
drop original 10 from hub to home900
drop original 12 from hub to home900
drop original 14 from hub to home900
drop original 16 from hub to home900
drop original 18 from hub to home900
drop original 20 from hub to home900
drop original 22 from hub to home900
drop original 24 from hub to home900
drop original 26 from studio to hub
ask within 500ms
END
diff - out <<END
Delivered 27 packets to 1,000 receivers, and finished at 56123.425 ms.

Packet  Asked                             Repaired                          Recovered  Unnoticed ms  Delay ms: min   median      max
     2  home900                           home15, home11, home54 +254 more          1        51.132        206.077  206.077  206.077
     4  home900                           home16, home99, home13 +151 more          1        46.178        203.704  203.704  203.704
     6  home900                           home49, studio, home75 +48 more           1        48.065        202.514  202.514  202.514
     8  home900                           home68, home19, home105 +30 more          1        29.218        223.250  223.250  223.250
    10  home900                           studio, home4, home76 +2 more             1        24.939        197.535  197.535  197.535
    12  home900                           studio, home38, home152 +2 more           1        51.132        198.827  198.827  198.827
    14  home900                           studio, home12, home160 +3 more           1        46.178        200.543  200.543  200.543
    16  home900                           studio, home40, home468 +4 more           1        48.065        197.516  197.516  197.516
    18  home900                           studio, home23, home66 +1 more            1        29.218        208.332  208.332  208.332
    20  home900                           studio, home295, home600 +1 more          1        24.939        223.180  223.180  223.180
    22  home900                           studio, home5, home44 +4 more             1        51.132        209.349  209.349  209.349
    24  home900                           studio                                    1        46.178        207.214  207.214  207.214
    26  home17, home41, home50 +138 more  studio                                1,000      1000.000         86.913   86.913   86.913

Message    Sent  Duplicates  Link crossings  Drops
original     27           0          26,014     13
request     153         140         153,153      0
repair      535         522         535,535      0
status    5,623           0       5,627,623      0

Repairs that mended nobody: 522 of 535
Repair copies that reached a holder: 533,988 of 535,000
END

# The source mends near's frequent losses, which mustn't undo what the hundred learn from h1's.
"$PROGRAM" - > out <<END
source s
receiver near under s 1ms
router hub under s 100ms
receivers 100 h under hub 1ms
send 101 every 2s
drop original 1..9 from s to near
drop original 10 from hub to h1
drop original 11..19 from s to near
drop original 20 from hub to h1
drop original 21..29 from s to near
drop original 30 from hub to h1
drop original 31..39 from s to near
drop original 40 from hub to h1
drop original 41..49 from s to near
drop original 50 from hub to h1
drop original 51..59 from s to near
drop original 60 from hub to h1
drop original 61..69 from s to near
drop original 70 from hub to h1
drop original 71..79 from s to near
drop original 80 from hub to h1
drop original 81..89 from s to near
drop original 90 from hub to h1
drop original 91..99 from s to near
drop original 100 from hub to h1
END
diff - out <<END
Delivered 101 packets to 101 receivers, and finished at 203101.000 ms.

Packet  Asked  Repaired                Recovered  Unnoticed ms  Delay ms: min   median      max
     1  near   s                               1       213.482          7.155    7.155    7.155
     2  near   s                               1       213.482          5.714    5.714    5.714
     3  near   s                               1       213.482          6.664    6.664    6.664
     4  near   s                               1       213.482          6.796    6.796    6.796
     5  near   s                               1       213.482          5.273    5.273    5.273
     6  near   s                               1       213.482          5.300    5.300    5.300
     7  near   s                               1       213.482          5.418    5.418    5.418
     8  near   s                               1       213.482          6.841    6.841    6.841
     9  near   s                               1       213.482          5.820    5.820    5.820
    10  h1     h98, h4, h6 +96 more            1        13.482        323.463  323.463  323.463
    11  near   s                               1       213.482          6.304    6.304    6.304
    12  near   s                               1       213.482          6.832    6.832    6.832
    13  near   s                               1       213.482          5.867    5.867    5.867
    14  near   s                               1       213.482          5.744    5.744    5.744
    15  near   s                               1       213.482          6.036    6.036    6.036
    16  near   s                               1       213.482          5.818    5.818    5.818
    17  near   s                               1       213.482          6.425    6.425    6.425
    18  near   s                               1       213.482          5.088    5.088    5.088
    19  near   s                               1       213.482          5.422    5.422    5.422
    20  h1     h99, h13, h67 +41 more          1        13.482        296.943  296.943  296.943
    21  near   s                               1       213.482          6.480    6.480    6.480
    22  near   s                               1       213.482          6.364    6.364    6.364
    23  near   s                               1       213.482          5.980    5.980    5.980
    24  near   s                               1       213.482          5.876    5.876    5.876
    25  near   s                               1       213.482          5.735    5.735    5.735
    26  near   s                               1       213.482          5.407    5.407    5.407
    27  near   s                               1       213.482          6.441    6.441    6.441
    28  near   s                               1       213.482          6.578    6.578    6.578
    29  near   s                               1       213.482          6.250    6.250    6.250
    30  h1     h72, h23, h11 +24 more          1        13.482        267.465  267.465  267.465
    31  near   s                               1       213.482          6.125    6.125    6.125
    32  near   s                               1       213.482          5.595    5.595    5.595
    33  near   s                               1       213.482          6.073    6.073    6.073
    34  near   s                               1       213.482          6.208    6.208    6.208
    35  near   s                               1       213.482          5.247    5.247    5.247
    36  near   s                               1       213.482          5.745    5.745    5.745
    37  near   s                               1       213.482          6.718    6.718    6.718
    38  near   s                               1       213.482          6.364    6.364    6.364
    39  near   s                               1       213.482          5.994    5.994    5.994
    40  h1     h77, h55, h35 +15 more          1        13.482        243.016  243.016  243.016
    41  near   s                               1       213.482          5.789    5.789    5.789
    42  near   s                               1       213.482          6.036    6.036    6.036
    43  near   s                               1       213.482          5.834    5.834    5.834
    44  near   s                               1       213.482          5.320    5.320    5.320
    45  near   s                               1       213.482          5.953    5.953    5.953
    46  near   s                               1       213.482          6.467    6.467    6.467
    47  near   s                               1       213.482          6.290    6.290    6.290
    48  near   s                               1       213.482          6.413    6.413    6.413
    49  near   s                               1       213.482          6.234    6.234    6.234
    50  h1     h93, h53, h88                   1        13.482        290.343  290.343  290.343
    51  near   s                               1       213.482          5.756    5.756    5.756
    52  near   s                               1       213.482          6.898    6.898    6.898
    53  near   s                               1       213.482          6.593    6.593    6.593
    54  near   s                               1       213.482          6.605    6.605    6.605
    55  near   s                               1       213.482          5.904    5.904    5.904
    56  near   s                               1       213.482          5.884    5.884    5.884
    57  near   s                               1       213.482          5.580    5.580    5.580
    58  near   s                               1       213.482          5.906    5.906    5.906
    59  near   s                               1       213.482          6.526    6.526    6.526
    60  h1     h80, h74, h8 +2 more            1        13.482        220.524  220.524  220.524
    61  near   s                               1       213.482          5.762    5.762    5.762
    62  near   s                               1       213.482          6.077    6.077    6.077
    63  near   s                               1       213.482          6.559    6.559    6.559
    64  near   s                               1       213.482          6.238    6.238    6.238
    65  near   s                               1       213.482          5.964    5.964    5.964
    66  near   s                               1       213.482          6.281    6.281    6.281
    67  near   s                               1       213.482          6.309    6.309    6.309
    68  near   s                               1       213.482          6.089    6.089    6.089
    69  near   s                               1       213.482          6.180    6.180    6.180
    70  h1     h71, h27, h47                   1        13.482        243.242  243.242  243.242
    71  near   s                               1       213.482          6.221    6.221    6.221
    72  near   s                               1       213.482          5.844    5.844    5.844
    73  near   s                               1       213.482          5.545    5.545    5.545
    74  near   s                               1       213.482          5.629    5.629    5.629
    75  near   s                               1       213.482          5.888    5.888    5.888
    76  near   s                               1       213.482          5.432    5.432    5.432
    77  near   s                               1       213.482          6.065    6.065    6.065
    78  near   s                               1       213.482          6.154    6.154    6.154
    79  near   s                               1       213.482          5.882    5.882    5.882
    80  h1     h12, h8, h42 +3 more            1        13.482        231.760  231.760  231.760
    81  near   s                               1       213.482          6.168    6.168    6.168
    82  near   s                               1       213.482          5.261    5.261    5.261
    83  near   s                               1       213.482          6.249    6.249    6.249
    84  near   s                               1       213.482          5.617    5.617    5.617
    85  near   s                               1       213.482          6.569    6.569    6.569
    86  near   s                               1       213.482          6.304    6.304    6.304
    87  near   s                               1       213.482          5.645    5.645    5.645
    88  near   s                               1       213.482          6.421    6.421    6.421
    89  near   s                               1       213.482          6.119    6.119    6.119
    90  h1     h25, h58, h39 +3 more           1        13.482        243.272  243.272  243.272
    91  near   s                               1       213.482          5.957    5.957    5.957
    92  near   s                               1       213.482          5.943    5.943    5.943
    93  near   s                               1       213.482          5.971    5.971    5.971
    94  near   s                               1       213.482          6.413    6.413    6.413
    95  near   s                               1       213.482          6.410    6.410    6.410
    96  near   s                               1       213.482          6.027    6.027    6.027
    97  near   s                               1       213.482          6.180    6.180    6.180
    98  near   s                               1       213.482          6.388    6.388    6.388
    99  near   s                               1       213.482          6.017    6.017    6.017
   100  h1     h95, h29, h74 +1 more           1        13.482        212.589  212.589  212.589

Message     Sent  Duplicates  Link crossings  Drops
original     101           0          10,202    100
request      100           0          10,200      0
repair       305         205          31,110      0
status    20,714           0       2,112,720      0

Repairs that mended nobody: 205 of 305
Repair copies that reached a holder: 30,705 of 30,805
END

# The thousand hear near's request, and its repair only reaches them after their first limit.
"$PROGRAM" - --seed 2 > out <<END
source s
receiver near under s 100ms
receivers 1000 h under near 20ms
send 2 every 1ms
drop original 1 from s to near
ask within 500ms
END
diff - out <<END
Delivered 2 packets to 1,001 receivers, and finished at 3723.006 ms.

Packet  Asked  Repaired  Recovered  Unnoticed ms  Delay ms: min   median      max
     1  near   s             1,001         1.000        602.006  602.006  602.006

Message    Sent  Duplicates  Link crossings  Drops
original      2           0           1,001      1
request       1           0           1,001      0
repair        1           0           1,001      0
status    3,737           0       3,719,737      0

Repairs that mended nobody: 0 of 1
Repair copies that reached a holder: 0 of 1,001
END

# The repair for near's request never reaches the hundred, so their duplicates come with the retry.
"$PROGRAM" - > out <<END
source s
receiver near under s 10ms
router hub under near 1ms
receivers 100 h under hub 100ms
send 20 every 20s
drop original from s to near
drop repair from near to hub
END
diff - out <<END
Delivered 20 packets to 101 receivers, and finished at 384950.312 ms.

Packet  Asked                    Repaired    Recovered  Unnoticed ms  Delay ms: min    median       max
     1  near, h98, h81 +45 more  s, near           101       702.921         71.553   793.173   793.173
     2  near, h3, h52 +31 more   s, near           101       702.921         74.622   804.827   804.827
     3  near, h32, h3 +10 more   s, near           101       702.921        116.536   885.675   885.675
     4  near, h43, h4 +2 more    s, near           101       702.921        208.958  1014.520  1014.520
     5  near, h1, h87 +2 more    s, near           101       702.921         63.802   998.084   998.084
     6  near, h57, h15 +1 more   s, near           101       702.921        132.738  1397.016  1397.016
     7  near, h94, h24 +4 more   s, near           101       702.921        348.948  1727.372  1727.372
     8  h14, h41, h69 +5 more    s, near, s        101       702.921        727.288  1964.473  1964.473
     9  h94, h85, h5 +2 more     s, s              101       702.921        609.658  2050.374  2050.374
    10  near, h35                s, s, near        101       702.921        265.824  5577.770  5577.770
    11  near, h71                s, near           101       702.921        244.582  2441.168  2441.168
    12  near, h24                s, near           101       702.921         69.387  2468.539  2468.539
    13  near, h44                s, s              101       702.921        335.140  2889.581  2889.581
    14  near, h42                s, near           101       702.921         92.433  1717.846  1717.846
    15  near, h79                s, s              101       702.921        148.915  2502.245  2502.245
    16  near, h58                s, near           101       702.921         84.757  1320.986  1320.986
    17  near, h93                s, near           101       702.921         55.231  2244.042  2244.042
    18  near, h42                s, s              101       702.921        101.008  1270.386  1270.386
    19  near, h85                s, s, near        101       702.921         71.057  1321.921  1321.921
    20  near, h81                s, near           101       702.921         64.827  1136.391  1136.391

Message     Sent  Duplicates  Link crossings  Drops
original      20           0               0     20
request      151         111          15,402      0
repair        43           3           2,366     20
status    39,267           0       4,004,325      0

Repairs that mended nobody: 3 of 43
Repair copies that reached a holder: 323 of 2,343
END

# Near alone asks for the first loss of each pair, so the duplicates come with the second.
"$PROGRAM" - > out <<END
source s
receiver near under s 1ms
router hub under near 5ms
receivers 100 h under hub 20ms
send 800 every 20ms
drop original 50 from s to near
drop original 52 from near to hub
drop original 100 from s to near
drop original 102 from near to hub
drop original 150 from s to near
drop original 152 from near to hub
drop original 200 from s to near
drop original 202 from near to hub
drop original 250 from s to near
drop original 252 from near to hub
drop original 300 from s to near
drop original 302 from near to hub
drop original 350 from s to near
drop original 352 from near to hub
drop original 400 from s to near
drop original 402 from near to hub
drop original 450 from s to near
drop original 452 from near to hub
drop original 500 from s to near
drop original 502 from near to hub
drop original 550 from s to near
drop original 552 from near to hub
drop original 600 from s to near
drop original 602 from near to hub
drop original 650 from s to near
drop original 652 from near to hub
drop original 700 from s to near
drop original 702 from near to hub
drop original 750 from s to near
drop original 752 from near to hub
END
diff - out <<END
Delivered 800 packets to 101 receivers, and finished at 19006.000 ms.

Packet  Asked                   Repaired  Recovered  Unnoticed ms  Delay ms: min   median      max
    50  near                    s               101        20.000          7.155    7.155    7.155
    52  h94, h74, h48 +72 more  near            100        20.000        129.087  129.087  129.087
   100  near                    s               101        20.000          6.297    6.297    6.297
   102  h11, h3, h55 +40 more   near            100        20.000        129.572  129.572  129.572
   150  near                    s               101        20.000          6.396    6.396    6.396
   152  h43, h4, h12 +20 more   near            100        20.000        130.357  130.357  130.357
   200  near                    s               101        20.000          6.691    6.691    6.691
   202  h2, h14, h76 +6 more    near            100        20.000        150.594  150.594  150.594
   250  near                    s               101        20.000          5.596    5.596    5.596
   252  h94, h24, h79 +3 more   near            100        20.000        153.778  153.778  153.778
   300  near                    s               101        20.000          6.212    6.212    6.212
   302  h2, h66, h48 +3 more    near            100        20.000        155.592  155.592  155.592
   350  near                    s               101        20.000          6.442    6.442    6.442
   352  h57                     near            100        20.000        164.289  164.289  164.289
   400  near                    s               101        20.000          6.790    6.790    6.790
   402  h56, h71                s, near         100        20.000        135.539  135.539  135.539
   450  near                    s               101        20.000          6.013    6.013    6.013
   452  h28, h92, h98           s               100        20.000        153.930  153.930  153.930
   500  near                    s               101        20.000          5.208    5.208    5.208
   502  h76, h2, h45            s               100        20.000        154.900  154.900  154.900
   550  near                    s               101        20.000          5.752    5.752    5.752
   552  h46, h48, h34 +1 more   near            100        20.000        148.399  148.399  148.399
   600  near                    s               101        20.000          5.393    5.393    5.393
   602  h28, h5, h92 +1 more    near            100        20.000        237.210  237.210  237.210
   650  near                    s               101        20.000          6.088    6.088    6.088
   652  h78, h98                s               100        20.000        191.928  191.928  191.928
   700  near                    s               101        20.000          6.064    6.064    6.064
   702  h68, h10                near            100        20.000        372.764  372.764  372.764
   750  near                    s               101        20.000          6.613    6.613    6.613
   752  h92, h18, h81 +2 more   s               100        20.000        133.755  133.755  133.755

Message    Sent  Duplicates  Link crossings  Drops
original    800           0          78,555     30
request     203         173          20,706      0
repair       31           1           3,162      0
status    1,938           0         197,675      0

Repairs that mended nobody: 1 of 31
Repair copies that reached a holder: 116 of 3,131
END
