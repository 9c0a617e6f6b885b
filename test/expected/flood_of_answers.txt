Delivered 101 packets to 101 receivers, and finished at 203101.000 ms.

Packet  Asked  Repaired                Recovered  Unnoticed ms  Delay ms: min   median      max
     1  near   s                               1       213.482          7.155    7.155    7.155
     2  near   s                               1       213.482          5.714    5.714    5.714
     3  near   s                               1       213.482          6.664    6.664    6.664
     4  near   s                               1       213.482          6.796    6.796    6.796
     5  near   s                               1       213.482          5.273    5.273    5.273
     6  near   s                               1       213.482          5.300    5.300    5.300
     7  near   s                               1       213.482          5.418    5.418    5.418
     8  near   s                               1       213.482          6.841    6.841    6.841
     9  near   s                               1       213.482          5.820    5.820    5.820
    10  h1     h98, h4, h6 +96 more            1        13.482        323.463  323.463  323.463
    11  near   s                               1       213.482          6.304    6.304    6.304
    12  near   s                               1       213.482          6.832    6.832    6.832
    13  near   s                               1       213.482          5.867    5.867    5.867
    14  near   s                               1       213.482          5.744    5.744    5.744
    15  near   s                               1       213.482          6.036    6.036    6.036
    16  near   s                               1       213.482          5.818    5.818    5.818
    17  near   s                               1       213.482          6.425    6.425    6.425
    18  near   s                               1       213.482          5.088    5.088    5.088
    19  near   s                               1       213.482          5.422    5.422    5.422
    20  h1     h99, h13, h67 +41 more          1        13.482        296.943  296.943  296.943
    21  near   s                               1       213.482          6.480    6.480    6.480
    22  near   s                               1       213.482          6.364    6.364    6.364
    23  near   s                               1       213.482          5.980    5.980    5.980
    24  near   s                               1       213.482          5.876    5.876    5.876
    25  near   s                               1       213.482          5.735    5.735    5.735
    26  near   s                               1       213.482          5.407    5.407    5.407
    27  near   s                               1       213.482          6.441    6.441    6.441
    28  near   s                               1       213.482          6.578    6.578    6.578
    29  near   s                               1       213.482          6.250    6.250    6.250
    30  h1     h72, h23, h11 +24 more          1        13.482        267.465  267.465  267.465
    31  near   s                               1       213.482          6.125    6.125    6.125
    32  near   s                               1       213.482          5.595    5.595    5.595
    33  near   s                               1       213.482          6.073    6.073    6.073
    34  near   s                               1       213.482          6.208    6.208    6.208
    35  near   s                               1       213.482          5.247    5.247    5.247
    36  near   s                               1       213.482          5.745    5.745    5.745
    37  near   s                               1       213.482          6.718    6.718    6.718
    38  near   s                               1       213.482          6.364    6.364    6.364
    39  near   s                               1       213.482          5.994    5.994    5.994
    40  h1     h77, h55, h35 +15 more          1        13.482        243.016  243.016  243.016
    41  near   s                               1       213.482          5.789    5.789    5.789
    42  near   s                               1       213.482          6.036    6.036    6.036
    43  near   s                               1       213.482          5.834    5.834    5.834
    44  near   s                               1       213.482          5.320    5.320    5.320
    45  near   s                               1       213.482          5.953    5.953    5.953
    46  near   s                               1       213.482          6.467    6.467    6.467
    47  near   s                               1       213.482          6.290    6.290    6.290
    48  near   s                               1       213.482          6.413    6.413    6.413
    49  near   s                               1       213.482          6.234    6.234    6.234
    50  h1     h93, h53, h88                   1        13.482        290.343  290.343  290.343
    51  near   s                               1       213.482          5.756    5.756    5.756
    52  near   s                               1       213.482          6.898    6.898    6.898
    53  near   s                               1       213.482          6.593    6.593    6.593
    54  near   s                               1       213.482          6.605    6.605    6.605
    55  near   s                               1       213.482          5.904    5.904    5.904
    56  near   s                               1       213.482          5.884    5.884    5.884
    57  near   s                               1       213.482          5.580    5.580    5.580
    58  near   s                               1       213.482          5.906    5.906    5.906
    59  near   s                               1       213.482          6.526    6.526    6.526
    60  h1     h80, h74, h8 +2 more            1        13.482        220.524  220.524  220.524
    61  near   s                               1       213.482          5.762    5.762    5.762
    62  near   s                               1       213.482          6.077    6.077    6.077
    63  near   s                               1       213.482          6.559    6.559    6.559
    64  near   s                               1       213.482          6.238    6.238    6.238
    65  near   s                               1       213.482          5.964    5.964    5.964
    66  near   s                               1       213.482          6.281    6.281    6.281
    67  near   s                               1       213.482          6.309    6.309    6.309
    68  near   s                               1       213.482          6.089    6.089    6.089
    69  near   s                               1       213.482          6.180    6.180    6.180
    70  h1     h71, h27, h47                   1        13.482        243.242  243.242  243.242
    71  near   s                               1       213.482          6.221    6.221    6.221
    72  near   s                               1       213.482          5.844    5.844    5.844
    73  near   s                               1       213.482          5.545    5.545    5.545
    74  near   s                               1       213.482          5.629    5.629    5.629
    75  near   s                               1       213.482          5.888    5.888    5.888
    76  near   s                               1       213.482          5.432    5.432    5.432
    77  near   s                               1       213.482          6.065    6.065    6.065
    78  near   s                               1       213.482          6.154    6.154    6.154
    79  near   s                               1       213.482          5.882    5.882    5.882
    80  h1     h12, h8, h42 +3 more            1        13.482        231.760  231.760  231.760
    81  near   s                               1       213.482          6.168    6.168    6.168
    82  near   s                               1       213.482          5.261    5.261    5.261
    83  near   s                               1       213.482          6.249    6.249    6.249
    84  near   s                               1       213.482          5.617    5.617    5.617
    85  near   s                               1       213.482          6.569    6.569    6.569
    86  near   s                               1       213.482          6.304    6.304    6.304
    87  near   s                               1       213.482          5.645    5.645    5.645
    88  near   s                               1       213.482          6.421    6.421    6.421
    89  near   s                               1       213.482          6.119    6.119    6.119
    90  h1     h25, h58, h39 +3 more           1        13.482        243.272  243.272  243.272
    91  near   s                               1       213.482          5.957    5.957    5.957
    92  near   s                               1       213.482          5.943    5.943    5.943
    93  near   s                               1       213.482          5.971    5.971    5.971
    94  near   s                               1       213.482          6.413    6.413    6.413
    95  near   s                               1       213.482          6.410    6.410    6.410
    96  near   s                               1       213.482          6.027    6.027    6.027
    97  near   s                               1       213.482          6.180    6.180    6.180
    98  near   s                               1       213.482          6.388    6.388    6.388
    99  near   s                               1       213.482          6.017    6.017    6.017
   100  h1     h95, h29, h74 +1 more           1        13.482        212.589  212.589  212.589

Message     Sent  Duplicates  Link crossings  Drops
original     101           0          10,202    100
request      100           0          10,200      0
repair       305         205          31,110      0
status    20,714           0       2,112,720      0

Repairs that mended nobody: 205 of 305
Repair copies that reached a holder: 30,705 of 30,805
