Delivered 800 packets to 101 receivers, and finished at 19006.000 ms.

Packet  Asked                   Repaired  Recovered  Unnoticed ms  Delay ms: min   median      max
    50  near                    s               101        20.000          7.155    7.155    7.155
    52  h94, h74, h48 +72 more  near            100        20.000        129.087  129.087  129.087
   100  near                    s               101        20.000          6.297    6.297    6.297
   102  h11, h3, h55 +40 more   near            100        20.000        129.572  129.572  129.572
   150  near                    s               101        20.000          6.396    6.396    6.396
   152  h43, h4, h12 +20 more   near            100        20.000        130.357  130.357  130.357
   200  near                    s               101        20.000          6.691    6.691    6.691
   202  h2, h14, h76 +6 more    near            100        20.000        150.594  150.594  150.594
   250  near                    s               101        20.000          5.596    5.596    5.596
   252  h94, h24, h79 +3 more   near            100        20.000        153.778  153.778  153.778
   300  near                    s               101        20.000          6.212    6.212    6.212
   302  h2, h66, h48 +3 more    near            100        20.000        155.592  155.592  155.592
   350  near                    s               101        20.000          6.442    6.442    6.442
   352  h57                     near            100        20.000        164.289  164.289  164.289
   400  near                    s               101        20.000          6.790    6.790    6.790
   402  h56, h71                s, near         100        20.000        135.539  135.539  135.539
   450  near                    s               101        20.000          6.013    6.013    6.013
   452  h28, h92, h98           s               100        20.000        153.930  153.930  153.930
   500  near                    s               101        20.000          5.208    5.208    5.208
   502  h76, h2, h45            s               100        20.000        154.900  154.900  154.900
   550  near                    s               101        20.000          5.752    5.752    5.752
   552  h46, h48, h34 +1 more   near            100        20.000        148.399  148.399  148.399
   600  near                    s               101        20.000          5.393    5.393    5.393
   602  h28, h5, h92 +1 more    near            100        20.000        237.210  237.210  237.210
   650  near                    s               101        20.000          6.088    6.088    6.088
   652  h78, h98                s               100        20.000        191.928  191.928  191.928
   700  near                    s               101        20.000          6.064    6.064    6.064
   702  h68, h10                near            100        20.000        372.764  372.764  372.764
   750  near                    s               101        20.000          6.613    6.613    6.613
   752  h92, h18, h81 +2 more   s               100        20.000        133.755  133.755  133.755

Message    Sent  Duplicates  Link crossings  Drops
original    800           0          78,555     30
request     203         173          20,706      0
repair       31           1           3,162      0
status    1,938           0         197,675      0

Repairs that mended nobody: 1 of 31
Repair copies that reached a holder: 116 of 3,131
