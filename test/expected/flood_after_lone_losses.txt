Delivered 27 packets to 1,000 receivers, and finished at 56123.425 ms.

Packet  Asked                             Repaired                          Recovered  Unnoticed ms  Delay ms: min   median      max
     2  home900                           home15, home11, home54 +254 more          1        51.132        206.077  206.077  206.077
     4  home900                           home16, home99, home13 +151 more          1        46.178        203.704  203.704  203.704
     6  home900                           home49, studio, home75 +48 more           1        48.065        202.514  202.514  202.514
     8  home900                           home68, home19, home105 +30 more          1        29.218        223.250  223.250  223.250
    10  home900                           studio, home4, home76 +2 more             1        24.939        197.535  197.535  197.535
    12  home900                           studio, home38, home152 +2 more           1        51.132        198.827  198.827  198.827
    14  home900                           studio, home12, home160 +3 more           1        46.178        200.543  200.543  200.543
    16  home900                           studio, home40, home468 +4 more           1        48.065        197.516  197.516  197.516
    18  home900                           studio, home23, home66 +1 more            1        29.218        208.332  208.332  208.332
    20  home900                           studio, home295, home600 +1 more          1        24.939        223.180  223.180  223.180
    22  home900                           studio, home5, home44 +4 more             1        51.132        209.349  209.349  209.349
    24  home900                           studio                                    1        46.178        207.214  207.214  207.214
    26  home17, home41, home50 +138 more  studio                                1,000      1000.000         86.913   86.913   86.913

Message    Sent  Duplicates  Link crossings  Drops
original     27           0          26,014     13
request     153         140         153,153      0
repair      535         522         535,535      0
status    5,623           0       5,627,623      0

Repairs that mended nobody: 522 of 535
Repair copies that reached a holder: 533,988 of 535,000
