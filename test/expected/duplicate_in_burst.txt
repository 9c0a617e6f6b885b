  3000.000  s sends original 1
  3050.000  s sends original 2
  3100.000  s sends original 3
  3100.000  s loses s's original 3 on the link to near
  3150.000  s sends original 4
  3151.000  near hears s's original 4: misses 3, and will ask at 3154.635
  3154.635  near sends request 3
  3155.635  s hears near's request 3: will answer at 3157.155
  3157.155  s sends repair 3
  3158.155  near loses s's repair 3 on the link to hub
  3158.155  near hears s's repair 3: recovers it
  3172.000  h1 hears s's original 4: misses 3, and will ask at 3230.959
  3172.000  h2 hears s's original 4: misses 3, and will ask at 3233.668
  3175.635  h1 hears near's request 3: holds back, and will ask at 3325.967
  3175.635  h2 hears near's request 3: holds back, and will ask at 3347.845
  3200.000  s sends original 5
  3250.000  s sends original 6
  3251.000  near loses s's original 6 on the link to hub
  3292.697  h1 hears near's status: misses 6, and will ask at 3373.482
  3292.697  h2 hears near's status: misses 6, and will ask at 3339.399
  3300.000  s sends original 7
  3325.967  h1 sends request 3
  3339.399  h2 sends request 6
  3346.967  near hears h1's request 3: will answer at 3369.648
  3347.845  h2 sends request 3
  3347.967  s hears h1's request 3: will answer at 3382.597
  3350.000  s sends original 8
  3360.399  near hears h2's request 6: will answer at 3392.271
  3361.399  s hears h2's request 6: will answer at 3392.008
  3365.967  h2 hears h1's request 3: holds back, and will ask at 3588.375
  3369.648  near sends repair 3
  3370.648  s hears near's repair 3: cancels its answer
  3373.482  h1 sends request 6
  3379.399  h1 hears h2's request 6: holds back, and will ask at 3472.697
  3387.845  h1 hears h2's request 3: holds back, and will ask at 3594.925
  3390.648  h1 hears near's repair 3: recovers it
  3390.648  h2 hears near's repair 3: recovers it
  3392.008  s sends repair 6
  3392.271  near sends repair 6
  3400.000  s sends original 9
  3413.271  h1 hears near's repair 6: recovers it
  3413.271  h2 hears near's repair 6: recovers it
  3450.000  s sends original 10
  3500.000  s sends original 11
  3550.000  s sends original 12
  3551.000  near loses s's original 12 on the link to hub
  3600.000  s sends original 13
  3622.000  h1 hears s's original 13: misses 12, and will ask at 3674.111
  3622.000  h2 hears s's original 13: misses 12, and will ask at 3682.823
  3674.111  h1 sends request 12
  3682.823  h2 sends request 12
  3695.111  near hears h1's request 12: will answer at 3735.553
  3696.111  s hears h1's request 12: will answer at 3733.449
  3714.111  h2 hears h1's request 12: holds back, and will ask at 3848.291
  3722.823  h1 hears h2's request 12: holds back, and will ask at 3879.299
  3733.449  s sends repair 12
  3734.449  near hears s's repair 12: cancels its answer
  3755.449  h1 hears s's repair 12: recovers it
  3755.449  h2 hears s's repair 12: recovers it

Delivered 13 packets to 3 receivers, and finished at 3755.449 ms.

Packet  Asked         Repaired  Recovered  Unnoticed ms  Delay ms: min   median      max
     3  near, h1, h2  s, near           3        50.000          7.155  218.648  218.648
     6  h2, h1        s, near           2        20.697        120.574  120.574  120.574
    12  h1, h2        s                 2        50.000        133.449  133.449  133.449

Message   Sent  Duplicates  Link crossings  Drops
original    13           0              42      3
request      7           3              28      0
repair       5           1              17      1
status      16           0              64      0

Repairs that mended nobody: 1 of 5
Repair copies that reached a holder: 6 of 13
