  3000.000  s sends original 1
  3000.000  s loses s's original 1 on the link to near
  3300.000  s sends original 2
  3305.000  near loses s's original 2 on the link to hub
  3305.000  near hears s's original 2: misses 1, and will ask at 3323.174
  3323.174  near sends request 1
  3328.174  s hears near's request 1: will answer at 3335.776
  3335.776  s sends repair 1
  3340.776  near hears s's repair 1: recovers it
  3363.174  h1 hears near's request 1: misses 1, and will ask at 3513.174
  3363.174  h1 hears near's request 1: holds back, and will ask at 3513.174
  3363.174  h2 hears near's request 1: misses 1, and will ask at 3513.174
  3363.174  h2 hears near's request 1: holds back, and will ask at 3513.174
  3380.776  h1 hears s's repair 1: recovers it
  3380.776  h2 hears s's repair 1: recovers it
  3600.000  s sends original 3
  3625.000  hub loses s's original 3 on the link to h1
  3645.000  h2 hears s's original 3: misses 2, and will ask at 3740.527
  3740.527  h2 sends request 2
  3747.921  h1 hears s's status: misses 2, and will ask at 3897.921
  3747.921  h1 hears s's status: misses 3, and will ask at 3853.814
  3780.527  near hears h2's request 2: will answer at 3823.730
  3780.527  h1 hears h2's request 2: holds back, and will ask at 3930.527
  3785.527  s hears h2's request 2: will answer at 3856.362
  3823.730  near sends repair 2
  3823.730  near loses near's repair 2 on the link to hub
  3828.730  s hears near's repair 2: cancels its answer
  3853.814  h1 sends request 3
  3890.527  h2 sends request 2
  3893.814  near hears h1's request 3: will answer at 3954.523
  3893.814  h2 hears h1's request 3: will answer at 3949.419
  3898.814  s hears h1's request 3: will answer at 3961.424
  3900.000  s sends original 4
  3900.000  s loses s's original 4 on the link to near
  3930.527  h1 sends request 2
  3930.527  near hears h2's request 2: will answer at 4003.592
  3930.527  h1 hears h2's request 2: holds back, and will ask at 4080.528
  3935.527  s hears h2's request 2: will answer at 4011.900
  3949.419  h2 sends repair 3
  3954.523  near sends repair 3
  3959.523  s hears near's repair 3: cancels its answer
  3970.527  h2 hears h1's request 2: holds back, and will ask at 4120.527
  3989.419  h1 hears h2's repair 3: recovers it
  4003.592  near sends repair 2
  4008.592  s hears near's repair 2: cancels its answer
  4043.592  h1 hears near's repair 2: recovers it
  4043.592  h2 hears near's repair 2: recovers it
  4200.000  s sends original 5
  4205.000  near hears s's original 5: misses 4, and will ask at 4215.814
  4215.814  near sends request 4
  4220.814  s hears near's request 4: will answer at 4226.532
  4226.532  s sends repair 4
  4231.532  near hears s's repair 4: recovers it
  4245.000  h1 hears s's original 5: misses 4, and will ask at 4367.912
  4245.000  h2 hears s's original 5: misses 4, and will ask at 4382.229
  4255.814  h1 hears near's request 4: holds back, and will ask at 4405.814
  4255.814  h2 hears near's request 4: holds back, and will ask at 4405.814
  4271.532  h1 hears s's repair 4: recovers it
  4271.532  h2 hears s's repair 4: recovers it

Delivered 5 packets to 3 receivers, and finished at 4271.532 ms.

Packet  Asked       Repaired    Recovered  Unnoticed ms  Delay ms: min   median      max
     1  near        s                   3       318.174         17.602   17.602   35.776
     2  h2, h2, h1  near, near          2       402.921        295.671  347.131  398.592
     3  h1          h2, near            1       102.921        241.498  241.498  241.498
     4  near        s                   3       300.000         26.532   26.532   26.532

Message   Sent  Duplicates  Link crossings  Drops
original     5           0               8      4
request      6           1              24      0
repair       6           1              21      1
status      17           0              65      0

Repairs that mended nobody: 2 of 6
Repair copies that reached a holder: 7 of 16
