  3000.000  s sends original 1
  3000.000  s loses s's original 1 on the link to x
  3000.000  s loses s's original 1 on the link to m
  3000.000  s loses s's original 1 on the link to f1
  3000.000  s loses s's original 1 on the link to f2
  3703.921  x hears s's status: misses 1, and will ask at 3707.556
  3704.921  f1 hears s's status: misses 1, and will ask at 3710.281
  3704.921  f2 hears s's status: misses 1, and will ask at 3710.527
  3707.556  x sends request 1
  3707.921  m hears s's status: misses 1, and will ask at 3722.447
  3708.556  s loses x's request 1 on the link to m
  3708.556  s hears x's request 1: will answer at 3710.076
  3710.076  s sends repair 1
  3710.281  f1 sends request 1
  3710.527  f2 sends request 1
  3710.556  f1 hears x's request 1: holds back, and will ask at 3724.222
  3710.556  f2 hears x's request 1: holds back, and will ask at 3726.212
  3711.076  x hears s's repair 1: recovers it
  3712.076  f1 hears s's repair 1: recovers it
  3712.076  f2 hears s's repair 1: recovers it
  3715.076  m hears s's repair 1: recovers it
  4000.000  s sends original 2
  5000.000  s sends original 3
  5000.000  s loses s's original 3 on the link to m
  5262.025  m hears f1's status: misses 3, and will ask at 5279.240
  5279.240  m sends request 3
  5284.240  s hears m's request 3: will answer at 5292.111
  5285.240  x hears m's request 3: will answer at 5291.720
  5286.240  f1 hears m's request 3: will answer at 5299.929
  5286.240  f2 hears m's request 3: will answer at 5293.731
  5291.720  x sends repair 3
  5292.111  s sends repair 3
  5293.731  f2 sends repair 3
  5294.111  f1 hears s's repair 3: cancels its answer
  5297.111  m hears s's repair 3: recovers it
  6000.000  s sends original 4
  7000.000  s sends original 5
  7000.000  s loses s's original 5 on the link to m
  7262.025  m hears f1's status: misses 5, and will ask at 7272.392
  7272.392  m sends request 5
  7277.392  s hears m's request 5: will answer at 7284.349
  7278.392  x hears m's request 5: will answer at 7288.275
  7279.392  f1 hears m's request 5: will answer at 7288.158
  7279.392  f2 hears m's request 5: will answer at 7289.426
  7284.349  s sends repair 5
  7285.349  x hears s's repair 5: cancels its answer
  7286.349  f1 hears s's repair 5: cancels its answer
  7286.349  f2 hears s's repair 5: cancels its answer
  7289.349  m hears s's repair 5: recovers it
  8000.000  s sends original 6

Delivered 6 packets to 4 receivers, and finished at 8005.000 ms.

Packet  Asked      Repaired  Recovered  Unnoticed ms  Delay ms: min  median     max
     1  x, f1, f2  s                 4       702.921          7.155   7.155   7.155
     3  m          x, s, f2          1       257.025         35.086  35.086  35.086
     5  m          s                 1       257.025         27.324  27.324  27.324

Message   Sent  Duplicates  Link crossings  Drops
original     6           0              18      6
request      5           2              19      1
repair       5           2              20      0
status      40           0             160      0

Repairs that mended nobody: 2 of 5
Repair copies that reached a holder: 14 of 20
