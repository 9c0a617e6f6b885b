  3000.000  studio sends original 1
  3100.000  studio sends original 2
  3145.000  lab loses studio's original 2 on the link to ann
  3200.000  studio sends original 3
  3246.000  ann hears studio's original 3: misses 2, and will ask at 3254.040
  3254.040  ann sends request 2 in lab
  3257.040  bob hears ann's request 2 in lab: will answer at 3261.245
  3261.245  bob sends repair 2 in lab
  3263.245  lab loses bob's repair 2 in lab on the link to ann
  3423.206  ann sends request 2
  3426.206  bob hears ann's request 2: will answer at 3432.077
  3432.077  bob sends repair 2
  3432.206  cat hears ann's request 2: will answer at 3443.784
  3434.077  lab loses bob's repair 2 on the link to ann
  3442.077  cat hears bob's repair 2: cancels its answer
  3469.206  studio hears ann's request 2: will answer at 3539.146
  3479.077  studio hears bob's repair 2: cancels its answer
  3499.206  far hears ann's request 2: will answer at 3628.149
  3509.077  far hears bob's repair 2: cancels its answer
  3783.010  ann sends request 2
  3786.010  bob hears ann's request 2: will answer at 3789.220
  3789.220  bob sends repair 2
  3792.010  cat hears ann's request 2: will answer at 3802.575
  3792.220  ann hears bob's repair 2: recovers it
  3799.220  cat hears bob's repair 2: cancels its answer
  3829.010  studio hears ann's request 2: will answer at 3901.419
  3836.220  studio hears bob's repair 2: cancels its answer
  3859.010  far hears ann's request 2: will answer at 3997.405
  3866.220  far hears bob's repair 2: cancels its answer

Delivered 3 packets to 4 receivers, and finished at 3866.220 ms.

Packet  Asked          Repaired       Recovered  Unnoticed ms  Delay ms: min   median      max
     2  ann, ann, ann  bob, bob, bob          1       100.000        546.220  546.220  546.220

Message   Sent  Duplicates  Link crossings  Drops
original     3           0              17      1
request      3           0              14      0
repair       3           0              12      2
status      18           0             108      0

Repairs that mended nobody: 2 of 3
Repair copies that reached a holder: 6 of 7

Zone    Requests  Repairs  Link crossings  Recovered  Delay ms: median      max
lab            1        1               3          0
studio         2        2              23          1           546.220  546.220
