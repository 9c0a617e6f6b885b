  3000.000  studio sends original 1
  3045.000  lab loses studio's original 1 on the link to ann
  3100.000  studio sends original 2
  3146.000  ann hears studio's original 2: misses 1, and will ask at 3226.000
  3200.000  studio sends original 3
  3226.000  ann sends request 1
  3226.000  ann loses ann's request 1 on the link to lab
  3245.000  lab loses studio's original 3 on the link to ann
  3306.000  ann sends request 1
  3306.000  ann loses ann's request 1 on the link to lab
  3386.000  ann sends request 1
  3386.000  ann loses ann's request 1 on the link to lab
  3422.360  ann hears bob's status: misses 3, and will ask at 3502.360
  3466.000  ann sends request 1
  3466.000  ann loses ann's request 1 on the link to lab
  3502.360  ann sends request 3
  3505.360  bob hears ann's request 3: will answer at 3509.565
  3509.565  bob sends repair 3
  3511.360  cat hears ann's request 3: will answer at 3522.938
  3512.565  ann hears bob's repair 3: recovers it
  3519.565  cat hears bob's repair 3: cancels its answer
  3546.000  ann sends request 1
  3546.000  ann loses ann's request 1 on the link to lab
  3548.360  studio hears ann's request 3: will answer at 3618.300
  3556.565  studio hears bob's repair 3: cancels its answer
  3626.000  ann sends request 1
  3629.000  bob hears ann's request 1: will answer at 3634.871
  3634.871  bob sends repair 1
  3635.000  cat hears ann's request 1: will answer at 3645.565
  3637.871  ann hears bob's repair 1: recovers it
  3644.871  cat hears bob's repair 1: cancels its answer
  3672.000  studio hears ann's request 1: will answer at 3744.409
  3681.871  studio hears bob's repair 1: cancels its answer

Delivered 3 packets to 3 receivers, and finished at 3681.871 ms.

Packet  Asked                  Repaired  Recovered  Unnoticed ms  Delay ms: min   median      max
     1  ann, ann, ann +3 more  bob               1       100.000        491.871  491.871  491.871
     3  ann                    bob               1       176.360         90.205   90.205   90.205

Message   Sent  Duplicates  Link crossings  Drops
original     3           0              13      2
request      7           0              10      5
repair       2           0              10      0
status      14           0              70      0

Repairs that mended nobody: 0 of 2
Repair copies that reached a holder: 4 of 6
