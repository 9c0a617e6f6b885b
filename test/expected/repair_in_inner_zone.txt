  3000.000  s sends original 1
  3001.000  s sends original 2
  3300.000  campus loses s's original 1 on the link to cat
  3301.000  lab loses s's original 1 on the link to h1
  3302.000  cat hears s's original 2: misses 1, and will ask at 3310.716
  3303.000  h1 hears s's original 2: misses 1, and will ask at 3308.606
  3308.606  h1 sends request 1 in lab
  3310.606  h2 hears h1's request 1 in lab: will answer at 3313.179
  3310.716  cat sends request 1 in campus
  3313.179  h2 sends repair 1 in lab
  3313.716  h1 hears cat's request 1 in campus: holds back, and will ask at 3972.110
  3315.179  h1 hears h2's repair 1 in lab: recovers it
  4359.031  cat sends request 1
  4362.031  h1 hears cat's request 1: will answer at 4366.071
  4362.031  h2 hears cat's request 1: will answer at 4365.552
  4365.552  h2 sends repair 1
  4366.071  h1 sends repair 1
  4368.552  cat hears h2's repair 1: recovers it
  4660.031  s hears cat's request 1: will answer at 5117.682
  4667.552  s hears h2's repair 1: cancels its answer

Delivered 2 packets to 3 receivers, and finished at 4668.071 ms.

Packet  Asked         Repaired    Recovered  Unnoticed ms  Delay ms: min   median       max
     1  h1, cat, cat  h2, h2, h1          2         1.000         12.179  539.365  1066.552

Message   Sent  Duplicates  Link crossings  Drops
original     2           0               8      2
request      3           0              11      0
repair       3           1              12      0
status      18           0              90      0

Repairs that mended nobody: 1 of 3
Repair copies that reached a holder: 5 of 7

Zone    Requests  Repairs  Link crossings  Recovered  Delay ms: median       max
campus         1        0               4          0
lab            1        1               4          1            12.179    12.179
s              1        2              15          1          1066.552  1066.552
