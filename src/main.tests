// These tests run the real main on a simulated machine.
import server/scenarios { CommandResult, run_command }

const branch: [u8] = embed "../examples/branch.txt"
const wings: [u8] = embed "../examples/zones.txt"

// Packet 1 is due at 3010ms, and packet 2 reveals its loss at 3030ms.
const pair = """
  source s
  receiver a under s 10ms
  send 2 every 20ms

  """

fn with_tool(scene: fn()) {
  scenarios.run(main, autostart: false, () => {
    scenarios.write_file("branch.txt", branch)
    scene()
  })
}

test "the report says who asked, who repaired, how long it took and what it cost" with scenarios {
  stdout = """
    Delivered 5 packets to 6 receivers, and finished at 4013.061 ms.

    Packet  Asked         Repaired  Recovered  Unnoticed ms  Delay ms: min   median      max
         2  ann           hana              5       100.000        132.501  132.501  132.501
         5  desk1, desk2  ann               4       302.921        224.140  224.140  224.140

    Message   Sent  Duplicates  Link crossings  Drops
    original     5           0              29      2
    request      3           1              24      0
    repair       2           0              16      0
    status      28           0             224      0

    Repairs that mended nobody: 0 of 2
    Repair copies that reached a holder: 3 of 12

    """
  with_tool(() => {
    expect run_command("branch.txt") == CommandResult { stdout }
    expect run_command("branch.txt --seed 2").stdout != stdout
  })
}

test "a run that's stopped early lists what's missing, and exits with 1" with scenarios {
  with_tool(() => {
    stopped = run_command("branch.txt --until 3.6s")
    expect stopped.exit_code == 1
    expect stopped.stdout.contains("stopped unfinished at 3600.000 ms.\n")
    expect stopped.stdout.contains("\n\nPacket 5 hasn't reached desk1, desk2, desk3 +1 more.\n\n")

    script = "drop original 1 from s to a\ndrop all from a to s during 3s..1h"
    unanswered = run_command("- --until 4s", input: pair + script)
    expect unanswered.exit_code == 1 and unanswered.stdout.contains(" more  -                 0\n")
  })
}

test "--until takes any time from 0s to 100 years" with scenarios {
  with_tool(() => {
    at_once = run_command("branch.txt --until 0s")
    expect at_once.exit_code == 1 and at_once.stdout.starts_with("Sent 0 packets to 6 receivers,")
    expect run_command("branch.txt --until 876000h") == run_command("branch.txt")
  })
}

test "a run that outlasts 100 years stops there, unfinished" with scenarios {
  input = """
    source s
    receiver a under s 876000h
    send 1 every 1s from 1s
    status every 876000h
    """
  with_tool(() => {
    stopped = run_command("-", input: input)
    expect stopped.exit_code == 1 and stopped.stdout.contains("\nPacket 1 hasn't reached a.\n")
    expect stopped.stdout.contains("stopped unfinished at 3153600000000.000 ms.\n")
  })
}

test "a loss rule that drops nothing is pointed out" with scenarios {
  with_tool(() => {
    quiet = run_command("-", input: pair + "drop original 1 from a to s")
    expect quiet.exit_code == 0 and quiet.stderr == "mend: line 4 dropped nothing\n"
    expect quiet.stdout.contains("Nobody asked for a repair.")
  })
}

test "bad input exits with 2" with scenarios {
  (arguments, input, message) = each(
    ("nowhere", "", "\"nowhere\": no such file or folder"),
    ("-", "", "there's no 'source' line"),
    ("-", "source s\nrouter r under t 1ms", "line 2: no earlier line declares 't'"),
  )
  with_tool(() => {
    expect run_command(arguments, input: input)
      == CommandResult { exit_code: 2, stderr: "mend: {message}\n" }
    expect run_command("branch.txt --until 900000h").exit_code == 2
  })
}

test "a scenario that isn't UTF-8 is refused" with scenarios {
  with_tool(() => {
    scenarios.write_file("binary", [u8(0xff)])
    expect run_command("binary")
      == CommandResult { exit_code: 2, stderr: "mend: the scenario isn't UTF-8\n" }
  })
}

test "--trace names a status that's lost, or that reveals a loss" with scenarios {
  script = "drop original 2 from s to a\ndrop status from a to s"
  with_tool(() => {
    lines = run_command("- --trace", input: pair + script).stdout
    expect lines.count("  a loses a's status on the link to s\n") == 1
    expect lines.count("  a hears s's status: misses 2, and will ask at ") == 1
  })
}

const chain = """
  source s
  receiver h under s 10ms
  receiver a under h 1ms
  receiver b under a 30ms
  send 2 every 20ms
  drop original 1 from h to a
  """

test "--trace comes before the same report, and --details after it" with scenarios {
  decisions = """
      3000.000  s sends original 1
      3010.000  h loses s's original 1 on the link to a
      3020.000  s sends original 2
      3031.000  a hears s's original 2: misses 1, and will ask at 3062.958
      3061.000  b hears s's original 2: misses 1, and will ask at 3170.878
      3062.958  a sends request 1
      3063.958  h hears a's request 1: will answer at 3065.776
      3065.776  h sends repair 1
      3066.776  a hears h's repair 1: recovers it
      3073.958  s hears a's request 1: will answer at 3090.683
      3075.776  s hears h's repair 1: cancels its answer
      3092.958  b hears a's request 1: holds back, and will ask at 3373.122
      3096.776  b hears h's repair 1: recovers it
    """
  details = """
    Packet  Message  Sender     At ms  Mended  Duplicate
         1  request  a       3062.958       -  no
         1  repair   h       3065.776       2  no

    Packet  Receiver  Repairer  Unnoticed ms  Delay ms
         1  a         h               20.000    35.776
         1  b         h               20.000    35.776
    """
  with_tool(() => {
    summary = run_command("-", input: chain).stdout
    expect run_command("- --trace --details", input: chain)
      == CommandResult { stdout: "{decisions}\n\n{summary}\n{details}\n" }
  })
}

const campus = """
  source studio
  router campus under studio 40ms
  router lab under campus 5ms
  receiver ann under lab 1ms
  receiver bob under lab 2ms
  receiver cat under campus 3ms
  receiver far under studio 30ms
  send 3 every 100ms from 3s

  """

test "a loss in a zone is mended there, and nothing is tried on the link above it" with scenarios {
  input = campus + "zone lab\ndrop original 2 from lab to ann\ndrop request from lab to campus"
  stdout = """
      3000.000  studio sends original 1
      3100.000  studio sends original 2
      3145.000  lab loses studio's original 2 on the link to ann
      3200.000  studio sends original 3
      3246.000  ann hears studio's original 3: misses 2, and will ask at 3254.040
      3254.040  ann sends request 2 in lab
      3257.040  bob hears ann's request 2 in lab: will answer at 3261.245
      3261.245  bob sends repair 2 in lab
      3264.245  ann hears bob's repair 2 in lab: recovers it

    Delivered 3 packets to 4 receivers, and finished at 3264.245 ms.

    Packet  Asked  Repaired  Recovered  Unnoticed ms  Delay ms: min  median     max
         2  ann    bob               1       100.000         18.245  18.245  18.245

    Message   Sent  Duplicates  Link crossings  Drops
    original     3           0              17      1
    request      1           0               2      0
    repair       1           0               2      0
    status      16           0              95      0

    Repairs that mended nobody: 0 of 1
    Repair copies that reached a holder: 0 of 1

    Zone    Requests  Repairs  Link crossings  Recovered  Delay ms: median     max
    lab            1        1               4          1            18.245  18.245
    studio         0        0               0          0

    Packet  Message  Sender     At ms  Mended  Duplicate  Zone
         2  request  ann     3254.040       -  no         lab
         2  repair   bob     3261.245       1  no         lab

    Packet  Receiver  Repairer  Unnoticed ms  Delay ms
         2  ann       bob            100.000    18.245

    """
  with_tool(() => {
    expect run_command("- --trace --details", input: input)
      == CommandResult { stdout, stderr: "mend: line 11 dropped nothing\n" }
  })
}

test "a loss above a zone is mended in the next one out" with scenarios {
  input = campus + "zone lab\nzone campus\ndrop original 2 from campus to lab"
  stdout = """
      3000.000  studio sends original 1
      3100.000  studio sends original 2
      3140.000  campus loses studio's original 2 on the link to lab
      3200.000  studio sends original 3
      3246.000  ann hears studio's original 3: misses 2, and will ask at 3254.040
      3247.000  bob hears studio's original 3: misses 2, and will ask at 3255.409
      3254.040  ann sends request 2 in lab
      3255.409  bob sends request 2 in lab
      3257.040  bob hears ann's request 2 in lab: holds back, and will ask at 3308.179
      3258.409  ann hears bob's request 2 in lab: holds back, and will ask at 3301.159
      3301.159  ann sends request 2 in campus
      3304.159  bob hears ann's request 2 in campus: holds back, and will ask at 3444.756
      3310.159  cat hears ann's request 2 in campus: will answer at 3321.737
      3321.737  cat sends repair 2 in campus
      3330.737  ann hears cat's repair 2 in campus: recovers it
      3331.737  bob hears cat's repair 2 in campus: recovers it

    Delivered 3 packets to 4 receivers, and finished at 3331.737 ms.

    Packet  Asked          Repaired  Recovered  Unnoticed ms  Delay ms: min  median     max
         2  ann, bob, ann  cat               2       100.000         84.737  84.737  84.737

    Message   Sent  Duplicates  Link crossings  Drops
    original     3           0              15      1
    request      3           1               8      0
    repair       1           0               4      0
    status      16           0              96      0

    Repairs that mended nobody: 0 of 1
    Repair copies that reached a holder: 0 of 2

    Zone    Requests  Repairs  Link crossings  Recovered  Delay ms: median     max
    lab            2        0               4          0
    campus         1        1               8          2            84.737  84.737
    studio         0        0               0          0

    """
  with_tool(() => {
    expect run_command("- --trace", input: input) == CommandResult { stdout }
  })
}

test "a loss above every zone is mended in the whole group" with scenarios {
  input = campus + "zone campus\nzone lab\ndrop original 2 from studio to campus"
  stdout = """
      3000.000  studio sends original 1
      3100.000  studio sends original 2
      3100.000  studio loses studio's original 2 on the link to campus
      3200.000  studio sends original 3
      3243.000  cat hears studio's original 3: misses 2, and will ask at 3268.728
      3246.000  ann hears studio's original 3: misses 2, and will ask at 3254.040
      3247.000  bob hears studio's original 3: misses 2, and will ask at 3255.409
      3254.040  ann sends request 2 in lab
      3255.409  bob sends request 2 in lab
      3257.040  bob hears ann's request 2 in lab: holds back, and will ask at 3308.179
      3258.409  ann hears bob's request 2 in lab: holds back, and will ask at 3301.159
      3268.728  cat sends request 2 in campus
      3277.728  ann hears cat's request 2 in campus: holds back, and will ask at 3493.630
      3278.728  bob hears cat's request 2 in campus: holds back, and will ask at 3419.325
      3409.685  cat sends request 2
      3418.685  ann hears cat's request 2: holds back, and will ask at 3639.819
      3419.325  bob sends request 2
      3419.685  bob hears cat's request 2: holds back, and will ask at 3672.869
      3422.325  ann hears bob's request 2: holds back, and will ask at 3643.459
      3429.325  cat hears bob's request 2: holds back, and will ask at 3661.767
      3452.685  studio hears cat's request 2: will answer at 3518.064
      3482.685  far hears cat's request 2: will answer at 3606.538
      3518.064  studio sends repair 2
      3548.064  far hears studio's repair 2: cancels its answer
      3561.064  cat hears studio's repair 2: recovers it
      3564.064  ann hears studio's repair 2: recovers it
      3565.064  bob hears studio's repair 2: recovers it

    Delivered 3 packets to 4 receivers, and finished at 3565.064 ms.

    Packet  Asked                  Repaired  Recovered  Unnoticed ms  Delay ms: min   median      max
         2  ann, bob, cat +2 more  studio            3       100.000        318.064  318.064  318.064

    Message   Sent  Duplicates  Link crossings  Drops
    original     3           0              13      1
    request      5           2              20      0
    repair       1           0               6      0
    status      17           0             102      0

    Repairs that mended nobody: 0 of 1
    Repair copies that reached a holder: 1 of 4

    Zone    Requests  Repairs  Link crossings  Recovered  Delay ms: median      max
    campus         1        0               4          0
    lab            2        0               4          0
    studio         2        1              18          3           318.064  318.064

    Packet  Message  Sender     At ms  Mended  Duplicate  Zone
         2  request  ann     3254.040       -  no         lab
         2  request  bob     3255.409       -  yes        lab
         2  request  cat     3268.728       -  no         campus
         2  request  cat     3409.685       -  no         studio
         2  request  bob     3419.325       -  yes        studio
         2  repair   studio  3518.064       3  no         studio

    Packet  Receiver  Repairer  Unnoticed ms  Delay ms
         2  cat       studio         100.000   318.064
         2  ann       studio         100.000   318.064
         2  bob       studio         100.000   318.064

    """
  with_tool(() => {
    expect run_command("- --trace --details", input: input) == CommandResult { stdout }
  })
}

test "a zone whose repair is lost isn't asked again" with scenarios {
  input = campus + "zone lab\ndrop original 2 from lab to ann\ndrop repair from lab to ann times 2"
  stdout = """
      3000.000  studio sends original 1
      3100.000  studio sends original 2
      3145.000  lab loses studio's original 2 on the link to ann
      3200.000  studio sends original 3
      3246.000  ann hears studio's original 3: misses 2, and will ask at 3254.040
      3254.040  ann sends request 2 in lab
      3257.040  bob hears ann's request 2 in lab: will answer at 3261.245
      3261.245  bob sends repair 2 in lab
      3263.245  lab loses bob's repair 2 in lab on the link to ann
      3423.206  ann sends request 2
      3426.206  bob hears ann's request 2: will answer at 3432.077
      3432.077  bob sends repair 2
      3432.206  cat hears ann's request 2: will answer at 3443.784
      3434.077  lab loses bob's repair 2 on the link to ann
      3442.077  cat hears bob's repair 2: cancels its answer
      3469.206  studio hears ann's request 2: will answer at 3539.146
      3479.077  studio hears bob's repair 2: cancels its answer
      3499.206  far hears ann's request 2: will answer at 3628.149
      3509.077  far hears bob's repair 2: cancels its answer
      3783.010  ann sends request 2
      3786.010  bob hears ann's request 2: will answer at 3789.220
      3789.220  bob sends repair 2
      3792.010  cat hears ann's request 2: will answer at 3802.575
      3792.220  ann hears bob's repair 2: recovers it
      3799.220  cat hears bob's repair 2: cancels its answer
      3829.010  studio hears ann's request 2: will answer at 3901.419
      3836.220  studio hears bob's repair 2: cancels its answer
      3859.010  far hears ann's request 2: will answer at 3997.405
      3866.220  far hears bob's repair 2: cancels its answer

    Delivered 3 packets to 4 receivers, and finished at 3866.220 ms.

    Packet  Asked          Repaired       Recovered  Unnoticed ms  Delay ms: min   median      max
         2  ann, ann, ann  bob, bob, bob          1       100.000        546.220  546.220  546.220

    Message   Sent  Duplicates  Link crossings  Drops
    original     3           0              17      1
    request      3           0              14      0
    repair       3           0              12      2
    status      18           0             108      0

    Repairs that mended nobody: 2 of 3
    Repair copies that reached a holder: 6 of 7

    Zone    Requests  Repairs  Link crossings  Recovered  Delay ms: median      max
    lab            1        1               3          0
    studio         2        2              23          1           546.220  546.220

    """
  with_tool(() => {
    expect run_command("- --trace", input: input) == CommandResult { stdout }
  })
}

test "a zone with nobody measured has a span of 100ms, and a receiver can be its top"
    with scenarios {
  input = """
    source studio
    receiver ann under studio 20ms
    zone ann
    receiver bob under ann 2ms
    send 2 every 10ms from 0s
    status every 1h
    drop original 1 from ann to bob
    """
  stdout = """
         0.000  studio sends original 1
        10.000  studio sends original 2
        20.000  ann loses studio's original 1 on the link to bob
        32.000  bob hears studio's original 2: misses 1, and will ask at 322.526
       322.526  bob sends request 1 in ann
       324.526  ann hears bob's request 1 in ann: will answer at 506.268

    Sent 2 packets to 2 receivers, and stopped unfinished at 450.000 ms.

    Packet  Asked  Repaired  Recovered  Unnoticed ms  Delay ms: min  median  max
         1  bob    -                 0

    Packet 1 hasn't reached bob.

    Message   Sent  Duplicates  Link crossings  Drops
    original     2           0               3      1
    request      1           0               1      0
    repair       0           0               0      0
    status       0           0               0      0

    Zone    Requests  Repairs  Link crossings  Recovered  Delay ms: median  max
    ann            1        0               1          0
    studio         0        0               0          0

    """
  with_tool(() => {
    expect run_command("- --trace --until 450ms", input: input)
      == CommandResult { stdout, exit_code: 1 }
  })
}

test "zones that nobody asks still have their rows" with scenarios {
  input = campus + "zone lab"
  stdout = """
    Delivered 3 packets to 4 receivers, and finished at 3247.000 ms.

    Nobody asked for a repair.

    Message   Sent  Duplicates  Link crossings  Drops
    original     3           0              18      0
    request      0           0               0      0
    repair       0           0               0      0
    status      15           0              90      0

    Zone    Requests  Repairs  Link crossings  Recovered  Delay ms: median  max
    lab            0        0               0          0
    studio         0        0               0          0

    """
  with_tool(() => {
    expect run_command("-", input: input) == CommandResult { stdout }
  })
}

test "a bad zone exits with 2" with scenarios {
  (lines, message) = each(
    ("zone far\nzone lab", "line 9: the zone 'far' covers fewer than two members"),
    ("zone lab\nzone studio", "line 10: the source's zone is already the whole group"),
  )
  with_tool(() => {
    expect run_command("-", input: campus + lines)
      == CommandResult { exit_code: 2, stderr: "mend: {message}\n" }
  })
}

test "zones save the traffic that README.md says, and delay a loss above one" with scenarios {
  zoned = wings.utf8_lossy()
  with_tool(() => {
    with_zones = run_command("-", input: zoned).stdout
    without = run_command("-", input: zoned.replace("\nzone ", "\n# ")).stdout
    expect with_zones.contains("a holder: 1,832 of ") and without.contains("a holder: 5,712 of ")
    expect with_zones.contains(" 188.981\n\n") and without.contains(" 156.741\n\n")
  })
}

const small_campus = """
  source studio
  router campus under studio 40ms
  router lab under campus 5ms
  receiver ann under lab 1ms
  receiver bob under lab 2ms
  receiver cat under campus 3ms
  send 3 every 100ms from 3s

  """

test "a first wait that would pass the limit ends on it" with scenarios {
  script = """
    ask within 80ms
    drop original 2 from lab to ann
    """
  stdout = """
      3000.000  studio sends original 1
      3100.000  studio sends original 2
      3145.000  lab loses studio's original 2 on the link to ann
      3200.000  studio sends original 3
      3246.000  ann hears studio's original 3: misses 2, and will ask at 3326.000
      3326.000  ann sends request 2
      3329.000  bob hears ann's request 2: will answer at 3333.205
      3333.205  bob sends repair 2
      3335.000  cat hears ann's request 2: will answer at 3346.578
      3336.205  ann hears bob's repair 2: recovers it
      3343.205  cat hears bob's repair 2: cancels its answer
      3372.000  studio hears ann's request 2: will answer at 3441.940
      3380.205  studio hears bob's repair 2: cancels its answer

    Delivered 3 packets to 3 receivers, and finished at 3380.205 ms.

    Packet  Asked  Repaired  Recovered  Unnoticed ms  Delay ms: min  median     max
         2  ann    bob               1       100.000         90.205  90.205  90.205

    Message   Sent  Duplicates  Link crossings  Drops
    original     3           0              14      1
    request      1           0               5      0
    repair       1           0               5      0
    status      13           0              65      0

    Repairs that mended nobody: 0 of 1
    Repair copies that reached a holder: 2 of 3

    """
  with_tool(() => {
    expect run_command("- --trace", input: small_campus + script) == CommandResult { stdout }
  })
}

test "waits double until they reach the limit" with scenarios {
  script = """
    drop original 2 from lab to ann
    drop request from ann to lab times 3
    ask within 0.4s
    """
  stdout = """
      3000.000  studio sends original 1
      3100.000  studio sends original 2
      3145.000  lab loses studio's original 2 on the link to ann
      3200.000  studio sends original 3
      3246.000  ann hears studio's original 3: misses 2, and will ask at 3369.278
      3369.278  ann sends request 2
      3369.278  ann loses ann's request 2 on the link to lab
      3683.610  ann sends request 2
      3683.610  ann loses ann's request 2 on the link to lab
      4083.610  ann sends request 2
      4083.610  ann loses ann's request 2 on the link to lab
      4483.610  ann sends request 2
      4486.610  bob hears ann's request 2: will answer at 4490.815
      4490.815  bob sends repair 2
      4492.610  cat hears ann's request 2: will answer at 4504.188
      4493.815  ann hears bob's repair 2: recovers it
      4500.815  cat hears bob's repair 2: cancels its answer
      4529.610  studio hears ann's request 2: will answer at 4599.550
      4537.815  studio hears bob's repair 2: cancels its answer

    Delivered 3 packets to 3 receivers, and finished at 4537.815 ms.

    Packet  Asked                  Repaired  Recovered  Unnoticed ms  Delay ms: min    median       max
         2  ann, ann, ann +1 more  bob               1       100.000       1247.815  1247.815  1247.815

    Message   Sent  Duplicates  Link crossings  Drops
    original     3           0              14      1
    request      4           0               5      3
    repair       1           0               5      0
    status      18           0              90      0

    Repairs that mended nobody: 0 of 1
    Repair copies that reached a holder: 2 of 3

    Packet  Message  Sender     At ms  Mended  Duplicate
         2  request  ann     3369.278       -  no
         2  request  ann     3683.610       -  no
         2  request  ann     4083.610       -  no
         2  request  ann     4483.610       -  no
         2  repair   bob     4490.815       1  no

    Packet  Receiver  Repairer  Unnoticed ms  Delay ms
         2  ann       bob            100.000  1247.815

    """
  with_tool(() => {
    expect run_command("- --trace --details", input: small_campus + script)
      == CommandResult { stdout }
  })
}

test "a limit covers a zone's four spans too, and the member still moves outward" with scenarios {
  script = """
    zone lab
    zone campus
    ask within 25ms
    drop original 2 from lab to ann
    drop request from ann to lab times 2
    """
  stdout = """
      3000.000  studio sends original 1
      3100.000  studio sends original 2
      3145.000  lab loses studio's original 2 on the link to ann
      3200.000  studio sends original 3
      3246.000  ann hears studio's original 3: misses 2, and will ask at 3254.040
      3254.040  ann sends request 2 in lab
      3254.040  ann loses ann's request 2 in lab on the link to lab
      3279.040  ann sends request 2 in campus
      3279.040  ann loses ann's request 2 in campus on the link to lab
      3304.040  ann sends request 2
      3307.040  bob hears ann's request 2: will answer at 3311.245
      3311.245  bob sends repair 2
      3313.040  cat hears ann's request 2: will answer at 3324.618
      3314.245  ann hears bob's repair 2: recovers it
      3321.245  cat hears bob's repair 2: cancels its answer
      3350.040  studio hears ann's request 2: will answer at 3419.980
      3358.245  studio hears bob's repair 2: cancels its answer

    Delivered 3 packets to 3 receivers, and finished at 3358.245 ms.

    Packet  Asked          Repaired  Recovered  Unnoticed ms  Delay ms: min  median     max
         2  ann, ann, ann  bob               1       100.000         68.245  68.245  68.245

    Message   Sent  Duplicates  Link crossings  Drops
    original     3           0              14      1
    request      3           0               5      2
    repair       1           0               5      0
    status      13           0              65      0

    Repairs that mended nobody: 0 of 1
    Repair copies that reached a holder: 2 of 3

    Zone    Requests  Repairs  Link crossings  Recovered  Delay ms: median     max
    lab            1        0               0          0
    campus         1        0               0          0
    studio         1        1              10          1            68.245  68.245

    """
  with_tool(() => {
    expect run_command("- --trace", input: small_campus + script) == CommandResult { stdout }
  })
}

test "each missing packet has its own limit" with scenarios {
  script = """
    ask within 80ms
    drop original 1 from lab to ann
    drop original 3 from lab to ann
    drop request 1 from ann to lab times 5
    """
  stdout = """
      3000.000  studio sends original 1
      3045.000  lab loses studio's original 1 on the link to ann
      3100.000  studio sends original 2
      3146.000  ann hears studio's original 2: misses 1, and will ask at 3226.000
      3200.000  studio sends original 3
      3226.000  ann sends request 1
      3226.000  ann loses ann's request 1 on the link to lab
      3245.000  lab loses studio's original 3 on the link to ann
      3306.000  ann sends request 1
      3306.000  ann loses ann's request 1 on the link to lab
      3386.000  ann sends request 1
      3386.000  ann loses ann's request 1 on the link to lab
      3422.360  ann hears bob's status: misses 3, and will ask at 3502.360
      3466.000  ann sends request 1
      3466.000  ann loses ann's request 1 on the link to lab
      3502.360  ann sends request 3
      3505.360  bob hears ann's request 3: will answer at 3509.565
      3509.565  bob sends repair 3
      3511.360  cat hears ann's request 3: will answer at 3522.938
      3512.565  ann hears bob's repair 3: recovers it
      3519.565  cat hears bob's repair 3: cancels its answer
      3546.000  ann sends request 1
      3546.000  ann loses ann's request 1 on the link to lab
      3548.360  studio hears ann's request 3: will answer at 3618.300
      3556.565  studio hears bob's repair 3: cancels its answer
      3626.000  ann sends request 1
      3629.000  bob hears ann's request 1: will answer at 3634.871
      3634.871  bob sends repair 1
      3635.000  cat hears ann's request 1: will answer at 3645.565
      3637.871  ann hears bob's repair 1: recovers it
      3644.871  cat hears bob's repair 1: cancels its answer
      3672.000  studio hears ann's request 1: will answer at 3744.409
      3681.871  studio hears bob's repair 1: cancels its answer

    Delivered 3 packets to 3 receivers, and finished at 3681.871 ms.

    Packet  Asked                  Repaired  Recovered  Unnoticed ms  Delay ms: min   median      max
         1  ann, ann, ann +3 more  bob               1       100.000        491.871  491.871  491.871
         3  ann                    bob               1       176.360         90.205   90.205   90.205

    Message   Sent  Duplicates  Link crossings  Drops
    original     3           0              13      2
    request      7           0              10      5
    repair       2           0              10      0
    status      14           0              70      0

    Repairs that mended nobody: 0 of 2
    Repair copies that reached a holder: 4 of 6

    """
  with_tool(() => {
    expect run_command("- --trace", input: small_campus + script) == CommandResult { stdout }
  })
}

test "a limit that's shorter than an answer takes causes retries" with scenarios {
  input = """
    source studio
    ask within 35ms
    receiver ann under studio 40ms
    send 2 every 100ms from 3s
    drop original 1 from studio to ann
    """
  stdout = """
      3000.000  studio sends original 1
      3000.000  studio loses studio's original 1 on the link to ann
      3100.000  studio sends original 2
      3140.000  ann hears studio's original 2: misses 1, and will ask at 3175.000
      3175.000  ann sends request 1
      3210.000  ann sends request 1
      3215.000  studio hears ann's request 1: will answer at 3275.817
      3245.000  ann sends request 1
      3275.817  studio sends repair 1
      3280.000  ann sends request 1
      3315.000  ann sends request 1
      3315.817  ann hears studio's repair 1: recovers it

    Delivered 2 packets to 1 receiver, and finished at 3355.000 ms.

    Packet  Asked                  Repaired  Recovered  Unnoticed ms  Delay ms: min   median      max
         1  ann, ann, ann +2 more  studio            1       100.000        175.817  175.817  175.817

    Message   Sent  Duplicates  Link crossings  Drops
    original     2           0               1      1
    request      5           0               5      0
    repair       1           0               1      0
    status       7           0               7      0

    Repairs that mended nobody: 0 of 1
    Repair copies that reached a holder: 0 of 1

    """
  with_tool(() => {
    expect run_command("- --trace", input: input) == CommandResult { stdout }
  })
}

test "the shortest limit brings a request every millisecond" with scenarios {
  input = """
    source studio
    ask within 1ms
    receiver ann under studio 40ms
    send 2 every 100ms from 3s
    drop original 1 from studio to ann
    """
  stdout = """
      3000.000  studio sends original 1
      3000.000  studio loses studio's original 1 on the link to ann
      3100.000  studio sends original 2
      3140.000  ann hears studio's original 2: misses 1, and will ask at 3141.000
      3141.000  ann sends request 1
      3142.000  ann sends request 1
      3143.000  ann sends request 1

    Sent 2 packets to 1 receiver, and stopped unfinished at 3143.500 ms.

    Packet  Asked          Repaired  Recovered  Unnoticed ms  Delay ms: min  median  max
         1  ann, ann, ann  -                 0

    Packet 1 hasn't reached ann.

    Message   Sent  Duplicates  Link crossings  Drops
    original     2           0               1      1
    request      3           0               3      0
    repair       0           0               0      0
    status       6           0               6      0

    """
  with_tool(() => {
    expect run_command("- --trace --until 3143.5ms", input: input)
      == CommandResult { stdout, exit_code: 1 }
  })
}

test "a bad limit exits with 2" with scenarios {
  (lines, message) = each(
    ("ask within 999us", "line 8: expected at least 1ms, but found '999us'"),
    ("ask within 1s\nzone lab\nask within 1s", "line 10: there's already an 'ask' line"),
  )
  with_tool(() => {
    expect run_command("-", input: small_campus + lines)
      == CommandResult { exit_code: 2, stderr: "mend: {message}\n" }
  })
}

test "a duplicate for the second packet of a burst widens a holder's window" with scenarios {
  input = """
    source s
    receiver near under s 1ms
    router hub under near 1ms
    receivers 2 h under hub 20ms
    send 13 every 50ms
    drop original 3 from s to near
    drop repair 3 from near to hub
    drop original 6 from near to hub
    drop original 12 from near to hub
    """
  stdout = """
      3000.000  s sends original 1
      3050.000  s sends original 2
      3100.000  s sends original 3
      3100.000  s loses s's original 3 on the link to near
      3150.000  s sends original 4
      3151.000  near hears s's original 4: misses 3, and will ask at 3154.635
      3154.635  near sends request 3
      3155.635  s hears near's request 3: will answer at 3157.155
      3157.155  s sends repair 3
      3158.155  near loses s's repair 3 on the link to hub
      3158.155  near hears s's repair 3: recovers it
      3172.000  h1 hears s's original 4: misses 3, and will ask at 3230.959
      3172.000  h2 hears s's original 4: misses 3, and will ask at 3233.668
      3175.635  h1 hears near's request 3: holds back, and will ask at 3325.967
      3175.635  h2 hears near's request 3: holds back, and will ask at 3347.845
      3200.000  s sends original 5
      3250.000  s sends original 6
      3251.000  near loses s's original 6 on the link to hub
      3292.697  h1 hears near's status: misses 6, and will ask at 3373.482
      3292.697  h2 hears near's status: misses 6, and will ask at 3339.399
      3300.000  s sends original 7
      3325.967  h1 sends request 3
      3339.399  h2 sends request 6
      3346.967  near hears h1's request 3: will answer at 3369.648
      3347.845  h2 sends request 3
      3347.967  s hears h1's request 3: will answer at 3382.597
      3350.000  s sends original 8
      3360.399  near hears h2's request 6: will answer at 3392.271
      3361.399  s hears h2's request 6: will answer at 3392.008
      3365.967  h2 hears h1's request 3: holds back, and will ask at 3588.375
      3369.648  near sends repair 3
      3370.648  s hears near's repair 3: cancels its answer
      3373.482  h1 sends request 6
      3379.399  h1 hears h2's request 6: holds back, and will ask at 3472.697
      3387.845  h1 hears h2's request 3: holds back, and will ask at 3594.925
      3390.648  h1 hears near's repair 3: recovers it
      3390.648  h2 hears near's repair 3: recovers it
      3392.008  s sends repair 6
      3392.271  near sends repair 6
      3400.000  s sends original 9
      3413.271  h1 hears near's repair 6: recovers it
      3413.271  h2 hears near's repair 6: recovers it
      3450.000  s sends original 10
      3500.000  s sends original 11
      3550.000  s sends original 12
      3551.000  near loses s's original 12 on the link to hub
      3600.000  s sends original 13
      3622.000  h1 hears s's original 13: misses 12, and will ask at 3674.111
      3622.000  h2 hears s's original 13: misses 12, and will ask at 3682.823
      3674.111  h1 sends request 12
      3682.823  h2 sends request 12
      3695.111  near hears h1's request 12: will answer at 3735.553
      3696.111  s hears h1's request 12: will answer at 3733.449
      3714.111  h2 hears h1's request 12: holds back, and will ask at 3848.291
      3722.823  h1 hears h2's request 12: holds back, and will ask at 3879.299
      3733.449  s sends repair 12
      3734.449  near hears s's repair 12: cancels its answer
      3755.449  h1 hears s's repair 12: recovers it
      3755.449  h2 hears s's repair 12: recovers it

    Delivered 13 packets to 3 receivers, and finished at 3755.449 ms.

    Packet  Asked         Repaired  Recovered  Unnoticed ms  Delay ms: min   median      max
         3  near, h1, h2  s, near           3        50.000          7.155  218.648  218.648
         6  h2, h1        s, near           2        20.697        120.574  120.574  120.574
        12  h1, h2        s                 2        50.000        133.449  133.449  133.449

    Message   Sent  Duplicates  Link crossings  Drops
    original    13           0              42      3
    request      7           3              28      0
    repair       5           1              17      1
    status      16           0              64      0

    Repairs that mended nobody: 1 of 5
    Repair copies that reached a holder: 6 of 13

    """
  with_tool(() => {
    expect run_command("- --trace", input: input) == CommandResult { stdout }
  })
}

test "retries that cross widen the window of a member that has recovered already" with scenarios {
  input = """
    source s
    receiver near under s 10ms
    router hub under near 5ms
    receivers 2 h under hub 40ms
    zone hub
    send 5 every 1000ms
    drop original 2 from s to near
    drop original 3 from s to near
    drop repair 3 from near to hub
    drop original 4 from s to near
    """
  stdout = """
      3000.000  s sends original 1
      4000.000  s sends original 2
      4000.000  s loses s's original 2 on the link to near
      4712.921  near hears s's status: misses 2, and will ask at 4749.270
      4749.270  near sends request 2
      4757.921  h1 hears s's status: misses 2, and will ask at 4972.317
      4757.921  h2 hears s's status: misses 2, and will ask at 4982.167
      4759.270  s hears near's request 2: will answer at 4774.474
      4774.474  s sends repair 2
      4784.474  near hears s's repair 2: recovers it
      4794.270  h1 hears near's request 2: holds back, and will ask at 5170.100
      4794.270  h2 hears near's request 2: holds back, and will ask at 5224.796
      4829.474  h1 hears s's repair 2: recovers it
      4829.474  h2 hears s's repair 2: recovers it
      5000.000  s sends original 3
      5000.000  s loses s's original 3 on the link to near
      5712.921  near hears s's status: misses 3, and will ask at 5734.322
      5734.322  near sends request 3
      5744.322  s hears near's request 3: will answer at 5760.063
      5757.921  h1 hears s's status: misses 3, and will ask at 6070.793
      5757.921  h2 hears s's status: misses 3, and will ask at 5929.151
      5760.063  s sends repair 3
      5770.063  near loses s's repair 3 on the link to hub
      5770.063  near hears s's repair 3: recovers it
      5779.322  h1 hears near's request 3: holds back, and will ask at 6092.194
      5779.322  h2 hears near's request 3: holds back, and will ask at 6066.066
      6000.000  s sends original 4
      6000.000  s loses s's original 4 on the link to near
      6066.066  h2 sends request 3
      6092.194  h1 sends request 3
      6111.066  near hears h2's request 3: will answer at 6193.264
      6121.066  s hears h2's request 3: will answer at 6197.589
      6146.066  h1 hears h2's request 3: holds back, and will ask at 6612.558
      6172.194  h2 hears h1's request 3: holds back, and will ask at 6728.214
      6193.264  near sends repair 3
      6197.589  s sends repair 3
      6238.264  h1 hears near's repair 3: recovers it
      6238.264  h2 hears near's repair 3: recovers it
      6712.921  near hears s's status: misses 4, and will ask at 6734.746
      6734.746  near sends request 4
      6744.746  s hears near's request 4: will answer at 6761.718
      6757.921  h1 hears s's status: misses 4, and will ask at 6948.017
      6757.921  h2 hears s's status: misses 4, and will ask at 6980.343
      6761.718  s sends repair 4
      6771.718  near hears s's repair 4: recovers it
      6779.746  h1 hears near's request 4: holds back, and will ask at 7170.934
      6779.746  h2 hears near's request 4: holds back, and will ask at 7115.194
      6816.718  h1 hears s's repair 4: recovers it
      6816.718  h2 hears s's repair 4: recovers it
      7000.000  s sends original 5

    Delivered 5 packets to 3 receivers, and finished at 7055.000 ms.

    Packet  Asked         Repaired    Recovered  Unnoticed ms  Delay ms: min   median      max
         2  near          s                   3       702.921         71.553   71.553   71.553
         3  near, h2, h1  s, near, s          3       702.921         57.142  480.343  480.343
         4  near          s                   3       702.921         58.797   58.797   58.797

    Message   Sent  Duplicates  Link crossings  Drops
    original     5           0               8      3
    request      5           1              20      0
    repair       5           1              17      1
    status      28           0             112      0

    Repairs that mended nobody: 1 of 5
    Repair copies that reached a holder: 4 of 13

    Zone  Requests  Repairs  Link crossings  Recovered  Delay ms: median      max
    hub          0        0               0          0
    s            5        5              37          9            71.553  480.343

    """
  with_tool(() => {
    expect run_command("- --trace", input: input) == CommandResult { stdout }
  })
}

test "a heard request starts the limit again, and retries that cross widen a window"
    with scenarios {
  input = """
    source s
    receiver near under s 5ms
    router hub under near 20ms
    receivers 2 h under hub 20ms
    send 5 every 300ms
    drop original 1 from s to near
    drop original 2 from near to hub
    drop repair 2 from near to hub
    drop original 3 from hub to h1
    drop original 4 from s to near
    ask within 150ms
    """
  stdout = """
      3000.000  s sends original 1
      3000.000  s loses s's original 1 on the link to near
      3300.000  s sends original 2
      3305.000  near loses s's original 2 on the link to hub
      3305.000  near hears s's original 2: misses 1, and will ask at 3323.174
      3323.174  near sends request 1
      3328.174  s hears near's request 1: will answer at 3335.776
      3335.776  s sends repair 1
      3340.776  near hears s's repair 1: recovers it
      3363.174  h1 hears near's request 1: misses 1, and will ask at 3513.174
      3363.174  h1 hears near's request 1: holds back, and will ask at 3513.174
      3363.174  h2 hears near's request 1: misses 1, and will ask at 3513.174
      3363.174  h2 hears near's request 1: holds back, and will ask at 3513.174
      3380.776  h1 hears s's repair 1: recovers it
      3380.776  h2 hears s's repair 1: recovers it
      3600.000  s sends original 3
      3625.000  hub loses s's original 3 on the link to h1
      3645.000  h2 hears s's original 3: misses 2, and will ask at 3740.527
      3740.527  h2 sends request 2
      3747.921  h1 hears s's status: misses 2, and will ask at 3897.921
      3747.921  h1 hears s's status: misses 3, and will ask at 3853.814
      3780.527  near hears h2's request 2: will answer at 3823.730
      3780.527  h1 hears h2's request 2: holds back, and will ask at 3930.527
      3785.527  s hears h2's request 2: will answer at 3856.362
      3823.730  near sends repair 2
      3823.730  near loses near's repair 2 on the link to hub
      3828.730  s hears near's repair 2: cancels its answer
      3853.814  h1 sends request 3
      3890.527  h2 sends request 2
      3893.814  near hears h1's request 3: will answer at 3954.523
      3893.814  h2 hears h1's request 3: will answer at 3949.419
      3898.814  s hears h1's request 3: will answer at 3961.424
      3900.000  s sends original 4
      3900.000  s loses s's original 4 on the link to near
      3930.527  h1 sends request 2
      3930.527  near hears h2's request 2: will answer at 4003.592
      3930.527  h1 hears h2's request 2: holds back, and will ask at 4080.528
      3935.527  s hears h2's request 2: will answer at 4011.900
      3949.419  h2 sends repair 3
      3954.523  near sends repair 3
      3959.523  s hears near's repair 3: cancels its answer
      3970.527  h2 hears h1's request 2: holds back, and will ask at 4120.527
      3989.419  h1 hears h2's repair 3: recovers it
      4003.592  near sends repair 2
      4008.592  s hears near's repair 2: cancels its answer
      4043.592  h1 hears near's repair 2: recovers it
      4043.592  h2 hears near's repair 2: recovers it
      4200.000  s sends original 5
      4205.000  near hears s's original 5: misses 4, and will ask at 4215.814
      4215.814  near sends request 4
      4220.814  s hears near's request 4: will answer at 4226.532
      4226.532  s sends repair 4
      4231.532  near hears s's repair 4: recovers it
      4245.000  h1 hears s's original 5: misses 4, and will ask at 4367.912
      4245.000  h2 hears s's original 5: misses 4, and will ask at 4382.229
      4255.814  h1 hears near's request 4: holds back, and will ask at 4405.814
      4255.814  h2 hears near's request 4: holds back, and will ask at 4405.814
      4271.532  h1 hears s's repair 4: recovers it
      4271.532  h2 hears s's repair 4: recovers it

    Delivered 5 packets to 3 receivers, and finished at 4271.532 ms.

    Packet  Asked       Repaired    Recovered  Unnoticed ms  Delay ms: min   median      max
         1  near        s                   3       318.174         17.602   17.602   35.776
         2  h2, h2, h1  near, near          2       402.921        295.671  347.131  398.592
         3  h1          h2, near            1       102.921        241.498  241.498  241.498
         4  near        s                   3       300.000         26.532   26.532   26.532

    Message   Sent  Duplicates  Link crossings  Drops
    original     5           0               8      4
    request      6           1              24      0
    repair       6           1              21      1
    status      17           0              65      0

    Repairs that mended nobody: 2 of 6
    Repair copies that reached a holder: 7 of 16

    """
  with_tool(() => {
    expect run_command("- --trace", input: input) == CommandResult { stdout }
  })
}
