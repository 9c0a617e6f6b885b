// These tests run the real main on a simulated machine.
import server/scenarios { CommandResult, run_command }

const branch: [u8] = embed "../examples/branch.txt"

// Packet 1 is due at 3010ms, and packet 2 reveals its loss at 3030ms.
const pair = """
  source s
  receiver a under s 10ms
  send 2 every 20ms

  """

fn with_tool(scene: fn()) {
  scenarios.run(main, autostart: false, () => {
    scenarios.write_file("branch.txt", branch)
    scene()
  })
}

test "the report says who asked, who repaired, how long it took and what it cost" with scenarios {
  stdout = """
    Delivered 5 packets to 6 receivers, and finished at 4013.061 ms.

    Packet  Asked         Repaired  Recovered  Unnoticed ms  Delay ms: min   median      max
         2  ann           hana              5       100.000        132.501  132.501  132.501
         5  desk1, desk2  ann               4       302.921        224.140  224.140  224.140

    Message   Sent  Duplicates  Link crossings  Drops
    original     5           0              29      2
    request      3           1              24      0
    repair       2           0              16      0
    status      28           0             224      0

    Repairs that mended nobody: 0 of 2
    Repair copies that reached a holder: 3 of 12

    """
  with_tool(() => {
    expect run_command("branch.txt") == CommandResult { stdout }
    expect run_command("branch.txt --seed 2").stdout != stdout
  })
}

test "a run that's stopped early lists what's missing, and exits with 1" with scenarios {
  with_tool(() => {
    stopped = run_command("branch.txt --until 3.6s")
    expect stopped.exit_code == 1
    expect stopped.stdout.contains("stopped unfinished at 3600.000 ms.\n")
    expect stopped.stdout.contains("\n\nPacket 5 hasn't reached desk1, desk2, desk3 +1 more.\n\n")

    script = "drop original 1 from s to a\ndrop all from a to s during 3s..1h"
    unanswered = run_command("- --until 4s", input: pair + script)
    expect unanswered.exit_code == 1 and unanswered.stdout.contains(" more  -                 0\n")
  })
}

test "--until takes any time from 0s to 100 years" with scenarios {
  with_tool(() => {
    at_once = run_command("branch.txt --until 0s")
    expect at_once.exit_code == 1 and at_once.stdout.starts_with("Sent 0 packets to 6 receivers,")
    expect run_command("branch.txt --until 876000h") == run_command("branch.txt")
  })
}

test "a run that outlasts 100 years stops there, unfinished" with scenarios {
  input = """
    source s
    receiver a under s 876000h
    send 1 every 1s from 1s
    status every 876000h
    """
  with_tool(() => {
    stopped = run_command("-", input: input)
    expect stopped.exit_code == 1 and stopped.stdout.contains("\nPacket 1 hasn't reached a.\n")
    expect stopped.stdout.contains("stopped unfinished at 3153600000000.000 ms.\n")
  })
}

test "a loss rule that drops nothing is pointed out" with scenarios {
  with_tool(() => {
    quiet = run_command("-", input: pair + "drop original 1 from a to s")
    expect quiet.exit_code == 0 and quiet.stderr == "mend: line 4 dropped nothing\n"
    expect quiet.stdout.contains("Nobody asked for a repair.")
  })
}

test "bad input exits with 2" with scenarios {
  (arguments, input, message) = each(
    ("nowhere", "", "\"nowhere\": no such file or folder"),
    ("-", "", "there's no 'source' line"),
    ("-", "source s\nrouter r under t 1ms", "line 2: no earlier line declares 't'"),
  )
  with_tool(() => {
    expect run_command(arguments, input: input)
      == CommandResult { exit_code: 2, stderr: "mend: {message}\n" }
    expect run_command("branch.txt --until 900000h").exit_code == 2
  })
}

test "a scenario that isn't UTF-8 is refused" with scenarios {
  with_tool(() => {
    scenarios.write_file("binary", [u8(0xff)])
    expect run_command("binary")
      == CommandResult { exit_code: 2, stderr: "mend: the scenario isn't UTF-8\n" }
  })
}

test "--trace names a status that's lost, or that reveals a loss" with scenarios {
  script = "drop original 2 from s to a\ndrop status from a to s"
  with_tool(() => {
    lines = run_command("- --trace", input: pair + script).stdout
    expect lines.count("  a loses a's status on the link to s\n") == 1
    expect lines.count("  a hears s's status: misses 2, and will ask at ") == 1
  })
}

const chain = """
  source s
  receiver h under s 10ms
  receiver a under h 1ms
  receiver b under a 30ms
  send 2 every 20ms
  drop original 1 from h to a
  """

test "--trace comes before the same report, and --details after it" with scenarios {
  decisions = """
      3000.000  s sends original 1
      3010.000  h loses s's original 1 on the link to a
      3020.000  s sends original 2
      3031.000  a hears s's original 2: misses 1, and will ask at 3062.958
      3061.000  b hears s's original 2: misses 1, and will ask at 3170.878
      3062.958  a sends request 1
      3063.958  h hears a's request 1: will answer at 3065.776
      3065.776  h sends repair 1
      3066.776  a hears h's repair 1: recovers it
      3073.958  s hears a's request 1: will answer at 3090.683
      3075.776  s hears h's repair 1: cancels its answer
      3092.958  b hears a's request 1: holds back, and will ask at 3373.122
      3096.776  b hears h's repair 1: recovers it
    """
  details = """
    Packet  Message  Sender     At ms  Mended  Duplicate
         1  request  a       3062.958       -  no
         1  repair   h       3065.776       2  no

    Packet  Receiver  Repairer  Unnoticed ms  Delay ms
         1  a         h               20.000    35.776
         1  b         h               20.000    35.776
    """
  with_tool(() => {
    summary = run_command("-", input: chain).stdout
    expect run_command("- --trace --details", input: chain)
      == CommandResult { stdout: "{decisions}\n\n{summary}\n{details}\n" }
  })
}
