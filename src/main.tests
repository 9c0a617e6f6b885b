// These tests run the real main on a simulated machine. Where one compares all that's printed, that
// text is a file in test/expected/.
import server/scenarios { CommandResult, run_command }

const branch: [u8] = embed "../examples/branch.txt"
const wings: [u8] = embed "../examples/zones.txt"
const readme: Str = embed "../README.md"
const expected_files: [(Str, Str)] = embed "../test/expected/"

// Packet 1 is due at 3010ms, and packet 2 reveals its loss at 3030ms.
const pair = """
  source s
  receiver a under s 10ms
  send 2 every 20ms

  """

fn with_tool(scene: fn()) {
  scenarios.run(main, autostart: false, () => {
    scenarios.write_file("branch.txt", branch)
    scene()
  })
}

// Runs the command once, on a machine of its own.
fn mend(arguments: Str, input: Str) -> CommandResult {
  var outcome = CommandResult {}
  with_tool(() => { outcome = run_command(arguments, input: input) })
  outcome
}

// The result of a run that prints exactly what's in test/expected/NAME.txt.
fn expected(name: Str, exit_code: Int = 0, stderr: Str = "") -> CommandResult {
  file = expected_files.first_where(((path, _)) => path == "{name}.txt") else panic("no such file")
  CommandResult { exit_code, stdout: file.1, stderr }
}

test "the report says who asked, who repaired, how long it took and what it cost" with scenarios {
  with_tool(() => {
    expect run_command("branch.txt") == expected("branch")
    expect run_command("branch.txt --seed 2").stdout != expected("branch").stdout
  })
}

test "README.md shows that very report" { expect readme.contains(expected("branch").stdout) }

test "a run that's stopped early lists what's missing, and exits with 1" with scenarios {
  with_tool(() => {
    stopped = run_command("branch.txt --until 3.6s")
    expect stopped.exit_code == 1
    expect stopped.stdout.contains("stopped unfinished at 3600.000 ms.\n")
    expect stopped.stdout.contains("\n\nPacket 5 hasn't reached desk1, desk2, desk3 +1 more.\n\n")

    script = "drop original 1 from s to a\ndrop all from a to s during 3s..1h"
    unanswered = run_command("- --until 4s", input: pair + script)
    expect unanswered.exit_code == 1 and unanswered.stdout.contains(" more  -                 0\n")
  })
}

test "--until takes any time from 0s to 100 years" with scenarios {
  with_tool(() => {
    at_once = run_command("branch.txt --until 0s")
    expect at_once.exit_code == 1 and at_once.stdout.starts_with("Sent 0 packets to 6 receivers,")
    expect run_command("branch.txt --until 876000h") == run_command("branch.txt")
  })
}

test "a run that outlasts 100 years stops there, unfinished" with scenarios {
  input = """
    source s
    receiver a under s 876000h
    send 1 every 1s from 1s
    status every 876000h
    """
  with_tool(() => {
    stopped = run_command("-", input: input)
    expect stopped.exit_code == 1 and stopped.stdout.contains("\nPacket 1 hasn't reached a.\n")
    expect stopped.stdout.contains("stopped unfinished at 3153600000000.000 ms.\n")
  })
}

test "a loss rule that drops nothing is pointed out" with scenarios {
  with_tool(() => {
    quiet = run_command("-", input: pair + "drop original 1 from a to s")
    expect quiet.exit_code == 0 and quiet.stderr == "mend: line 4 dropped nothing\n"
    expect quiet.stdout.contains("Nobody asked for a repair.")
  })
}

test "bad input exits with 2" with scenarios {
  (arguments, input, message) = each(
    ("nowhere", "", "\"nowhere\": no such file or folder"),
    ("-", "", "there's no 'source' line"),
    ("-", "source s\nrouter r under t 1ms", "line 2: no earlier line declares 't'"),
  )
  with_tool(() => {
    expect run_command(arguments, input: input)
      == CommandResult { exit_code: 2, stderr: "mend: {message}\n" }
    expect run_command("branch.txt --until 900000h").exit_code == 2
  })
}

test "a scenario that isn't UTF-8 is refused" with scenarios {
  with_tool(() => {
    scenarios.write_file("binary", [u8(0xff)])
    expect run_command("binary")
      == CommandResult { exit_code: 2, stderr: "mend: the scenario isn't UTF-8\n" }
  })
}

test "--trace names a status that's lost, or that reveals a loss" with scenarios {
  script = "drop original 2 from s to a\ndrop status from a to s"
  with_tool(() => {
    lines = run_command("- --trace", input: pair + script).stdout
    expect lines.count("  a loses a's status on the link to s\n") == 1
    expect lines.count("  a hears s's status: misses 2, and will ask at ") == 1
  })
}

const chain = """
  source s
  receiver h under s 10ms
  receiver a under h 1ms
  receiver b under a 30ms
  send 2 every 20ms
  drop original 1 from h to a
  """

test "--trace comes before the same report, and --details after it" with scenarios {
  decisions = """
      3000.000  s sends original 1
      3010.000  h loses s's original 1 on the link to a
      3020.000  s sends original 2
      3031.000  a hears s's original 2: misses 1, and will ask at 3062.958
      3061.000  b hears s's original 2: misses 1, and will ask at 3170.878
      3062.958  a sends request 1
      3063.958  h hears a's request 1: will answer at 3065.776
      3065.776  h sends repair 1
      3066.776  a hears h's repair 1: recovers it
      3073.958  s hears a's request 1: will answer at 3090.683
      3075.776  s hears h's repair 1: cancels its answer
      3092.958  b hears a's request 1: holds back, and will ask at 3373.122
      3096.776  b hears h's repair 1: recovers it
    """
  details = """
    Packet  Message  Sender     At ms  Mended  Duplicate
         1  request  a       3062.958       -  no
         1  repair   h       3065.776       2  no

    Packet  Receiver  Repairer  Unnoticed ms  Delay ms
         1  a         h               20.000    35.776
         1  b         h               20.000    35.776
    """
  with_tool(() => {
    summary = run_command("-", input: chain).stdout
    expect run_command("- --trace --details", input: chain)
      == CommandResult { stdout: "{decisions}\n\n{summary}\n{details}\n" }
  })
}

// A campus with a lab on it. `outside` declares any member beyond it, and `script` comes last.
fn campus(script: Str, outside: Str = "") -> Text {
  """
    source studio
    router campus under studio 40ms
    router lab under campus 5ms
    receiver ann under lab 1ms
    receiver bob under lab 2ms
    receiver cat under campus 3ms
    {outside}send 3 every 100ms from 3s
    {script}
    """
}

const far = "receiver far under studio 30ms\n"

test "a loss in a zone is mended there, and nothing is tried on the link above it" with scenarios {
  script = "zone lab\ndrop original 2 from lab to ann\ndrop request from lab to campus"
  expect mend("- --trace --details", campus(script, outside: far))
    == expected("loss_in_zone", stderr: "mend: line 11 dropped nothing\n")
}

test "a loss above a zone is mended in the next one out" with scenarios {
  script = "zone lab\nzone campus\ndrop original 2 from campus to lab"
  expect mend("- --trace", campus(script, outside: far)) == expected("loss_above_zone")
}

test "a loss above every zone is mended in the whole group" with scenarios {
  script = "zone campus\nzone lab\ndrop original 2 from studio to campus"
  expect mend("- --trace --details", campus(script, outside: far))
    == expected("loss_above_every_zone")
}

test "a zone whose repair is lost isn't asked again" with scenarios {
  script = "zone lab\ndrop original 2 from lab to ann\ndrop repair from lab to ann times 2"
  expect mend("- --trace", campus(script, outside: far)) == expected("zone_repair_lost")
}

test "a zone with nobody measured has a span of 100ms, and a receiver can be its top"
    with scenarios {
  input = """
    source studio
    receiver ann under studio 20ms
    zone ann
    receiver bob under ann 2ms
    send 2 every 10ms from 0s
    status every 1h
    drop original 1 from ann to bob
    """
  expect mend("- --trace --until 450ms", input) == expected("unmeasured_zone", exit_code: 1)
}

test "zones that nobody asks still have their rows" with scenarios {
  expect mend("-", campus("zone lab", outside: far)) == expected("quiet_zone")
}

test "a bad zone exits with 2" with scenarios {
  (lines, message) = each(
    ("zone far\nzone lab", "line 9: the zone 'far' covers fewer than two members"),
    ("zone lab\nzone studio", "line 10: the source's zone is already the whole group"),
  )
  expect mend("-", campus(lines, outside: far))
    == CommandResult { exit_code: 2, stderr: "mend: {message}\n" }
}

test "zones save the traffic that README.md says, and delay a loss above one" with scenarios {
  zoned = wings.utf8_lossy()
  with_tool(() => {
    with_zones = run_command("-", input: zoned).stdout
    without = run_command("-", input: zoned.replace("\nzone ", "\n# ")).stdout
    expect with_zones.contains("a holder: 1,832 of ") and without.contains("a holder: 5,712 of ")
    expect with_zones.contains(" 188.981\n\n") and without.contains(" 156.741\n\n")
  })
}

test "a first wait that would pass the limit ends on it" with scenarios {
  script = """
    ask within 80ms
    drop original 2 from lab to ann
    """
  expect mend("- --trace", campus(script)) == expected("limit_on_first_wait")
}

test "waits double until they reach the limit" with scenarios {
  script = """
    drop original 2 from lab to ann
    drop request from ann to lab times 3
    ask within 0.4s
    """
  expect mend("- --trace --details", campus(script)) == expected("limit_on_doubling")
}

test "a limit covers a zone's four spans too, and the member still moves outward" with scenarios {
  script = """
    zone lab
    zone campus
    ask within 25ms
    drop original 2 from lab to ann
    drop request from ann to lab times 2
    """
  expect mend("- --trace", campus(script)) == expected("limit_in_zones")
}

test "each missing packet has its own limit" with scenarios {
  script = """
    ask within 80ms
    drop original 1 from lab to ann
    drop original 3 from lab to ann
    drop request 1 from ann to lab times 5
    """
  expect mend("- --trace", campus(script)) == expected("limit_per_packet")
}

test "a limit that's shorter than an answer takes causes retries" with scenarios {
  input = """
    source studio
    ask within 35ms
    receiver ann under studio 40ms
    send 2 every 100ms from 3s
    drop original 1 from studio to ann
    """
  expect mend("- --trace", input) == expected("short_limit")
}

test "the shortest limit brings a request every millisecond" with scenarios {
  input = """
    source studio
    ask within 1ms
    receiver ann under studio 40ms
    send 2 every 100ms from 3s
    drop original 1 from studio to ann
    """
  expect mend("- --trace --until 3143.5ms", input) == expected("shortest_limit", exit_code: 1)
}

test "a bad limit exits with 2" with scenarios {
  (lines, message) = each(
    ("ask within 999us", "line 8: expected at least 1ms, but found '999us'"),
    ("ask within 1s\nzone lab\nask within 1s", "line 10: there's already an 'ask' line"),
  )
  expect mend("-", campus(lines)) == CommandResult { exit_code: 2, stderr: "mend: {message}\n" }
}

test "a duplicate for the second packet of a burst widens a holder's window" with scenarios {
  input = """
    source s
    receiver near under s 1ms
    router hub under near 1ms
    receivers 2 h under hub 20ms
    send 13 every 50ms
    drop original 3 from s to near
    drop repair 3 from near to hub
    drop original 6 from near to hub
    drop original 12 from near to hub
    """
  expect mend("- --trace", input) == expected("duplicate_in_burst")
}

test "retries that cross widen the window of a member that has recovered already" with scenarios {
  input = """
    source s
    receiver near under s 10ms
    router hub under near 5ms
    receivers 2 h under hub 40ms
    zone hub
    send 5 every 1000ms
    drop original 2 from s to near
    drop original 3 from s to near
    drop repair 3 from near to hub
    drop original 4 from s to near
    """
  expect mend("- --trace", input) == expected("retries_after_recovery")
}

test "a heard request starts the limit again, and retries that cross widen a window"
    with scenarios {
  input = """
    source s
    receiver near under s 5ms
    router hub under near 20ms
    receivers 2 h under hub 20ms
    send 5 every 300ms
    drop original 1 from s to near
    drop original 2 from near to hub
    drop repair 2 from near to hub
    drop original 3 from hub to h1
    drop original 4 from s to near
    ask within 150ms
    """
  expect mend("- --trace", input) == expected("retries_with_limit")
}

// m misses x's request and has the repair before f1's and f2's requests, which cross.
test "a round that a member left before anyone spoke still counts its duplicates" with scenarios {
  input = """
    source s
    receiver x under s 1ms
    receiver m under s 5ms
    receivers 2 f under s 2ms
    send 6 every 1s
    drop original 1 from s to x
    drop original 1 from s to m
    drop original 1 from s to f1
    drop original 1 from s to f2
    drop request 1 from s to m
    drop original 3 from s to m
    drop original 5 from s to m
    """
  expect mend("- --trace", input) == expected("round_left_early")
}

test "the source's pending answer keeps its time when a nearer member asks" with scenarios {
  input = """
    source s
    receiver far under s 200ms
    receiver near under s 100ms
    send 2 every 10ms from 5s
    drop original 1 from s to far
    drop original 1 from s to near
    drop request from near to s
    drop request from s to near
    """
  expect mend("- --trace", input) == expected("nearer_asker")
}

test "a repair in an inner zone makes a holder ignore an asker outside it" with scenarios {
  input = """
    source s
    router campus under s 300ms
    receiver cat under campus 1ms
    router lab under campus 1ms
    receivers 2 h under lab 1ms
    zone campus
    zone lab
    send 2 every 1ms
    drop original 1 from campus to cat
    drop original 1 from lab to h1
    """
  expect mend("- --trace", input) == expected("repair_in_inner_zone")
}

test "where drop lines overlap, only the first that applies is used up" with scenarios {
  input = """
    source s
    receiver a under s 10ms
    send 4 every 100ms from 3s
    drop original from s to a during 3.1s..3.2s
    drop original 2 from s to a
    drop repair 2 from s to a
    drop all 2 from s to a times 2
    """
  expect mend("- --details", input)
    == expected("overlapping_drops", stderr: "mend: line 5 dropped nothing\n")
}

test "a member stays silent past its first limit while it hears another ask" with scenarios {
  input = """
    source s
    receiver near under s 1ms
    receiver far under near 40ms
    send 2 every 100ms
    drop original 1 from s to near
    drop request from near to s during 0s..3.5s
    ask within 150ms
    """
  expect mend("- --trace", input) == expected("holding_back_past_limit")
}

test "a lost final packet is revealed by a late status, or by the repair itself" with scenarios {
  file = """
    # The final packet is lost. Statuses tell a of it late, and only the repair tells b.
    source s
    receiver h under s 10ms
    receiver a under h 2ms
    receiver b under h 30ms
    send 2 every 10ms from 3s
    drop original 2 from h to a
    drop original 2 from h to b
    drop status from h to a during 3s..4s
    drop status from h to b during 3s..6s
    drop request from h to b
    """
  with_tool(() => {
    scenarios.write_file("final.txt", file)
    expect run_command("final.txt --trace --details --seed 7") == expected("final_packet")
  })
}
