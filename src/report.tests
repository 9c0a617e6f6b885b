import codec
import sha256
import ./retelling { Retelling, words_of }
import ./samples { each_scenario }
import ./scenario { InvalidScenario, Scenario }
import ./simulation { Event }
import ./timeline

// The words of each line that's about a packet.
fn rows_for(table_text: Str, packet: Int) -> List<List<Text>> {
  rows = table_text.lines().map(line => line.words().map(word => "{word}"))
  rows.filter(row => row.size > 0 and row[0] == "{packet}")
}

fn microseconds(cell: Str) -> Int { cell.replace(".", "").to_int() else panic("that's a time") }

test "each row of the summary adds up that packet's details, wherever the run stops" (seed: u32) {
  plan = each_scenario(seed)
  var records = Ledger()
  outcome = simulation.run(plan, seed, each(2500ms, 1h), event => records.record(event))
  findings = Report { tree: plan.tree, ledger: records, outcome }
  (summary, details) = (findings.summary(), findings.details())
  recoveries = details.cut_text("\n\n").1 else panic("there are two tables")
  expect not (outcome.is_complete and summary.contains("hasn't reached"))

  for packet in 1..=plan.packet_count {
    rows = rows_for(recoveries, packet)
    unnoticed = rows.map(row => microseconds(row[3])).max() else continue
    var delays = rows.map(row => microseconds(row[4])).sorted()
    (least, most) = (delays[0], delays[rows.size - 1])
    while delays.size > 2 { delays = copy delays[1..delays.size - 1] }

    expect rows_for(summary, packet)[0].last_items(5).map(microseconds)
      == [rows.size, unnoticed, least, delays.sum() / delays.size, most]
  }
}

test "every word of the report agrees with a plain retelling, wherever the run stops" (seed: u32) {
  plan = each_scenario(seed)
  var records = Ledger(), events = List<Event>()
  outcome = simulation.run(plan, seed, each(1s, 2500ms, 1h), event => {
    records.record(event)
    events.push(event)
  })

  findings = Report { tree: plan.tree, ledger: records, outcome }
  plain = Retelling(plan, events)
  expect words_of(findings.summary()) == plain.summary(outcome.is_complete, outcome.ended_at)
  expect words_of(findings.details()) == plain.details()
}

// A digest of all that's printed for a hundred scenarios.
fn printed_digest(
  scenario_for: fn(Int) -> Scenario fails InvalidScenario,
  left_out: [Int] = [],
) -> Text {
  var printed = ""
  for seed in 1..=100 {
    if left_out.has(seed) { continue }

    plan = scenario_for(seed)
    var records = Ledger()
    outcome = simulation.run(plan, seed, 1h, event => {
      records.record(event)
      if timeline.line(event, plan.tree) is some(line) { printed += "{line}\n" }
    })

    findings = Report { tree: plan.tree, ledger: records, outcome }
    printed += "{findings.summary()}{findings.details()}{outcome.idle_lines}"
  }

  codec.hex(sha256.sha256(printed))
}

// The first digest is from the program as it was before there were zones. It leaves out the seeds
// whose windows adapt differently under today's rules, so only the second pins those.
test "scenarios without zones print what they always have, unless a window adapts differently" {
  changed = [
    4, 7, 8, 9, 14, 17, 18, 24, 28, 30, 33, 34, 35, 37, 39, 41, 42, 45, 46, 49, 50, 54, 56, 57, 58,
    59, 64, 65, 69, 70, 71, 75, 77, 78, 79, 81, 86, 89, 91, 92, 97, 98, 99, 100,
  ]
  expect printed_digest(samples.random_scenario, left_out: changed)
    == "9c5d4d20d535b25b75eada2456e1e3d4e1c595c1fa1cf41e11e68c8b364f013b"
  expect printed_digest(samples.random_scenario)
    == "32e2aa83129ba203780621a71c3172e147c7ec5835f28d11f6fc4fb59c350869"
}

// And here the first is from before there was an `ask within` line.
test "scenarios with zones print what they always have, unless a window adapts differently" {
  changed = [
    4, 9, 14, 17, 18, 24, 33, 34, 35, 37, 38, 39, 41, 42, 48, 49, 50, 54, 56, 57, 58, 65, 66, 69,
    70, 71, 75, 76, 77, 78, 79, 86, 88, 91, 92, 98, 99,
  ]
  expect printed_digest(samples.zoned_scenario, left_out: changed)
    == "08e58e3c38e6e4fead40ffde7f923610cfed110bcd364728032371f6548cf7fc"
  expect printed_digest(samples.zoned_scenario)
    == "44a2c40fe3e4f2c20d76d5132f044ee6cb50fa81d313d9c81576925f7d2cfc7a"
}
