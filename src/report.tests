import codec
import sha256
import ./retelling { Retelling, words_of }
import ./samples { each_scenario }
import ./scenario { InvalidScenario, Scenario }
import ./simulation { Event }
import ./timeline

test "every word of the report agrees with a plain retelling, wherever the run stops" (seed: u32) {
  plan = each_scenario(seed)
  var records = Ledger(), events = List<Event>()
  outcome = simulation.run(plan, seed, each(1s, 2500ms, 1h), event => {
    records.record(event)
    events.push(event)
  })

  findings = Report { tree: plan.tree, ledger: records, outcome }
  plain = Retelling(plan, events)
  expect words_of(findings.summary()) == plain.summary(outcome.is_complete, outcome.ended_at)
  expect words_of(findings.details()) == plain.details()
  expect not (outcome.is_complete and findings.summary().contains("hasn't reached"))
}

// A digest of all that's printed for a hundred scenarios.
fn printed_digest(scenario_for: fn(Int) -> Scenario fails InvalidScenario) -> Text {
  var printed = ""
  for seed in 1..=100 {
    plan = scenario_for(seed)
    var records = Ledger()
    outcome = simulation.run(plan, seed, 1h, event => {
      records.record(event)
      if timeline.line(event, plan.tree) is some(line) { printed += "{line}\n" }
    })

    findings = Report { tree: plan.tree, ledger: records, outcome }
    printed += "{findings.summary()}{findings.details()}{outcome.idle_lines}"
  }

  codec.hex(sha256.sha256(printed))
}

// These two catch any change to what's printed, and need new digests when one is meant.
test "a hundred scenarios without zones print exactly what's pinned" {
  expect printed_digest(samples.random_scenario)
    == "32e2aa83129ba203780621a71c3172e147c7ec5835f28d11f6fc4fb59c350869"
}

test "a hundred scenarios with zones print exactly what's pinned" {
  expect printed_digest(samples.zoned_scenario)
    == "44a2c40fe3e4f2c20d76d5132f044ee6cb50fa81d313d9c81576925f7d2cfc7a"
}
