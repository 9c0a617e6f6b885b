// mend SCENARIO
//
// Simulates a multicast group that repairs its own losses, and reports how it went.
import cli
import io
import system
import ./ledger { Ledger }
import ./protocol/messages { end_of_time }
import ./report { Report }
import ./scenario { Scenario }
import ./simulation
import ./timeline

const exit_unfinished: u8 = 1
const exit_bad_input: u8 = 2

type Deadline = Duration where 0s <= it <= end_of_time, "must be from 0s to 100 years"

// Simulates multicast loss recovery on a tree, and reports who asked and who repaired.
data Options {
  scenario: cli.FileOrDash,  // the tree and the loss script, or - for standard input
  seed: Int = 1,             // chooses the random waits
  until: Deadline?,          // stop at this simulated time, even if packets are missing
  details: Bool,             // list every request, repair and recovery after the report
  trace: Bool,               // print each member's decisions before the report
}

Options is cli.Cli { scenario as "SCENARIO" }

// Returns whether the run finished.
fn simulate_and_print(plan: Scenario, options: Options) -> Bool {
  var records = Ledger()
  until = options.until else end_of_time
  outcome = simulation.run(plan, options.seed, until, event => {
    records.record(event)
    if options.trace and timeline.line(event, plan.tree) is some(line) { Console.print(line) }
  })

  if options.trace { Console.print("") }

  findings = Report { tree: plan.tree, ledger: records, outcome }
  Console.print(findings.summary().trim_end())
  if options.details { Console.print("\n{findings.details().trim_end()}") }
  for line_number in outcome.idle_lines { Log.line("mend: line {line_number} dropped nothing") }
  outcome.is_complete
}

fn refuse(message: Str) -> u8 {
  io.report(exit_bad_input, "mend: {system.unquoted_line(message)}")
}

fn main() -> u8 {
  options = cli.read<Options>("mend") catch e { return cli.report(e) }
  input = io.reader_or_stdin(options.scenario.path()).read_all() catch e { return refuse("{e}") }
  text = input.utf8() else return refuse("the scenario isn't UTF-8")
  plan = scenario.parse(text) catch e {
    return refuse(if e.line_number is some(line) { "line {line}: {e.message}" } else { e.message })
  }

  if simulate_and_print(plan, options) { 0 } else { exit_unfinished }
}
