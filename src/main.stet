// The command line. This is the only module that reaches the outside world.
import cli
import io
import system
import ./actions { Scheduled }
import ./network { Conditions, Percent }
import ./report { Detail }
import ./simulation { Plan }
import ./summary { Summary }

type Span = Duration where it >= 0s, "can't be negative"

type Interval = Duration
  where it >= 1s and it.round_down(1s) == it, "must be 1s or more, in whole seconds"

// Simulates a pair of fermenter controllers that fail over by a witness's vote.
//
// A FAULT is a time, an action and its nodes, as in '2m crash primary'. The actions are crash,
// restart, isolate and rejoin for a node, and cut and mend for the link between two. The nodes are
// primary, standby, witness, upper-valve and lower-valve.
//
// The fault '3m replace primary' swaps a controller, running or down, for a spare with a blank
// disk. The spare has the old unit's name and links, and listens for 5 s before it asks for an
// epoch. Only a controller can be replaced, and --chaos never does it.
//
// A target goes among the faults, as in '1m target 12.5'. It's the temperature to hold from then
// on, from 10 to 21 °C with at most one decimal, and takes effect once the witness has recorded it.
// Runs start at 18.0 °C.
data Options {
  actions: List<Text>,
  chaos: Bool,            // also crash nodes and cut links at random
  seed: Int = 1,          // decides all that's random
  duration: Span = 10m,   // how long to simulate
  loss: Percent = 5,      // how many messages are lost
  repeat: Percent = 5,    // how many arrive twice
  delay: Percent = 5,     // how many are held up
  max_delay: Span = 10s,  // the longest that one is held up
  every: Interval = 30s,  // how often to show the temperature
  messages: Bool,         // show every message that arrives
}

Options is cli.Cli {
  actions as "FAULT",
  loss as "--loss PERCENT",
  repeat as "--repeat PERCENT",
  delay as "--delay PERCENT"
}

type BadAction { line: Text, reason: Text }

fn Options.plan(self) -> Plan {
  var schedule = @actions.map(line => parse_action(line, @duration))
  if @chaos { schedule += actions.chaos(@seed, @duration) }

  Plan {
    seed: @seed,
    duration: @duration,
    conditions: Conditions { loss: @loss, repeat: @repeat, delay: @delay, max_delay: @max_delay },
    schedule,
  }
}

fn parse_action(line: Str, duration: Duration) -> Scheduled {
  scheduled = actions.parse(line) catch mistake { fail BadAction { line, reason: "{mistake}" } }
  if scheduled.at > duration {
    fail BadAction { line, reason: "the run ends before then, so give a longer --duration" }
  }

  scheduled
}

// Prints the timeline as the run goes, and then the totals. Returns whether all went well.
fn show_run(plan: Plan, detail: Detail) -> Bool {
  var summary = Summary {}
  io.with_stdout(print => {
    traffic = simulation.run(plan, (now, event) => {
      summary.add(now, event)
      lines = report.timeline(now, event, detail, summary.targets.in_effect)
      if not lines.is_empty() { print(lines) }
    })

    print("\n{report.totals(summary, traffic, detail.shows_targets)}")
  })

  not summary.overheated()
}

fn show_help(lines: [LogLine]) -> u8 {
  io.with_stdout(print => for line in lines { print("{line}\n") }) catch e { return report_lost(e) }
  0
}

fn report_lost(e: io.Error) -> u8 { io.report(3, "failover: output was lost: {e}") }

fn main() -> u8 {
  options = cli.read<Options>("failover", prints_help: false) catch e {
    return if e.reason is :help { show_help(e.help) } else { cli.report(e) }
  }

  plan = options.plan() catch e {
    return io.report(2, "failover: {system.unquoted_line("'{e.line}': {e.reason}")}")
  }

  detail = Detail {
    reading_interval: options.every,
    shows_messages: options.messages,
    shows_targets: plan.has_targets(),
  }

  went_well = show_run(plan, detail) catch e { return report_lost(e) }

  if went_well { 0 } else { 1 }
}
