// These tests run the real main on a simulated machine. Those that compare a whole report are in
// transcripts/.
import server/scenarios { CommandResult, run_command }
import ./protocol { starting_target }

pub const calm = "--loss 0 --repeat 0 --delay 0"

pub fn with_tool(scene: fn()) { scenarios.run(main, autostart: false, scene) }

// The run prints just this, and nothing on standard error.
pub fn expect_transcript(arguments: Str, transcript: Str, exit_code: u8 = 0) {
  with_tool(() => {
    expect run_command(arguments) == CommandResult { exit_code, stdout: transcript }
  })
}

fn usage_error(message: Str) -> CommandResult {
  CommandResult { exit_code: 2, stderr: "failover: {message}\n" }
}

// The lines of a run that tell of targets, without their times.
fn target_lines(arguments: Str) -> List<Text> {
  output = run_command("{calm} {arguments}").stdout
  output.lines().filter_map(line => {
    text = try line.cut_text("  ").1
    if text.ends_with(" °C") and not text.contains("[") or text.ends_with("missed") {
      Text(text)
    } else {
      none
    }
  })
}

// ---- Options

test "each option reaches the run" with scenarios {
  options = "--seed 9 --duration 3m --loss 10 --repeat 20 --delay 30 --max-delay 4s --every 7s"

  // The last instant is part of the run.
  given = Scheduled { at: 3m, action: :fault(:crash(:witness)) }
  plan = Plan {
    seed: 9,
    duration: 3m,
    conditions: Conditions { loss: 10, repeat: 20, delay: 30, max_delay: 4s },
    schedule: [given] + actions.chaos(9, 3m),
  }

  detail = Detail { reading_interval: 7s, shows_messages: true, shows_targets: false }
  var timeline = ""
  _ = simulation.run(plan, (now, event) => {
    timeline.add(report.timeline(now, event, detail, starting_target))
  })

  expect timeline.contains("0:03:00.000  !! crash witness\n")
  with_tool(() => {
    output = run_command("{options} --messages --chaos '3m crash witness'").stdout
    expect output.starts_with("{timeline}\nFaults:")
  })
}

test "--chaos adds faults, which the seed repeats" with scenarios {
  with_tool(() => {
    outcome = run_command("--chaos --seed 7")
    expect outcome.exit_code == 0 and outcome.stdout.contains("!! crash")
    expect run_command("--chaos --seed 7") == outcome
    expect run_command("--chaos --seed 8") != outcome
  })
}

test "--messages shows each message that arrives" with scenarios {
  with_tool(() => {
    output = run_command("{calm} --messages --duration 2s").stdout
    for line in [
      "primary > witness: request for epoch 1",
      "witness > primary: vote for epoch 1",
      "primary > standby: heartbeat, epoch 1 beat 1",
      "primary > witness: renewal, epoch 1 beat 1",
      "primary > lower-valve: order to shut, epoch 1 beat 1",
      "lower-valve > primary: receipt, last obeyed epoch 1 beat 1",
    ] {
      expect output.count(line) == 1
    }
  })
}

test "--messages shows targets, but only in a run that's given one" with scenarios {
  options = "{calm} --messages --duration 10s '3s crash primary'"
  with_tool(() => {
    expect not run_command(options).stdout.contains("target")
    output = run_command("{options} '1s target 12.5'").stdout
    for line in [
      "witness > primary: vote for epoch 1, target 18.0 °C",
      "primary > witness: renewal, epoch 1 beat 1, target 12.5 °C",
      "witness > primary: confirmation of target 12.5 °C",
      "primary > witness: renewal, epoch 1 beat 2",
      "witness > standby: vote for epoch 2, target 12.5 °C",
    ] {
      expect output.count("{line}\n") == 1
    }
  })
}

// ---- Exit codes and errors

test "a run in which the beer overheats exits with 1" with scenarios {
  with_tool(() => {
    outcome = run_command("--loss 100")
    expect outcome.exit_code == 1 and outcome.stdout.ends_with("°C, OVERHEATED\n")
    expect outcome.stdout.contains("at most 600.0 s with no order obeyed")
  })
}

test "a wrong command line exits with 2, and says why" with scenarios {
  with_tool(() => {
    expect run_command("'1m crash x'") == usage_error(
      "'1m crash x': x isn't one of primary, standby, witness, upper-valve, lower-valve"
    )
    expect run_command("'11m crash witness'")
      == usage_error("'11m crash witness': the run ends before then, so give a longer --duration")
    expect run_command("--duration 3m '181s crash primary'")
      == usage_error("'181s crash primary': the run ends before then, so give a longer --duration")
    expect run_command("--loss 101") == usage_error("--loss: must be from 0 to 100 (see --help)")
    expect run_command(each("--every 0s", "--every 1.5s"))
      == usage_error("--every: must be 1s or more, in whole seconds (see --help)")
  })
}

test "a wrong target is refused like a bad fault" with scenarios {
  reason = "a target must be a number from 10 to 21, in digits with at most one decimal"
  with_tool(() => {
    for line in ["'1m target 21.1'", "'1m target 12.25'"] {
      expect run_command(line) == usage_error("{line}: {reason}")
    }

    expect run_command("'11m target 12'")
      == usage_error("'11m target 12': the run ends before then, so give a longer --duration")
    expect run_command("--help").stdout.contains("'1m target 12.5'")
  })
}

test "only a controller can be replaced, and --help says how" with scenarios {
  reason = "only a controller can be replaced, since the others have no spares"
  with_tool(() => {
    for line in ["'1m replace witness'", "'1m replace lower-valve'"] {
      expect run_command(line) == usage_error("{line}: {reason}")
    }

    late = "'11m replace primary'"
    expect run_command(late)
      == usage_error("{late}: the run ends before then, so give a longer --duration")
    expect run_command("--help").stdout.contains("'3m replace primary'")
  })
}

// ---- The gap

test "a gap that's still open counts up to the run's last instant" with scenarios {
  with_tool(() => {
    expect run_command("--loss 100 --duration 10.9s").stdout
      .contains("at most 10.9 s with no order")
  })
}

test "a gap is rounded up, since the report says that it's at most that long" with scenarios {
  with_tool(() => {
    output = run_command("--loss 100 --duration 10.04s '10.04s crash witness'").stdout
    expect output.contains("at most 10.1 s with no order")
  })
}

// ---- Targets

test "a later target is newer, even with the same time or value, or the starting one's"
    with scenarios {
  with_tool(() => {
    expect target_lines("'2m target 18' '1m target 12' '1m target 18' '3m crash primary'") == [
      "!! target 12.0 °C",
      "!! target 18.0 °C",
      "-- witness records target 18.0 °C",
      "-- primary steers to 18.0 °C",
      "!! target 18.0 °C",
      "-- witness records target 18.0 °C",
      "-- primary steers to 18.0 °C",
      "-- standby steers to 18.0 °C",
    ]
  })
}

test "a target is missed if both controllers are down as its turn comes" with scenarios {
  crashes = "'1m crash primary' '1m crash standby'"
  with_tool(() => {
    expect target_lines("{crashes} '1m target 12' '1m restart standby'")
      == ["!! target 12.0 °C", "-- target 12.0 °C is missed"]
    expect target_lines("{crashes} '1m restart standby' '1m target 12'")
      == ["!! target 12.0 °C", "-- witness records target 12.0 °C", "-- standby steers to 12.0 °C"]
  })
}

test "a target at the run's last instant is unmet, and has no wait" with scenarios {
  with_tool(() => {
    output = run_command("'10m target 12'").stdout
    expect output.contains("1 given, 0 took effect, 0 overtaken, 1 unmet, longest wait 0.0 s\n")
    expect output.count(", target 18.0 °C\n") == 21 and output.contains("Faults:    0\n")
  })
}

test "the totals only speak of targets and straying in a run that's given a target" with scenarios {
  options = "--loss 100 --duration 1h"
  with_tool(() => {
    plain = run_command(options).stdout
    targeted = run_command("{options} '1h target 12'").stdout
    for label in ["Targets:", "Astray:"] {
      expect targeted.contains(label) and not plain.contains(label)
    }
  })
}
