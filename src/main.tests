// These tests run the real main on a simulated machine.
import server/scenarios { CommandResult, run_command }

const calm = "--loss 0 --repeat 0 --delay 0"

fn with_tool(scene: fn()) { scenarios.run(main, autostart: false, scene) }

fn usage_error(message: Str) -> CommandResult {
  CommandResult { exit_code: 2, stderr: "failover: {message}\n" }
}

test "a failover is reported in full" with scenarios {
  expected = """
    0:00:00.000  18.00 °C [####................] 0 open, nobody in command
    0:00:00.027  -- witness grants epoch 1 to primary
    0:00:00.035  -- primary takes command in epoch 1
    0:00:30.000  18.29 °C [#####...............] 2 open, primary in command
    0:01:00.000  !! isolate primary
    0:01:00.000  17.74 °C [###.................] 0 open, primary in command
    0:01:05.044  -- witness grants epoch 2 to standby
    0:01:05.076  -- standby takes command in epoch 2
    0:01:30.000  18.07 °C [####................] 0 open, both claim command
    0:02:00.000  !! mend primary upper-valve
    0:02:00.000  18.07 °C [####................] 2 open, both claim command
    0:02:00.025  -- upper-valve refuses primary's order from epoch 1
    0:02:00.068  -- primary hears of epoch 2 and steps down
    0:02:01.351  -- upper-valve refuses primary's order from epoch 1
    0:02:30.000  17.81 °C [###.................] 0 open, standby in command
    0:03:00.000  18.14 °C [#####...............] 0 open, standby in command

    Faults:    2
    Messages:  1,231 sent, 361 lost, 49 delayed, 56 repeated
    Epochs:    2 granted
    Orders:    316 obeyed, 26 late or repeated, 2 refused for an old epoch
    Gap:       at most 7.1 s with no order obeyed
    Beer:      17.64 to 18.32 °C, never overheated

    """
  with_tool(() => {
    expect run_command("--duration 3m '1m isolate primary' '2m mend primary upper-valve'")
      == CommandResult { stdout: expected }
  })
}

test "--messages shows each message that arrives" with scenarios {
  with_tool(() => {
    output = run_command("--messages --duration 2s --loss 0 --delay 0 --repeat 0").stdout
    for line in [
      "primary > witness: request for epoch 1",
      "witness > primary: vote for epoch 1",
      "primary > standby: heartbeat, epoch 1 beat 1",
      "primary > witness: renewal, epoch 1 beat 1",
      "primary > lower-valve: order to shut, epoch 1 beat 1",
      "lower-valve > primary: receipt, last obeyed epoch 1 beat 1",
    ] {
      expect output.count(line) == 1
    }
  })
}

test "--chaos adds faults, which the seed repeats" with scenarios {
  with_tool(() => {
    outcome = run_command("--chaos --seed 7")
    expect outcome.exit_code == 0 and outcome.stdout.contains("!! crash")
    expect run_command("--chaos --seed 7") == outcome
    expect run_command("--chaos --seed 8") != outcome
  })
}

test "each option reaches the run" with scenarios {
  options = "--seed 9 --duration 3m --loss 10 --repeat 20 --delay 30 --max-delay 4s --every 7s"

  // The last instant is part of the run.
  given = Scheduled { at: 3m, action: :fault(:crash(:witness)) }
  plan = Plan {
    seed: 9,
    duration: 3m,
    conditions: Conditions { loss: 10, repeat: 20, delay: 30, max_delay: 4s },
    faults: [given] + faults.chaos(9, 3m),
  }

  var timeline = ""
  _ = simulation.run(plan, (now, event) => {
    timeline.add(report.timeline(now, event, Detail { reading_interval: 7s, shows_messages: true }))
  })

  expect timeline.contains("0:03:00.000  !! crash witness\n")
  with_tool(() => {
    output = run_command("{options} --messages --chaos '3m crash witness'").stdout
    expect output.starts_with("{timeline}\nFaults:")
  })
}

test "a run in which the beer overheats exits with 1" with scenarios {
  with_tool(() => {
    outcome = run_command("--loss 100")
    expect outcome.exit_code == 1 and outcome.stdout.ends_with("°C, OVERHEATED\n")
    expect outcome.stdout.contains("at most 600.0 s with no order obeyed")
  })
}

test "a gap that's still open counts up to the run's last instant" with scenarios {
  with_tool(() => {
    expect run_command("--loss 100 --duration 10.9s").stdout
      .contains("at most 10.9 s with no order")
  })
}

test "a gap is rounded up, since the report says that it's at most that long" with scenarios {
  with_tool(() => {
    output = run_command("--loss 100 --duration 10.04s '10.04s crash witness'").stdout
    expect output.contains("at most 10.1 s with no order")
  })
}

test "a wrong command line exits with 2, and says why" with scenarios {
  with_tool(() => {
    expect run_command("'1m crash x'") == usage_error(
      "'1m crash x': x isn't one of primary, standby, witness, upper-valve, lower-valve"
    )
    expect run_command("'11m crash witness'")
      == usage_error("'11m crash witness': the run ends before then, so give a longer --duration")
    expect run_command("--loss 101") == usage_error("--loss: must be from 0 to 100 (see --help)")
    expect run_command(each("--every 0s", "--every 1.5s"))
      == usage_error("--every: must be 1s or more, in whole seconds (see --help)")
  })
}

test "a wrong target is refused like a bad fault" with scenarios {
  reason = "a target must be a number from 10 to 21, in digits with at most one decimal"
  with_tool(() => {
    for line in ["'1m target 21.1'", "'1m target 12.25'"] {
      expect run_command(line) == usage_error("{line}: {reason}")
    }

    expect run_command("'11m target 12'")
      == usage_error("'11m target 12': the run ends before then, so give a longer --duration")
    expect run_command("--help").stdout.contains("'1m target 12.5'")
  })
}

test "only a controller can be replaced, and --help says how" with scenarios {
  reason = "only a controller can be replaced, since the others have no spares"
  with_tool(() => {
    for line in ["'1m replace witness'", "'1m replace lower-valve'"] {
      expect run_command(line) == usage_error("{line}: {reason}")
    }

    late = "'11m replace primary'"
    expect run_command(late)
      == usage_error("{late}: the run ends before then, so give a longer --duration")
    expect run_command("--help").stdout.contains("'3m replace primary'")
  })
}

// The lines of a run that tell of targets, without their times.
fn target_lines(arguments: Str) -> List<Text> {
  output = run_command("{calm} {arguments}").stdout
  output.lines().filter_map(line => {
    text = try line.cut_text("  ").1
    if text.ends_with(" °C") and not text.contains("[") or text.ends_with("missed") {
      Text(text)
    } else {
      none
    }
  })
}

test "a later target is newer, even with the same time or value, or the starting one's"
    with scenarios {
  with_tool(() => {
    expect target_lines("'2m target 18' '1m target 12' '1m target 18' '3m crash primary'") == [
      "!! target 12.0 °C",
      "!! target 18.0 °C",
      "-- witness records target 18.0 °C",
      "-- primary steers to 18.0 °C",
      "!! target 18.0 °C",
      "-- witness records target 18.0 °C",
      "-- primary steers to 18.0 °C",
      "-- standby steers to 18.0 °C",
    ]
  })
}

test "a target is missed if both controllers are down as its turn comes" with scenarios {
  crashes = "'1m crash primary' '1m crash standby'"
  with_tool(() => {
    expect target_lines("{crashes} '1m target 12' '1m restart standby'")
      == ["!! target 12.0 °C", "-- target 12.0 °C is missed"]
    expect target_lines("{crashes} '1m restart standby' '1m target 12'")
      == ["!! target 12.0 °C", "-- witness records target 12.0 °C", "-- standby steers to 12.0 °C"]
  })
}

test "--messages shows targets, but only in a run that's given one" with scenarios {
  options = "--messages --duration 10s --loss 0 --delay 0 --repeat 0 '3s crash primary'"
  with_tool(() => {
    expect not run_command(options).stdout.contains("target")
    output = run_command("{options} '1s target 12.5'").stdout
    for line in [
      "witness > primary: vote for epoch 1, target 18.0 °C",
      "primary > witness: renewal, epoch 1 beat 1, target 12.5 °C",
      "witness > primary: confirmation of target 12.5 °C",
      "primary > witness: renewal, epoch 1 beat 2",
      "witness > standby: vote for epoch 2, target 12.5 °C",
    ] {
      expect output.count("{line}\n") == 1
    }
  })
}

test "a target at the run's last instant is unmet, and has no wait" with scenarios {
  with_tool(() => {
    output = run_command("'10m target 12'").stdout
    expect output.contains("1 given, 0 took effect, 0 overtaken, 1 unmet, longest wait 0.0 s\n")
    expect output.count(", target 18.0 °C\n") == 21 and output.contains("Faults:    0\n")
  })
}

test "a new target is recorded, steered to and reached" with scenarios {
  arguments = "{calm} --duration 15m --every 3m '1m target 12.5'"
  expected = """
    0:00:00.000  18.00 °C [################....] 0 open, nobody in command, target 18.0 °C
    0:00:00.027  -- witness grants epoch 1 to primary
    0:00:00.035  -- primary takes command in epoch 1
    0:01:00.000  !! target 12.5 °C
    0:01:00.048  -- witness records target 12.5 °C
    0:01:00.067  -- primary steers to 12.5 °C
    0:03:00.000  14.95 °C [#############.......] 2 open, primary in command, target 12.5 °C
    0:06:00.000  12.18 °C [##########..........] 0 open, primary in command, target 12.5 °C
    0:09:00.000  12.37 °C [##########..........] 2 open, primary in command, target 12.5 °C
    0:12:00.000  12.53 °C [###########.........] 2 open, primary in command, target 12.5 °C
    0:15:00.000  12.73 °C [###########.........] 2 open, primary in command, target 12.5 °C

    Faults:    0
    Messages:  5,401 sent, 0 lost, 0 delayed, 0 repeated
    Epochs:    1 granted
    Orders:    1,798 obeyed, 0 late or repeated, 0 refused for an old epoch
    Gap:       at most 1.1 s with no order obeyed
    Targets:   1 given, 1 took effect, 0 overtaken, 0 unmet, longest wait 0.1 s
    Beer:      12.18 to 18.32 °C, never overheated

    """
  with_tool(() => {
    expect run_command(arguments) == CommandResult { stdout: expected }
  })
}

test "a failover keeps a target that the standby missed" with scenarios {
  arguments = "{calm} --duration 8m --every 2m '1m target 16' '2m crash standby' "
    + "'3m target 14' '4m restart standby' '5m crash primary'"
  expected = """
    0:00:00.000  18.00 °C [################....] 0 open, nobody in command, target 18.0 °C
    0:00:00.027  -- witness grants epoch 1 to primary
    0:00:00.035  -- primary takes command in epoch 1
    0:01:00.000  !! target 16.0 °C
    0:01:00.048  -- witness records target 16.0 °C
    0:01:00.067  -- primary steers to 16.0 °C
    0:02:00.000  !! crash standby
    0:02:00.000  16.25 °C [##############......] 2 open, primary in command, target 16.0 °C
    0:03:00.000  !! target 14.0 °C
    0:03:00.001  -- witness records target 14.0 °C
    0:03:00.014  -- primary steers to 14.0 °C
    0:04:00.000  !! restart standby
    0:04:00.000  14.85 °C [#############.......] 2 open, primary in command, target 14.0 °C
    0:05:00.000  !! crash primary
    0:05:05.031  -- witness grants epoch 2 to standby
    0:05:05.054  -- standby takes command in epoch 2
    0:05:05.054  -- standby steers to 14.0 °C
    0:06:00.000  14.26 °C [############........] 2 open, standby in command, target 14.0 °C
    0:08:00.000  13.72 °C [############........] 2 open, standby in command, target 14.0 °C

    Faults:    3
    Messages:  2,848 sent, 0 lost, 0 delayed, 0 repeated
    Epochs:    2 granted
    Orders:    946 obeyed, 0 late or repeated, 0 refused for an old epoch
    Gap:       at most 7.0 s with no order obeyed
    Targets:   2 given, 2 took effect, 0 overtaken, 0 unmet, longest wait 0.1 s
    Beer:      13.66 to 18.32 °C, never overheated

    """
  with_tool(() => {
    expect run_command(arguments) == CommandResult { stdout: expected }
  })
}

test "targets wait for the witness, and the newer overtakes the older" with scenarios {
  arguments = "{calm} --duration 5m --every 1m '1m crash witness' '90s target 20' "
    + "'2m target 15.5' '3m restart witness'"
  expected = """
    0:00:00.000  18.00 °C [################....] 0 open, nobody in command, target 18.0 °C
    0:00:00.027  -- witness grants epoch 1 to primary
    0:00:00.035  -- primary takes command in epoch 1
    0:01:00.000  !! crash witness
    0:01:00.000  17.74 °C [################....] 0 open, primary in command, target 18.0 °C
    0:01:30.000  !! target 20.0 °C
    0:02:00.000  !! target 15.5 °C
    0:02:00.000  18.07 °C [################....] 2 open, primary in command, target 18.0 °C
    0:03:00.000  !! restart witness
    0:03:00.000  18.14 °C [################....] 0 open, primary in command, target 18.0 °C
    0:03:00.049  -- witness records target 15.5 °C
    0:03:00.069  -- primary steers to 15.5 °C
    0:04:00.000  16.59 °C [###############.....] 2 open, primary in command, target 15.5 °C
    0:05:00.000  15.23 °C [#############.......] 2 open, primary in command, target 15.5 °C

    Faults:    2
    Messages:  1,801 sent, 0 lost, 0 delayed, 0 repeated
    Epochs:    1 granted
    Orders:    598 obeyed, 0 late or repeated, 0 refused for an old epoch
    Gap:       at most 1.1 s with no order obeyed
    Targets:   2 given, 1 took effect, 1 overtaken, 0 unmet, longest wait 60.1 s
    Beer:      15.23 to 18.32 °C, never overheated

    """
  with_tool(() => {
    expect run_command(arguments) == CommandResult { stdout: expected }
  })
}

test "a replaced commander's target doesn't count" with scenarios {
  arguments = "{calm} --duration 4m --every 1m '30s target 17' '1m isolate primary' "
    + "'2m target 20' '3m rejoin primary'"
  expected = """
    0:00:00.000  18.00 °C [################....] 0 open, nobody in command, target 18.0 °C
    0:00:00.027  -- witness grants epoch 1 to primary
    0:00:00.035  -- primary takes command in epoch 1
    0:00:30.000  !! target 17.0 °C
    0:00:30.017  -- witness records target 17.0 °C
    0:00:30.027  -- primary steers to 17.0 °C
    0:01:00.000  !! isolate primary
    0:01:00.000  17.43 °C [###############.....] 2 open, primary in command, target 17.0 °C
    0:01:05.030  -- witness grants epoch 2 to standby
    0:01:05.033  -- standby takes command in epoch 2
    0:01:05.033  -- standby steers to 17.0 °C
    0:02:00.000  !! target 20.0 °C
    0:02:00.000  16.91 °C [###############.....] 0 open, both claim command, target 17.0 °C
    0:02:00.020  -- witness records target 20.0 °C
    0:02:00.050  -- standby steers to 20.0 °C
    0:03:00.000  !! rejoin primary
    0:03:00.000  17.60 °C [################....] 0 open, both claim command, target 20.0 °C
    0:03:00.008  -- primary hears of epoch 2 and steps down
    0:03:00.017  -- lower-valve refuses primary's order from epoch 1
    0:03:00.018  -- upper-valve refuses primary's order from epoch 1
    0:04:00.000  18.26 °C [################....] 0 open, standby in command, target 20.0 °C

    Faults:    2
    Messages:  1,662 sent, 364 lost, 0 delayed, 0 repeated
    Epochs:    2 granted
    Orders:    466 obeyed, 0 late or repeated, 2 refused for an old epoch
    Gap:       at most 7.0 s with no order obeyed
    Targets:   2 given, 2 took effect, 0 overtaken, 0 unmet, longest wait 0.1 s
    Beer:      16.67 to 18.32 °C, never overheated

    """
  with_tool(() => {
    expect run_command(arguments) == CommandResult { stdout: expected }
  })
}

test "a saved target outlives a crash, and a missed one is unmet" with scenarios {
  arguments = "{calm} --duration 3m --every 1m '1m target 19' '1m crash primary' "
    + "'1m crash standby' '70s target 15' '80s restart primary'"
  expected = """
    0:00:00.000  18.00 °C [################....] 0 open, nobody in command, target 18.0 °C
    0:00:00.027  -- witness grants epoch 1 to primary
    0:00:00.035  -- primary takes command in epoch 1
    0:01:00.000  !! target 19.0 °C
    0:01:00.000  !! crash primary
    0:01:00.000  !! crash standby
    0:01:00.000  17.74 °C [################....] 0 open, nobody in command, target 18.0 °C
    0:01:10.000  !! target 15.0 °C
    0:01:10.000  -- target 15.0 °C is missed
    0:01:20.000  !! restart primary
    0:01:25.007  -- witness grants epoch 2 to primary
    0:01:25.042  -- primary takes command in epoch 2
    0:01:26.003  -- witness records target 19.0 °C
    0:01:26.022  -- primary steers to 19.0 °C
    0:02:00.000  18.40 °C [################....] 0 open, primary in command, target 19.0 °C
    0:03:00.000  19.04 °C [#################...] 0 open, primary in command, target 19.0 °C

    Faults:    3
    Messages:  927 sent, 0 lost, 0 delayed, 0 repeated
    Epochs:    2 granted
    Orders:    306 obeyed, 0 late or repeated, 0 refused for an old epoch
    Gap:       at most 27.1 s with no order obeyed
    Targets:   2 given, 1 took effect, 0 overtaken, 1 unmet, longest wait 26.1 s
    Beer:      17.65 to 19.04 °C, never overheated

    """
  with_tool(() => {
    expect run_command(arguments) == CommandResult { stdout: expected }
  })
}

test "the coldest and warmest targets are held on the usual network" with scenarios {
  arguments = "--duration 50m --every 10m '30m target 21' '0s target 10' "
    + "'35m restart witness' '40m crash primary'"
  expected = """
    0:00:00.000  !! target 10.0 °C
    0:00:00.000  18.00 °C [################....] 0 open, nobody in command, target 18.0 °C
    0:00:00.027  -- witness grants epoch 1 to primary
    0:00:00.035  -- primary takes command in epoch 1
    0:00:01.031  -- witness records target 10.0 °C
    0:00:01.032  -- primary steers to 10.0 °C
    0:10:00.000  9.95 °C [########............] 2 open, primary in command, target 10.0 °C
    0:20:00.000  10.22 °C [########............] 0 open, primary in command, target 10.0 °C
    0:30:00.000  !! target 21.0 °C
    0:30:00.000  9.87 °C [########............] 2 open, primary in command, target 10.0 °C
    0:30:00.005  -- witness records target 21.0 °C
    0:30:00.017  -- primary steers to 21.0 °C
    0:35:00.000  !! restart witness
    0:40:00.000  !! crash primary
    0:40:00.000  17.66 °C [################....] 0 open, nobody in command, target 21.0 °C
    0:40:05.008  -- witness grants epoch 2 to standby
    0:40:05.046  -- standby takes command in epoch 2
    0:40:05.046  -- standby steers to 21.0 °C
    0:50:00.000  21.06 °C [###################.] 0 open, standby in command, target 21.0 °C

    Faults:    2
    Messages:  17,954 sent, 890 lost, 924 delayed, 857 repeated
    Epochs:    2 granted
    Orders:    5,446 obeyed, 525 late or repeated, 0 refused for an old epoch
    Gap:       at most 7.1 s with no order obeyed
    Targets:   2 given, 2 took effect, 0 overtaken, 0 unmet, longest wait 1.1 s
    Beer:      9.69 to 21.32 °C, never overheated

    """
  with_tool(() => {
    expect run_command(arguments) == CommandResult { stdout: expected }
  })
}

test "a spare for a dead primary listens, and takes over in its turn" with scenarios {
  arguments = "{calm} --duration 5m --every 1m '1m crash primary' '2m replace primary' "
    + "'4m crash standby'"
  expected = """
    0:00:00.000  18.00 °C [####................] 0 open, nobody in command
    0:00:00.027  -- witness grants epoch 1 to primary
    0:00:00.035  -- primary takes command in epoch 1
    0:01:00.000  !! crash primary
    0:01:00.000  17.74 °C [###.................] 0 open, nobody in command
    0:01:05.007  -- witness grants epoch 2 to standby
    0:01:05.042  -- standby takes command in epoch 2
    0:02:00.000  !! replace primary
    0:02:00.000  18.07 °C [####................] 2 open, standby in command
    0:03:00.000  18.14 °C [#####...............] 0 open, standby in command
    0:04:00.000  !! crash standby
    0:04:00.000  17.88 °C [####................] 0 open, nobody in command
    0:04:05.015  -- witness grants epoch 3 to primary
    0:04:05.018  -- primary takes command in epoch 3
    0:05:00.000  17.74 °C [###.................] 2 open, primary in command

    Faults:    3
    Messages:  1,732 sent, 0 lost, 0 delayed, 0 repeated
    Epochs:    3 granted
    Orders:    574 obeyed, 0 late or repeated, 0 refused for an old epoch
    Gap:       at most 7.1 s with no order obeyed
    Beer:      17.64 to 18.32 °C, never overheated

    """
  with_tool(() => {
    expect run_command(arguments) == CommandResult { stdout: expected }
  })
}

test "the second spare steers to the target that the witness recorded" with scenarios {
  arguments = "{calm} --duration 6m --every 2m '1m target 16' '2m replace standby' "
    + "'3m replace standby' '4m crash primary'"
  expected = """
    0:00:00.000  18.00 °C [################....] 0 open, nobody in command, target 18.0 °C
    0:00:00.027  -- witness grants epoch 1 to primary
    0:00:00.035  -- primary takes command in epoch 1
    0:01:00.000  !! target 16.0 °C
    0:01:00.048  -- witness records target 16.0 °C
    0:01:00.067  -- primary steers to 16.0 °C
    0:02:00.000  !! replace standby
    0:02:00.000  16.25 °C [##############......] 2 open, primary in command, target 16.0 °C
    0:03:00.000  !! replace standby
    0:04:00.000  !! crash primary
    0:04:00.000  15.81 °C [##############......] 0 open, nobody in command, target 16.0 °C
    0:04:05.016  -- witness grants epoch 2 to standby
    0:04:05.042  -- standby takes command in epoch 2
    0:04:05.042  -- standby steers to 16.0 °C
    0:06:00.000  16.23 °C [##############......] 0 open, standby in command, target 16.0 °C

    Faults:    3
    Messages:  2,127 sent, 0 lost, 0 delayed, 0 repeated
    Epochs:    2 granted
    Orders:    706 obeyed, 0 late or repeated, 0 refused for an old epoch
    Gap:       at most 7.0 s with no order obeyed
    Targets:   1 given, 1 took effect, 0 overtaken, 0 unmet, longest wait 0.1 s
    Beer:      15.66 to 18.32 °C, never overheated

    """
  with_tool(() => {
    expect run_command(arguments) == CommandResult { stdout: expected }
  })
}

test "a target that only the old unit had saved goes with it" with scenarios {
  arguments =
    "{calm} --duration 3m --every 1m '1m crash primary' '61s target 12' " + "'62s replace standby'"
  expected = """
    0:00:00.000  18.00 °C [################....] 0 open, nobody in command, target 18.0 °C
    0:00:00.027  -- witness grants epoch 1 to primary
    0:00:00.035  -- primary takes command in epoch 1
    0:01:00.000  !! crash primary
    0:01:00.000  17.74 °C [################....] 0 open, nobody in command, target 18.0 °C
    0:01:01.000  !! target 12.0 °C
    0:01:02.000  !! replace standby
    0:01:08.037  -- witness grants epoch 2 to standby
    0:01:08.085  -- standby takes command in epoch 2
    0:02:00.000  18.07 °C [################....] 2 open, standby in command, target 18.0 °C
    0:03:00.000  18.14 °C [################....] 0 open, standby in command, target 18.0 °C

    Faults:    2
    Messages:  1,030 sent, 0 lost, 0 delayed, 0 repeated
    Epochs:    2 granted
    Orders:    340 obeyed, 0 late or repeated, 0 refused for an old epoch
    Gap:       at most 10.0 s with no order obeyed
    Targets:   1 given, 0 took effect, 0 overtaken, 1 unmet, longest wait 0.0 s
    Beer:      17.64 to 18.32 °C, never overheated

    """
  with_tool(() => {
    expect run_command(arguments) == CommandResult { stdout: expected }
  })
}

test "a link that was cut stays cut for a spare, which saves a later target" with scenarios {
  arguments = "{calm} --duration 4m --every 1m '30s cut standby witness' '1m replace standby' "
    + "'90s crash primary' '100s target 17' '2m mend standby witness'"
  expected = """
    0:00:00.000  18.00 °C [################....] 0 open, nobody in command, target 18.0 °C
    0:00:00.027  -- witness grants epoch 1 to primary
    0:00:00.035  -- primary takes command in epoch 1
    0:00:30.000  !! cut standby witness
    0:01:00.000  !! replace standby
    0:01:00.000  17.74 °C [################....] 0 open, primary in command, target 18.0 °C
    0:01:30.000  !! crash primary
    0:01:40.000  !! target 17.0 °C
    0:02:00.000  !! mend standby witness
    0:02:00.000  18.40 °C [################....] 0 open, nobody in command, target 18.0 °C
    0:02:00.001  -- witness grants epoch 2 to standby
    0:02:00.031  -- standby takes command in epoch 2
    0:02:01.041  -- witness records target 17.0 °C
    0:02:01.063  -- standby steers to 17.0 °C
    0:03:00.000  16.81 °C [###############.....] 2 open, standby in command, target 17.0 °C
    0:04:00.000  17.28 °C [###############.....] 0 open, standby in command, target 17.0 °C

    Faults:    4
    Messages:  1,282 sent, 25 lost, 0 delayed, 0 repeated
    Epochs:    2 granted
    Orders:    416 obeyed, 0 late or repeated, 0 refused for an old epoch
    Gap:       at most 32.0 s with no order obeyed
    Targets:   1 given, 1 took effect, 0 overtaken, 0 unmet, longest wait 21.1 s
    Beer:      16.65 to 18.42 °C, never overheated

    """
  with_tool(() => {
    expect run_command(arguments) == CommandResult { stdout: expected }
  })
}

test "a spare listens for 5 seconds, and learns the newest epoch from a denial" with scenarios {
  arguments = "{calm} --duration 9s --messages '2s crash primary' '2s replace standby'"
  expected = """
    0:00:00.000  18.00 °C [####................] 0 open, nobody in command
    0:00:00.027     primary > witness: request for epoch 1
    0:00:00.027  -- witness grants epoch 1 to primary
    0:00:00.035     witness > primary: vote for epoch 1
    0:00:00.035  -- primary takes command in epoch 1
    0:00:01.025     primary > standby: heartbeat, epoch 1 beat 1
    0:00:01.025     primary > witness: renewal, epoch 1 beat 1
    0:00:01.028     primary > upper-valve: order to shut, epoch 1 beat 1
    0:00:01.034     primary > lower-valve: order to shut, epoch 1 beat 1
    0:00:01.039     upper-valve > primary: receipt, last obeyed epoch 1 beat 1
    0:00:01.084     lower-valve > primary: receipt, last obeyed epoch 1 beat 1
    0:00:02.000  !! crash primary
    0:00:02.000  !! replace standby
    0:00:07.020     standby > witness: request for epoch 1
    0:00:07.062     witness > standby: denial, the newest epoch is 1
    0:00:08.001     standby > witness: request for epoch 2
    0:00:08.001  -- witness grants epoch 2 to standby
    0:00:08.023     witness > standby: vote for epoch 2
    0:00:08.023  -- standby takes command in epoch 2

    Faults:    2
    Messages:  16 sent, 0 lost, 0 delayed, 0 repeated
    Epochs:    2 granted
    Orders:    2 obeyed, 0 late or repeated, 0 refused for an old epoch
    Gap:       at most 8.0 s with no order obeyed
    Beer:      18.00 to 18.10 °C, never overheated

    """
  with_tool(() => {
    expect run_command(arguments) == CommandResult { stdout: expected }
  })
}

test "both controllers are swapped in turn on the usual network" with scenarios {
  arguments = "--seed 3 --duration 20m --every 5m '2m target 14' '5m crash primary' "
    + "'8m replace primary' '12m crash standby' '15m replace standby' '17m target 15.5' "
    + "'18m crash primary'"
  expected = """
    0:00:00.000  18.00 °C [################....] 0 open, nobody in command, target 18.0 °C
    0:00:00.033  -- witness grants epoch 1 to primary
    0:00:00.053  -- primary takes command in epoch 1
    0:02:00.000  !! target 14.0 °C
    0:02:00.007  -- witness records target 14.0 °C
    0:02:00.034  -- primary steers to 14.0 °C
    0:05:00.000  !! crash primary
    0:05:00.000  14.02 °C [############........] 2 open, nobody in command, target 14.0 °C
    0:05:05.031  -- witness grants epoch 2 to standby
    0:05:05.067  -- standby takes command in epoch 2
    0:05:05.067  -- standby steers to 14.0 °C
    0:08:00.000  !! replace primary
    0:10:00.000  14.23 °C [############........] 0 open, standby in command, target 14.0 °C
    0:12:00.000  !! crash standby
    0:12:07.033  -- witness grants epoch 3 to primary
    0:12:08.047  -- primary takes command in epoch 3
    0:12:08.047  -- primary steers to 14.0 °C
    0:15:00.000  !! replace standby
    0:15:00.000  13.68 °C [############........] 2 open, primary in command, target 14.0 °C
    0:17:00.000  !! target 15.5 °C
    0:17:00.007  -- witness records target 15.5 °C
    0:17:00.020  -- primary steers to 15.5 °C
    0:18:00.000  !! crash primary
    0:18:05.018  -- witness grants epoch 4 to standby
    0:18:05.052  -- standby takes command in epoch 4
    0:18:05.052  -- standby steers to 15.5 °C
    0:20:00.000  15.31 °C [#############.......] 0 open, standby in command, target 15.5 °C

    Faults:    5
    Messages:  7,082 sent, 342 lost, 338 delayed, 322 repeated
    Epochs:    4 granted
    Orders:    2,163 obeyed, 183 late or repeated, 0 refused for an old epoch
    Gap:       at most 10.0 s with no order obeyed
    Targets:   2 given, 2 took effect, 0 overtaken, 0 unmet, longest wait 0.1 s
    Beer:      13.67 to 18.32 °C, never overheated

    """
  with_tool(() => {
    expect run_command(arguments) == CommandResult { stdout: expected }
  })
}

test "a replaced commander that rejoins makes way for the newer target" with scenarios {
  arguments = "{calm} --duration 15m --every 5m '1m isolate primary' '1m cut standby upper-valve' "
    + "'1m cut standby lower-valve' '62s target 12' '2m rejoin primary'"
  expected = """
    0:00:00.000  18.00 °C [################....] 0 open, nobody in command, target 18.0 °C
    0:00:00.027  -- witness grants epoch 1 to primary
    0:00:00.035  -- primary takes command in epoch 1
    0:01:00.000  !! isolate primary
    0:01:00.000  !! cut standby upper-valve
    0:01:00.000  !! cut standby lower-valve
    0:01:02.000  !! target 12.0 °C
    0:01:05.012  -- witness grants epoch 2 to standby
    0:01:05.042  -- standby takes command in epoch 2
    0:01:06.043  -- witness records target 12.0 °C
    0:01:06.045  -- standby steers to 12.0 °C
    0:02:00.000  !! rejoin primary
    0:02:01.053  -- primary hears of epoch 2 and steps down
    0:02:07.025  -- witness grants epoch 3 to primary
    0:02:07.075  -- primary takes command in epoch 3
    0:02:07.075  -- primary steers to 12.0 °C
    0:02:08.009  -- standby hears of epoch 3 and steps down
    0:05:00.000  14.22 °C [############........] 2 open, primary in command, target 12.0 °C
    0:10:00.000  11.82 °C [##########..........] 0 open, primary in command, target 12.0 °C
    0:15:00.000  11.70 °C [##########..........] 0 open, primary in command, target 12.0 °C

    Faults:    4
    Messages:  5,274 sent, 261 lost, 0 delayed, 0 repeated
    Epochs:    3 granted
    Orders:    1,666 obeyed, 0 late or repeated, 0 refused for an old epoch
    Gap:       at most 61.1 s with no order obeyed
    Targets:   1 given, 1 took effect, 0 overtaken, 0 unmet, longest wait 4.1 s
    Beer:      11.68 to 18.41 °C, never overheated

    """
  with_tool(() => {
    expect run_command(arguments) == CommandResult { stdout: expected }
  })
}

test "it does so even if its successor is swapped for a spare" with scenarios {
  arguments = "{calm} --duration 15m --every 5m '1m isolate primary' '1m cut standby upper-valve' "
    + "'1m cut standby lower-valve' '62s target 12' '2m rejoin primary' "
    + "'2m rejoin standby' '2m replace standby'"
  expected = """
    0:00:00.000  18.00 °C [################....] 0 open, nobody in command, target 18.0 °C
    0:00:00.027  -- witness grants epoch 1 to primary
    0:00:00.035  -- primary takes command in epoch 1
    0:01:00.000  !! isolate primary
    0:01:00.000  !! cut standby upper-valve
    0:01:00.000  !! cut standby lower-valve
    0:01:02.000  !! target 12.0 °C
    0:01:05.012  -- witness grants epoch 2 to standby
    0:01:05.042  -- standby takes command in epoch 2
    0:01:06.043  -- witness records target 12.0 °C
    0:01:06.045  -- standby steers to 12.0 °C
    0:02:00.000  !! rejoin primary
    0:02:00.000  !! rejoin standby
    0:02:00.000  !! replace standby
    0:02:01.072  -- primary hears of epoch 2 and steps down
    0:02:07.001  -- witness grants epoch 3 to primary
    0:02:07.019  -- primary takes command in epoch 3
    0:02:07.019  -- primary steers to 12.0 °C
    0:05:00.000  14.22 °C [############........] 2 open, primary in command, target 12.0 °C
    0:10:00.000  11.82 °C [##########..........] 0 open, primary in command, target 12.0 °C
    0:15:00.000  11.70 °C [##########..........] 0 open, primary in command, target 12.0 °C

    Faults:    6
    Messages:  5,260 sent, 243 lost, 0 delayed, 0 repeated
    Epochs:    3 granted
    Orders:    1,666 obeyed, 0 late or repeated, 0 refused for an old epoch
    Gap:       at most 61.1 s with no order obeyed
    Targets:   1 given, 1 took effect, 0 overtaken, 0 unmet, longest wait 4.1 s
    Beer:      11.68 to 18.41 °C, never overheated

    """
  with_tool(() => {
    expect run_command(arguments) == CommandResult { stdout: expected }
  })
}

test "a target takes effect though the newest epoch's holder died unheard" with scenarios {
  arguments = "{calm} --duration 10m --every 5m '1m isolate primary' '65.5s crash standby' "
    + "'65.5s rejoin primary' '2m target 12'"
  expected = """
    0:00:00.000  18.00 °C [################....] 0 open, nobody in command, target 18.0 °C
    0:00:00.027  -- witness grants epoch 1 to primary
    0:00:00.035  -- primary takes command in epoch 1
    0:01:00.000  !! isolate primary
    0:01:05.012  -- witness grants epoch 2 to standby
    0:01:05.042  -- standby takes command in epoch 2
    0:01:05.500  !! crash standby
    0:01:05.500  !! rejoin primary
    0:01:07.075  -- primary hears of epoch 2 and steps down
    0:01:13.030  -- witness grants epoch 3 to primary
    0:01:13.045  -- primary takes command in epoch 3
    0:02:00.000  !! target 12.0 °C
    0:02:00.043  -- witness records target 12.0 °C
    0:02:00.076  -- primary steers to 12.0 °C
    0:05:00.000  14.01 °C [############........] 2 open, primary in command, target 12.0 °C
    0:10:00.000  12.01 °C [##########..........] 0 open, primary in command, target 12.0 °C

    Faults:    3
    Messages:  3,554 sent, 22 lost, 0 delayed, 0 repeated
    Epochs:    3 granted
    Orders:    1,174 obeyed, 0 late or repeated, 0 refused for an old epoch
    Gap:       at most 7.0 s with no order obeyed
    Targets:   1 given, 1 took effect, 0 overtaken, 0 unmet, longest wait 0.1 s
    Beer:      11.69 to 18.32 °C, never overheated

    """
  with_tool(() => {
    expect run_command(arguments) == CommandResult { stdout: expected }
  })
}

test "a renewal from an older epoch gets a denial" with scenarios {
  arguments = "{calm} --duration 15s --messages '1.5s isolate primary' '7.5s crash standby' "
    + "'7.5s mend primary witness' '7.5s mend primary upper-valve'"
  expected = """
    0:00:00.000  18.00 °C [####................] 0 open, nobody in command
    0:00:00.027     primary > witness: request for epoch 1
    0:00:00.027  -- witness grants epoch 1 to primary
    0:00:00.035     witness > primary: vote for epoch 1
    0:00:00.035  -- primary takes command in epoch 1
    0:00:01.025     primary > standby: heartbeat, epoch 1 beat 1
    0:00:01.025     primary > witness: renewal, epoch 1 beat 1
    0:00:01.028     primary > upper-valve: order to shut, epoch 1 beat 1
    0:00:01.034     primary > lower-valve: order to shut, epoch 1 beat 1
    0:00:01.039     upper-valve > primary: receipt, last obeyed epoch 1 beat 1
    0:00:01.084     lower-valve > primary: receipt, last obeyed epoch 1 beat 1
    0:00:01.500  !! isolate primary
    0:00:07.003     standby > witness: request for epoch 2
    0:00:07.003  -- witness grants epoch 2 to standby
    0:00:07.011     witness > standby: vote for epoch 2
    0:00:07.011  -- standby takes command in epoch 2
    0:00:07.500  !! crash standby
    0:00:07.500  !! mend primary witness
    0:00:07.500  !! mend primary upper-valve
    0:00:08.005     primary > upper-valve: order to shut, epoch 1 beat 8
    0:00:08.010     upper-valve > primary: receipt, last obeyed epoch 1 beat 8
    0:00:09.002     primary > upper-valve: order to shut, epoch 1 beat 9
    0:00:09.032     primary > witness: renewal, epoch 1 beat 9
    0:00:09.037     witness > primary: denial, the newest epoch is 2
    0:00:09.037  -- primary hears of epoch 2 and steps down
    0:00:09.041     upper-valve > primary: receipt, last obeyed epoch 1 beat 9

    Faults:    4
    Messages:  42 sent, 25 lost, 0 delayed, 0 repeated
    Epochs:    2 granted
    Orders:    4 obeyed, 0 late or repeated, 0 refused for an old epoch
    Gap:       at most 7.0 s with no order obeyed
    Beer:      18.00 to 18.16 °C, never overheated

    """
  with_tool(() => {
    expect run_command(arguments) == CommandResult { stdout: expected }
  })
}

test "late renewals get no reply if their sender's name has the newest epoch" with scenarios {
  arguments = "--seed 2 --delay 30 --max-delay 30s --duration 4m --every 2m '30s crash standby' "
    + "'1m restart primary' '90s restart standby' '2m crash primary'"
  expected = """
    0:00:00.000  18.00 °C [####................] 0 open, nobody in command
    0:00:02.018  -- witness grants epoch 1 to primary
    0:00:02.024  -- primary takes command in epoch 1
    0:00:30.000  !! crash standby
    0:01:00.000  !! restart primary
    0:01:05.032  -- witness grants epoch 2 to primary
    0:01:05.056  -- primary takes command in epoch 2
    0:01:07.807  -- upper-valve refuses primary's order from epoch 1
    0:01:07.937  -- upper-valve refuses primary's order from epoch 1
    0:01:10.221  -- lower-valve refuses primary's order from epoch 1
    0:01:11.028  -- lower-valve refuses primary's order from epoch 1
    0:01:14.567  -- upper-valve refuses primary's order from epoch 1
    0:01:15.035  -- upper-valve refuses primary's order from epoch 1
    0:01:22.632  -- lower-valve refuses primary's order from epoch 1
    0:01:27.060  -- lower-valve refuses primary's order from epoch 1
    0:01:30.000  !! restart standby
    0:02:00.000  !! crash primary
    0:02:00.000  18.05 °C [####................] 2 open, nobody in command
    0:02:10.025  -- witness grants epoch 3 to standby
    0:02:10.042  -- standby takes command in epoch 3
    0:02:11.870  -- lower-valve refuses primary's order from epoch 2
    0:02:16.035  -- lower-valve refuses primary's order from epoch 2
    0:02:19.579  -- lower-valve refuses primary's order from epoch 2
    0:04:00.000  18.00 °C [####................] 0 open, standby in command

    Faults:    4
    Messages:  1,328 sent, 68 lost, 410 delayed, 51 repeated
    Epochs:    3 granted
    Orders:    289 obeyed, 121 late or repeated, 11 refused for an old epoch
    Gap:       at most 11.3 s with no order obeyed
    Beer:      17.67 to 18.32 °C, never overheated

    """
  with_tool(() => {
    expect run_command(arguments) == CommandResult { stdout: expected }
  })
}

test "the totals say when two commanders keep the beer from its target" with scenarios {
  arguments = "{calm} --duration 1d --every 12h '10s target 10' '30m isolate primary' "
    + "'30m mend primary upper-valve' '30m cut standby upper-valve' '40m target 20'"
  expected = """
    0:00:00.000  18.00 °C [################....] 0 open, nobody in command, target 18.0 °C
    0:00:00.027  -- witness grants epoch 1 to primary
    0:00:00.035  -- primary takes command in epoch 1
    0:00:10.000  !! target 10.0 °C
    0:00:10.006  -- witness records target 10.0 °C
    0:00:10.017  -- primary steers to 10.0 °C
    0:30:00.000  !! isolate primary
    0:30:00.000  !! mend primary upper-valve
    0:30:00.000  !! cut standby upper-valve
    0:30:05.026  -- witness grants epoch 2 to standby
    0:30:05.066  -- standby takes command in epoch 2
    0:30:05.066  -- standby steers to 10.0 °C
    0:40:00.000  !! target 20.0 °C
    0:40:00.030  -- witness records target 20.0 °C
    0:40:00.067  -- standby steers to 20.0 °C
    12:00:00.000  12.86 °C [###########.........] 1 open, both claim command, target 20.0 °C
    24:00:00.000  12.86 °C [###########.........] 1 open, both claim command, target 20.0 °C

    Faults:    3
    Messages:  856,778 sent, 422,988 lost, 0 delayed, 0 repeated
    Epochs:    2 granted
    Orders:    172,792 obeyed, 0 late or repeated, 0 refused for an old epoch
    Gap:       at most 1.1 s with no order obeyed
    Targets:   2 given, 2 took effect, 0 overtaken, 0 unmet, longest wait 0.1 s
    Astray:    over 1 °C from target 20.0 °C, 0:40:01.000 to 24:00:00.000
    Beer:      9.69 to 18.13 °C, never overheated

    """
  with_tool(() => {
    expect run_command(arguments) == CommandResult { stdout: expected }
  })
}

test "a new temperature ends a stretch astray, and the same one again doesn't" with scenarios {
  arguments = "{calm} --duration 3h --every 1h '1m cut primary lower-valve' '2m target 10' "
    + "'40m target 11' '1h target 11' '100m target 20'"
  expected = """
    0:00:00.000  18.00 °C [################....] 0 open, nobody in command, target 18.0 °C
    0:00:00.027  -- witness grants epoch 1 to primary
    0:00:00.035  -- primary takes command in epoch 1
    0:01:00.000  !! cut primary lower-valve
    0:02:00.000  !! target 10.0 °C
    0:02:00.002  -- witness records target 10.0 °C
    0:02:00.009  -- primary steers to 10.0 °C
    0:40:00.000  !! target 11.0 °C
    0:40:00.006  -- witness records target 11.0 °C
    0:40:00.009  -- primary steers to 11.0 °C
    1:00:00.000  !! target 11.0 °C
    1:00:00.000  12.87 °C [###########.........] 1 open, primary in command, target 11.0 °C
    1:00:00.042  -- witness records target 11.0 °C
    1:00:00.074  -- primary steers to 11.0 °C
    1:40:00.000  !! target 20.0 °C
    1:40:00.007  -- witness records target 20.0 °C
    1:40:00.028  -- primary steers to 20.0 °C
    2:00:00.000  20.18 °C [##################..] 0 open, primary in command, target 20.0 °C
    3:00:00.000  19.71 °C [##################..] 0 open, primary in command, target 20.0 °C

    Faults:    1
    Messages:  54,064 sent, 10,740 lost, 0 delayed, 0 repeated
    Epochs:    1 granted
    Orders:    10,858 obeyed, 0 late or repeated, 0 refused for an old epoch
    Gap:       at most 1.1 s with no order obeyed
    Targets:   4 given, 4 took effect, 0 overtaken, 0 unmet, longest wait 0.1 s
    Astray:    over 1 °C from target 11.0 °C, 0:40:01.000 to 1:40:00.000
    Beer:      12.86 to 20.32 °C, never overheated

    """
  with_tool(() => {
    expect run_command(arguments) == CommandResult { stdout: expected }
  })
}

test "a stretch astray that's a second short of 30 minutes isn't reported" with scenarios {
  arguments = "{calm} --duration 32m --every 16m '1m cut primary lower-valve' '2m target 10'"
  expected = """
    0:00:00.000  18.00 °C [################....] 0 open, nobody in command, target 18.0 °C
    0:00:00.027  -- witness grants epoch 1 to primary
    0:00:00.035  -- primary takes command in epoch 1
    0:01:00.000  !! cut primary lower-valve
    0:02:00.000  !! target 10.0 °C
    0:02:00.002  -- witness records target 10.0 °C
    0:02:00.009  -- primary steers to 10.0 °C
    0:16:00.000  14.09 °C [############........] 1 open, primary in command, target 10.0 °C
    0:32:00.000  13.09 °C [###########.........] 1 open, primary in command, target 10.0 °C

    Faults:    1
    Messages:  9,661 sent, 1,860 lost, 0 delayed, 0 repeated
    Epochs:    1 granted
    Orders:    1,978 obeyed, 0 late or repeated, 0 refused for an old epoch
    Gap:       at most 1.1 s with no order obeyed
    Targets:   1 given, 1 took effect, 0 overtaken, 0 unmet, longest wait 0.1 s
    Beer:      13.09 to 18.32 °C, never overheated

    """
  with_tool(() => {
    expect run_command(arguments) == CommandResult { stdout: expected }
  })
}

test "with the witness down, swapping or restarting the commander overheats the beer"
    with scenarios {
  options = "{calm} --duration 20m '1m crash witness'"
  action = each("replace", "restart")
  with_tool(() => {
    outcome = run_command("{options} '2m {action} primary'")
    expect outcome.exit_code == 1 and outcome.stdout.ends_with("to 26.53 °C, OVERHEATED\n")
    expect run_command("{options} '2m restart witness' '2m {action} primary'").exit_code == 0
    expect run_command("{options} '2m {action} standby'").exit_code == 0
  })
}

const blocked_target = "{calm} --duration 20m '1m cut primary witness' '2m target 12'"

test "a commander that's cut off from the witness blocks every target" with scenarios {
  with_tool(() => {
    output = run_command("{blocked_target} '5m target 12'").stdout
    expect output.contains("2 given, 0 took effect, 0 overtaken, 2 unmet")
    expect output.ends_with("17.64 to 18.32 °C, never overheated\n")
  })
}

test "mending that link lets the target through, and so does a restart" with scenarios {
  remedy = each("'5m mend primary witness'", "'5m restart primary'")
  with_tool(() => {
    output = run_command("{blocked_target} {remedy}").stdout
    expect output.contains("1 given, 1 took effect")
    expect output.ends_with("11.68 to 18.32 °C, never overheated\n")
  })
}

test "that restart overheats the beer if the partner can't take over" with scenarios {
  trouble = each(
    "'3m crash standby'",
    "'3m crash witness'",
    "'3m cut standby witness'",
    "'3m cut standby upper-valve' '3m cut standby lower-valve'",
  )

  with_tool(() => {
    expect run_command("{blocked_target} {trouble} '5m restart primary'").exit_code == 1
    expect run_command("{blocked_target} {trouble} '5m mend primary witness'").exit_code == 0
  })
}
