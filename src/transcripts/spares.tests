// Whole runs in which a controller is swapped for a spare.
import server/scenarios
import ../main { calm, expect_transcript }

test "a spare listens for 5 seconds, and learns the newest epoch from a denial" with scenarios {
  arguments = "{calm} --duration 9s --messages '2s crash primary' '2s replace standby'"
  expect_transcript(arguments, """
    0:00:00.000  18.00 °C [####................] 0 open, nobody in command
    0:00:00.027     primary > witness: request for epoch 1
    0:00:00.027  -- witness grants epoch 1 to primary
    0:00:00.035     witness > primary: vote for epoch 1
    0:00:00.035  -- primary takes command in epoch 1
    0:00:01.025     primary > standby: heartbeat, epoch 1 beat 1
    0:00:01.025     primary > witness: renewal, epoch 1 beat 1
    0:00:01.028     primary > upper-valve: order to shut, epoch 1 beat 1
    0:00:01.034     primary > lower-valve: order to shut, epoch 1 beat 1
    0:00:01.039     upper-valve > primary: receipt, last obeyed epoch 1 beat 1
    0:00:01.084     lower-valve > primary: receipt, last obeyed epoch 1 beat 1
    0:00:02.000  !! crash primary
    0:00:02.000  !! replace standby
    0:00:07.020     standby > witness: request for epoch 1
    0:00:07.062     witness > standby: denial, the newest epoch is 1
    0:00:08.001     standby > witness: request for epoch 2
    0:00:08.001  -- witness grants epoch 2 to standby
    0:00:08.023     witness > standby: vote for epoch 2
    0:00:08.023  -- standby takes command in epoch 2

    Faults:    2
    Messages:  16 sent, 0 lost, 0 delayed, 0 repeated
    Epochs:    2 granted
    Orders:    2 obeyed, 0 late or repeated, 0 refused for an old epoch
    Gap:       at most 8.0 s with no order obeyed
    Beer:      18.00 to 18.10 °C, never overheated

    """)
}

test "a spare for a dead primary listens, and takes over in its turn" with scenarios {
  arguments = "{calm} --duration 5m --every 1m '1m crash primary' '2m replace primary' "
    + "'4m crash standby'"
  expect_transcript(arguments, """
    0:00:00.000  18.00 °C [####................] 0 open, nobody in command
    0:00:00.027  -- witness grants epoch 1 to primary
    0:00:00.035  -- primary takes command in epoch 1
    0:01:00.000  !! crash primary
    0:01:00.000  17.74 °C [###.................] 0 open, nobody in command
    0:01:05.007  -- witness grants epoch 2 to standby
    0:01:05.042  -- standby takes command in epoch 2
    0:02:00.000  !! replace primary
    0:02:00.000  18.07 °C [####................] 2 open, standby in command
    0:03:00.000  18.14 °C [#####...............] 0 open, standby in command
    0:04:00.000  !! crash standby
    0:04:00.000  17.88 °C [####................] 0 open, nobody in command
    0:04:05.015  -- witness grants epoch 3 to primary
    0:04:05.018  -- primary takes command in epoch 3
    0:05:00.000  17.74 °C [###.................] 2 open, primary in command

    Faults:    3
    Messages:  1,732 sent, 0 lost, 0 delayed, 0 repeated
    Epochs:    3 granted
    Orders:    574 obeyed, 0 late or repeated, 0 refused for an old epoch
    Gap:       at most 7.1 s with no order obeyed
    Beer:      17.64 to 18.32 °C, never overheated

    """)
}

test "both controllers are swapped in turn on the usual network" with scenarios {
  arguments = "--seed 3 --duration 20m --every 5m '2m target 14' '5m crash primary' "
    + "'8m replace primary' '12m crash standby' '15m replace standby' '17m target 15.5' "
    + "'18m crash primary'"
  expect_transcript(arguments, """
    0:00:00.000  18.00 °C [################....] 0 open, nobody in command, target 18.0 °C
    0:00:00.033  -- witness grants epoch 1 to primary
    0:00:00.053  -- primary takes command in epoch 1
    0:02:00.000  !! target 14.0 °C
    0:02:00.007  -- witness records target 14.0 °C
    0:02:00.034  -- primary steers to 14.0 °C
    0:05:00.000  !! crash primary
    0:05:00.000  14.02 °C [############........] 2 open, nobody in command, target 14.0 °C
    0:05:05.031  -- witness grants epoch 2 to standby
    0:05:05.067  -- standby takes command in epoch 2
    0:05:05.067  -- standby steers to 14.0 °C
    0:08:00.000  !! replace primary
    0:10:00.000  14.23 °C [############........] 0 open, standby in command, target 14.0 °C
    0:12:00.000  !! crash standby
    0:12:07.033  -- witness grants epoch 3 to primary
    0:12:08.047  -- primary takes command in epoch 3
    0:12:08.047  -- primary steers to 14.0 °C
    0:15:00.000  !! replace standby
    0:15:00.000  13.68 °C [############........] 2 open, primary in command, target 14.0 °C
    0:17:00.000  !! target 15.5 °C
    0:17:00.007  -- witness records target 15.5 °C
    0:17:00.020  -- primary steers to 15.5 °C
    0:18:00.000  !! crash primary
    0:18:05.018  -- witness grants epoch 4 to standby
    0:18:05.052  -- standby takes command in epoch 4
    0:18:05.052  -- standby steers to 15.5 °C
    0:20:00.000  15.31 °C [#############.......] 0 open, standby in command, target 15.5 °C

    Faults:    5
    Messages:  7,082 sent, 342 lost, 338 delayed, 322 repeated
    Epochs:    4 granted
    Orders:    2,163 obeyed, 183 late or repeated, 0 refused for an old epoch
    Gap:       at most 10.0 s with no order obeyed
    Targets:   2 given, 2 took effect, 0 overtaken, 0 unmet, longest wait 0.1 s
    Beer:      13.67 to 18.32 °C, never overheated

    """)
}

test "a link that was cut stays cut for a spare, which saves a later target" with scenarios {
  arguments = "{calm} --duration 4m --every 1m '30s cut standby witness' '1m replace standby' "
    + "'90s crash primary' '100s target 17' '2m mend standby witness'"
  expect_transcript(arguments, """
    0:00:00.000  18.00 °C [################....] 0 open, nobody in command, target 18.0 °C
    0:00:00.027  -- witness grants epoch 1 to primary
    0:00:00.035  -- primary takes command in epoch 1
    0:00:30.000  !! cut standby witness
    0:01:00.000  !! replace standby
    0:01:00.000  17.74 °C [################....] 0 open, primary in command, target 18.0 °C
    0:01:30.000  !! crash primary
    0:01:40.000  !! target 17.0 °C
    0:02:00.000  !! mend standby witness
    0:02:00.000  18.40 °C [################....] 0 open, nobody in command, target 18.0 °C
    0:02:00.001  -- witness grants epoch 2 to standby
    0:02:00.031  -- standby takes command in epoch 2
    0:02:01.041  -- witness records target 17.0 °C
    0:02:01.063  -- standby steers to 17.0 °C
    0:03:00.000  16.81 °C [###############.....] 2 open, standby in command, target 17.0 °C
    0:04:00.000  17.28 °C [###############.....] 0 open, standby in command, target 17.0 °C

    Faults:    4
    Messages:  1,282 sent, 25 lost, 0 delayed, 0 repeated
    Epochs:    2 granted
    Orders:    416 obeyed, 0 late or repeated, 0 refused for an old epoch
    Gap:       at most 32.0 s with no order obeyed
    Targets:   1 given, 1 took effect, 0 overtaken, 0 unmet, longest wait 21.1 s
    Beer:      16.65 to 18.42 °C, never overheated

    """)
}

test "the second spare steers to the target that the witness recorded" with scenarios {
  arguments = "{calm} --duration 6m --every 2m '1m target 16' '2m replace standby' "
    + "'3m replace standby' '4m crash primary'"
  expect_transcript(arguments, """
    0:00:00.000  18.00 °C [################....] 0 open, nobody in command, target 18.0 °C
    0:00:00.027  -- witness grants epoch 1 to primary
    0:00:00.035  -- primary takes command in epoch 1
    0:01:00.000  !! target 16.0 °C
    0:01:00.048  -- witness records target 16.0 °C
    0:01:00.067  -- primary steers to 16.0 °C
    0:02:00.000  !! replace standby
    0:02:00.000  16.25 °C [##############......] 2 open, primary in command, target 16.0 °C
    0:03:00.000  !! replace standby
    0:04:00.000  !! crash primary
    0:04:00.000  15.81 °C [##############......] 0 open, nobody in command, target 16.0 °C
    0:04:05.016  -- witness grants epoch 2 to standby
    0:04:05.042  -- standby takes command in epoch 2
    0:04:05.042  -- standby steers to 16.0 °C
    0:06:00.000  16.23 °C [##############......] 0 open, standby in command, target 16.0 °C

    Faults:    3
    Messages:  2,127 sent, 0 lost, 0 delayed, 0 repeated
    Epochs:    2 granted
    Orders:    706 obeyed, 0 late or repeated, 0 refused for an old epoch
    Gap:       at most 7.0 s with no order obeyed
    Targets:   1 given, 1 took effect, 0 overtaken, 0 unmet, longest wait 0.1 s
    Beer:      15.66 to 18.32 °C, never overheated

    """)
}

test "a target that only the old unit had saved goes with it" with scenarios {
  arguments =
    "{calm} --duration 3m --every 1m '1m crash primary' '61s target 12' '62s replace standby'"
  expect_transcript(arguments, """
    0:00:00.000  18.00 °C [################....] 0 open, nobody in command, target 18.0 °C
    0:00:00.027  -- witness grants epoch 1 to primary
    0:00:00.035  -- primary takes command in epoch 1
    0:01:00.000  !! crash primary
    0:01:00.000  17.74 °C [################....] 0 open, nobody in command, target 18.0 °C
    0:01:01.000  !! target 12.0 °C
    0:01:02.000  !! replace standby
    0:01:08.037  -- witness grants epoch 2 to standby
    0:01:08.085  -- standby takes command in epoch 2
    0:02:00.000  18.07 °C [################....] 2 open, standby in command, target 18.0 °C
    0:03:00.000  18.14 °C [################....] 0 open, standby in command, target 18.0 °C

    Faults:    2
    Messages:  1,030 sent, 0 lost, 0 delayed, 0 repeated
    Epochs:    2 granted
    Orders:    340 obeyed, 0 late or repeated, 0 refused for an old epoch
    Gap:       at most 10.0 s with no order obeyed
    Targets:   1 given, 0 took effect, 0 overtaken, 1 unmet, longest wait 0.0 s
    Beer:      17.64 to 18.32 °C, never overheated

    """)
}

test "a swap while the witness is down leaves nobody in command" with scenarios {
  arguments = "{calm} --duration 20m --every 5m '1m crash witness' '2m replace primary'"
  expect_transcript(
    arguments,
    """
      0:00:00.000  18.00 °C [####................] 0 open, nobody in command
      0:00:00.027  -- witness grants epoch 1 to primary
      0:00:00.035  -- primary takes command in epoch 1
      0:01:00.000  !! crash witness
      0:02:00.000  !! replace primary
      0:05:00.000  18.88 °C [########............] 0 open, nobody in command
      0:10:00.000  21.82 °C [###################.] 0 open, nobody in command
      0:15:00.000  24.35 °C [####################] 0 open, nobody in command
      0:20:00.000  26.53 °C [####################] 0 open, nobody in command

      Faults:    2
      Messages:  2,868 sent, 0 lost, 0 delayed, 0 repeated
      Epochs:    1 granted
      Orders:    238 obeyed, 0 late or repeated, 0 refused for an old epoch
      Gap:       at most 1081.0 s with no order obeyed
      Beer:      17.23 to 26.53 °C, OVERHEATED

      """,
    exit_code: 1,
  )
}

test "a swap can set off a target that had long been unmet" with scenarios {
  arguments = "{calm} --duration 80m --every 20m '1m crash primary' '61s target 10' "
    + "'61s crash standby' '62s restart primary' '2m restart standby' "
    + "'1h replace primary'"
  expect_transcript(arguments, """
    0:00:00.000  18.00 °C [################....] 0 open, nobody in command, target 18.0 °C
    0:00:00.027  -- witness grants epoch 1 to primary
    0:00:00.035  -- primary takes command in epoch 1
    0:01:00.000  !! crash primary
    0:01:01.000  !! target 10.0 °C
    0:01:01.000  !! crash standby
    0:01:02.000  !! restart primary
    0:01:07.007  -- witness grants epoch 2 to primary
    0:01:07.042  -- primary takes command in epoch 2
    0:02:00.000  !! restart standby
    0:20:00.000  18.25 °C [################....] 2 open, primary in command, target 18.0 °C
    0:40:00.000  17.75 °C [################....] 0 open, primary in command, target 18.0 °C
    1:00:00.000  !! replace primary
    1:00:00.000  18.09 °C [################....] 0 open, nobody in command, target 18.0 °C
    1:00:05.010  -- witness grants epoch 3 to standby
    1:00:05.046  -- standby takes command in epoch 3
    1:00:06.027  -- witness records target 10.0 °C
    1:00:06.034  -- standby steers to 10.0 °C
    1:20:00.000  10.10 °C [########............] 0 open, standby in command, target 10.0 °C

    Faults:    5
    Messages:  28,725 sent, 0 lost, 0 delayed, 0 repeated
    Epochs:    3 granted
    Orders:    9,570 obeyed, 0 late or repeated, 0 refused for an old epoch
    Gap:       at most 9.1 s with no order obeyed
    Targets:   1 given, 1 took effect, 0 overtaken, 0 unmet, longest wait 3545.1 s
    Beer:      9.69 to 18.32 °C, never overheated

    """)
}
