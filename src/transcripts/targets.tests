// Whole runs in which the brewer gives targets.
import server/scenarios
import ../main { calm, expect_transcript }

test "a new target is recorded, steered to and reached" with scenarios {
  arguments = "{calm} --duration 15m --every 3m '1m target 12.5'"
  expect_transcript(arguments, """
    0:00:00.000  18.00 °C [################....] 0 open, nobody in command, target 18.0 °C
    0:00:00.027  -- witness grants epoch 1 to primary
    0:00:00.035  -- primary takes command in epoch 1
    0:01:00.000  !! target 12.5 °C
    0:01:00.048  -- witness records target 12.5 °C
    0:01:00.067  -- primary steers to 12.5 °C
    0:03:00.000  14.95 °C [#############.......] 2 open, primary in command, target 12.5 °C
    0:06:00.000  12.18 °C [##########..........] 0 open, primary in command, target 12.5 °C
    0:09:00.000  12.37 °C [##########..........] 2 open, primary in command, target 12.5 °C
    0:12:00.000  12.53 °C [###########.........] 2 open, primary in command, target 12.5 °C
    0:15:00.000  12.73 °C [###########.........] 2 open, primary in command, target 12.5 °C

    Faults:    0
    Messages:  5,401 sent, 0 lost, 0 delayed, 0 repeated
    Epochs:    1 granted
    Orders:    1,798 obeyed, 0 late or repeated, 0 refused for an old epoch
    Gap:       at most 1.1 s with no order obeyed
    Targets:   1 given, 1 took effect, 0 overtaken, 0 unmet, longest wait 0.1 s
    Beer:      12.18 to 18.32 °C, never overheated

    """)
}

test "the coldest and warmest targets are held on the usual network" with scenarios {
  arguments = "--duration 50m --every 10m '30m target 21' '0s target 10' "
    + "'35m restart witness' '40m crash primary'"
  expect_transcript(arguments, """
    0:00:00.000  !! target 10.0 °C
    0:00:00.000  18.00 °C [################....] 0 open, nobody in command, target 18.0 °C
    0:00:00.027  -- witness grants epoch 1 to primary
    0:00:00.035  -- primary takes command in epoch 1
    0:00:01.031  -- witness records target 10.0 °C
    0:00:01.032  -- primary steers to 10.0 °C
    0:10:00.000  9.95 °C [########............] 2 open, primary in command, target 10.0 °C
    0:20:00.000  10.22 °C [########............] 0 open, primary in command, target 10.0 °C
    0:30:00.000  !! target 21.0 °C
    0:30:00.000  9.87 °C [########............] 2 open, primary in command, target 10.0 °C
    0:30:00.005  -- witness records target 21.0 °C
    0:30:00.017  -- primary steers to 21.0 °C
    0:35:00.000  !! restart witness
    0:40:00.000  !! crash primary
    0:40:00.000  17.66 °C [################....] 0 open, nobody in command, target 21.0 °C
    0:40:05.008  -- witness grants epoch 2 to standby
    0:40:05.046  -- standby takes command in epoch 2
    0:40:05.046  -- standby steers to 21.0 °C
    0:50:00.000  21.06 °C [###################.] 0 open, standby in command, target 21.0 °C

    Faults:    2
    Messages:  17,954 sent, 890 lost, 924 delayed, 857 repeated
    Epochs:    2 granted
    Orders:    5,446 obeyed, 525 late or repeated, 0 refused for an old epoch
    Gap:       at most 7.1 s with no order obeyed
    Targets:   2 given, 2 took effect, 0 overtaken, 0 unmet, longest wait 1.1 s
    Beer:      9.69 to 21.32 °C, never overheated

    """)
}

test "a failover keeps a target that the standby missed" with scenarios {
  arguments = "{calm} --duration 8m --every 2m '1m target 16' '2m crash standby' "
    + "'3m target 14' '4m restart standby' '5m crash primary'"
  expect_transcript(arguments, """
    0:00:00.000  18.00 °C [################....] 0 open, nobody in command, target 18.0 °C
    0:00:00.027  -- witness grants epoch 1 to primary
    0:00:00.035  -- primary takes command in epoch 1
    0:01:00.000  !! target 16.0 °C
    0:01:00.048  -- witness records target 16.0 °C
    0:01:00.067  -- primary steers to 16.0 °C
    0:02:00.000  !! crash standby
    0:02:00.000  16.25 °C [##############......] 2 open, primary in command, target 16.0 °C
    0:03:00.000  !! target 14.0 °C
    0:03:00.001  -- witness records target 14.0 °C
    0:03:00.014  -- primary steers to 14.0 °C
    0:04:00.000  !! restart standby
    0:04:00.000  14.85 °C [#############.......] 2 open, primary in command, target 14.0 °C
    0:05:00.000  !! crash primary
    0:05:05.031  -- witness grants epoch 2 to standby
    0:05:05.054  -- standby takes command in epoch 2
    0:05:05.054  -- standby steers to 14.0 °C
    0:06:00.000  14.26 °C [############........] 2 open, standby in command, target 14.0 °C
    0:08:00.000  13.72 °C [############........] 2 open, standby in command, target 14.0 °C

    Faults:    3
    Messages:  2,848 sent, 0 lost, 0 delayed, 0 repeated
    Epochs:    2 granted
    Orders:    946 obeyed, 0 late or repeated, 0 refused for an old epoch
    Gap:       at most 7.0 s with no order obeyed
    Targets:   2 given, 2 took effect, 0 overtaken, 0 unmet, longest wait 0.1 s
    Beer:      13.66 to 18.32 °C, never overheated

    """)
}

test "targets wait for the witness, and the newer overtakes the older" with scenarios {
  arguments = "{calm} --duration 5m --every 1m '1m crash witness' '90s target 20' "
    + "'2m target 15.5' '3m restart witness'"
  expect_transcript(arguments, """
    0:00:00.000  18.00 °C [################....] 0 open, nobody in command, target 18.0 °C
    0:00:00.027  -- witness grants epoch 1 to primary
    0:00:00.035  -- primary takes command in epoch 1
    0:01:00.000  !! crash witness
    0:01:00.000  17.74 °C [################....] 0 open, primary in command, target 18.0 °C
    0:01:30.000  !! target 20.0 °C
    0:02:00.000  !! target 15.5 °C
    0:02:00.000  18.07 °C [################....] 2 open, primary in command, target 18.0 °C
    0:03:00.000  !! restart witness
    0:03:00.000  18.14 °C [################....] 0 open, primary in command, target 18.0 °C
    0:03:00.049  -- witness records target 15.5 °C
    0:03:00.069  -- primary steers to 15.5 °C
    0:04:00.000  16.59 °C [###############.....] 2 open, primary in command, target 15.5 °C
    0:05:00.000  15.23 °C [#############.......] 2 open, primary in command, target 15.5 °C

    Faults:    2
    Messages:  1,801 sent, 0 lost, 0 delayed, 0 repeated
    Epochs:    1 granted
    Orders:    598 obeyed, 0 late or repeated, 0 refused for an old epoch
    Gap:       at most 1.1 s with no order obeyed
    Targets:   2 given, 1 took effect, 1 overtaken, 0 unmet, longest wait 60.1 s
    Beer:      15.23 to 18.32 °C, never overheated

    """)
}

test "a target waits until the commander's link to the witness is mended" with scenarios {
  arguments = "{calm} --duration 15m --every 5m '1m cut primary witness' '2m target 12' "
    + "'5m mend primary witness'"
  expect_transcript(arguments, """
    0:00:00.000  18.00 °C [################....] 0 open, nobody in command, target 18.0 °C
    0:00:00.027  -- witness grants epoch 1 to primary
    0:00:00.035  -- primary takes command in epoch 1
    0:01:00.000  !! cut primary witness
    0:02:00.000  !! target 12.0 °C
    0:05:00.000  !! mend primary witness
    0:05:00.000  17.74 °C [################....] 2 open, primary in command, target 18.0 °C
    0:05:00.023  -- witness records target 12.0 °C
    0:05:00.053  -- primary steers to 12.0 °C
    0:10:00.000  12.15 °C [##########..........] 2 open, primary in command, target 12.0 °C
    0:15:00.000  12.26 °C [##########..........] 2 open, primary in command, target 12.0 °C

    Faults:    2
    Messages:  5,401 sent, 240 lost, 0 delayed, 0 repeated
    Epochs:    1 granted
    Orders:    1,798 obeyed, 0 late or repeated, 0 refused for an old epoch
    Gap:       at most 1.1 s with no order obeyed
    Targets:   1 given, 1 took effect, 0 overtaken, 0 unmet, longest wait 180.1 s
    Beer:      11.68 to 18.32 °C, never overheated

    """)
}

test "a saved target outlives a crash, and a missed one is unmet" with scenarios {
  arguments = "{calm} --duration 3m --every 1m '1m target 19' '1m crash primary' "
    + "'1m crash standby' '70s target 15' '80s restart primary'"
  expect_transcript(arguments, """
    0:00:00.000  18.00 °C [################....] 0 open, nobody in command, target 18.0 °C
    0:00:00.027  -- witness grants epoch 1 to primary
    0:00:00.035  -- primary takes command in epoch 1
    0:01:00.000  !! target 19.0 °C
    0:01:00.000  !! crash primary
    0:01:00.000  !! crash standby
    0:01:00.000  17.74 °C [################....] 0 open, nobody in command, target 18.0 °C
    0:01:10.000  !! target 15.0 °C
    0:01:10.000  -- target 15.0 °C is missed
    0:01:20.000  !! restart primary
    0:01:25.007  -- witness grants epoch 2 to primary
    0:01:25.042  -- primary takes command in epoch 2
    0:01:26.003  -- witness records target 19.0 °C
    0:01:26.022  -- primary steers to 19.0 °C
    0:02:00.000  18.40 °C [################....] 0 open, primary in command, target 19.0 °C
    0:03:00.000  19.04 °C [#################...] 0 open, primary in command, target 19.0 °C

    Faults:    3
    Messages:  927 sent, 0 lost, 0 delayed, 0 repeated
    Epochs:    2 granted
    Orders:    306 obeyed, 0 late or repeated, 0 refused for an old epoch
    Gap:       at most 27.1 s with no order obeyed
    Targets:   2 given, 1 took effect, 0 overtaken, 1 unmet, longest wait 26.1 s
    Beer:      17.65 to 19.04 °C, never overheated

    """)
}

test "a superseded commander's target doesn't count" with scenarios {
  arguments = "{calm} --duration 4m --every 1m '30s target 17' '1m isolate primary' "
    + "'2m target 20' '3m rejoin primary'"
  expect_transcript(arguments, """
    0:00:00.000  18.00 °C [################....] 0 open, nobody in command, target 18.0 °C
    0:00:00.027  -- witness grants epoch 1 to primary
    0:00:00.035  -- primary takes command in epoch 1
    0:00:30.000  !! target 17.0 °C
    0:00:30.017  -- witness records target 17.0 °C
    0:00:30.027  -- primary steers to 17.0 °C
    0:01:00.000  !! isolate primary
    0:01:00.000  17.43 °C [###############.....] 2 open, primary in command, target 17.0 °C
    0:01:05.030  -- witness grants epoch 2 to standby
    0:01:05.033  -- standby takes command in epoch 2
    0:01:05.033  -- standby steers to 17.0 °C
    0:02:00.000  !! target 20.0 °C
    0:02:00.000  16.91 °C [###############.....] 0 open, both claim command, target 17.0 °C
    0:02:00.020  -- witness records target 20.0 °C
    0:02:00.050  -- standby steers to 20.0 °C
    0:03:00.000  !! rejoin primary
    0:03:00.000  17.60 °C [################....] 0 open, both claim command, target 20.0 °C
    0:03:00.008  -- primary hears of epoch 2 and steps down
    0:03:00.017  -- lower-valve refuses primary's order from epoch 1
    0:03:00.018  -- upper-valve refuses primary's order from epoch 1
    0:04:00.000  18.26 °C [################....] 0 open, standby in command, target 20.0 °C

    Faults:    2
    Messages:  1,662 sent, 364 lost, 0 delayed, 0 repeated
    Epochs:    2 granted
    Orders:    466 obeyed, 0 late or repeated, 2 refused for an old epoch
    Gap:       at most 7.0 s with no order obeyed
    Targets:   2 given, 2 took effect, 0 overtaken, 0 unmet, longest wait 0.1 s
    Beer:      16.67 to 18.32 °C, never overheated

    """)
}

test "a target is kept through the failovers of --chaos" with scenarios {
  arguments = "--chaos --seed 7 --duration 4m --every 1m '1m target 16'"
  expect_transcript(arguments, """
    0:00:00.000  18.00 °C [################....] 0 open, nobody in command, target 18.0 °C
    0:00:00.014  -- witness grants epoch 1 to primary
    0:00:00.058  -- primary takes command in epoch 1
    0:00:43.535  !! crash standby
    0:01:00.000  !! target 16.0 °C
    0:01:00.000  17.74 °C [################....] 0 open, primary in command, target 18.0 °C
    0:01:01.032  -- witness records target 16.0 °C
    0:01:01.033  -- primary steers to 16.0 °C
    0:01:09.341  !! restart standby
    0:01:42.540  !! crash upper-valve
    0:02:00.000  16.59 °C [###############.....] 1 open, primary in command, target 16.0 °C
    0:02:07.687  !! cut standby witness
    0:02:17.861  !! restart upper-valve
    0:02:40.434  !! mend standby witness
    0:02:54.939  !! cut primary lower-valve
    0:03:00.000  15.73 °C [##############......] 0 open, primary in command, target 16.0 °C
    0:03:07.389  !! mend primary lower-valve
    0:03:13.478  !! isolate primary
    0:03:19.029  -- witness grants epoch 2 to standby
    0:03:19.057  -- standby takes command in epoch 2
    0:03:19.057  -- standby steers to 16.0 °C
    0:03:20.912  !! crash standby
    0:03:23.614  !! rejoin primary
    0:03:24.049  -- upper-valve refuses primary's order from epoch 1
    0:03:24.087  -- primary hears of epoch 2 and steps down
    0:03:31.016  -- witness grants epoch 3 to primary
    0:03:31.043  -- primary takes command in epoch 3
    0:03:31.043  -- primary steers to 16.0 °C
    0:03:37.689  !! isolate primary
    0:04:00.000  16.45 °C [##############......] 0 open, primary in command, target 16.0 °C

    Faults:    12
    Messages:  1,251 sent, 156 lost, 59 delayed, 49 repeated
    Epochs:    3 granted
    Orders:    322 obeyed, 31 late or repeated, 1 refused for an old epoch
    Gap:       at most 23.0 s with no order obeyed
    Targets:   1 given, 1 took effect, 0 overtaken, 0 unmet, longest wait 1.1 s
    Beer:      15.66 to 18.32 °C, never overheated

    """)
}
