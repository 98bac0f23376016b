// Whole runs in which command changes hands.
import server/scenarios
import ../main { calm, expect_transcript }

test "a failover is reported in full" with scenarios {
  arguments = "--duration 3m '1m isolate primary' '2m mend primary upper-valve'"
  expect_transcript(arguments, """
    0:00:00.000  18.00 °C [####................] 0 open, nobody in command
    0:00:00.027  -- witness grants epoch 1 to primary
    0:00:00.035  -- primary takes command in epoch 1
    0:00:30.000  18.29 °C [#####...............] 2 open, primary in command
    0:01:00.000  !! isolate primary
    0:01:00.000  17.74 °C [###.................] 0 open, primary in command
    0:01:05.044  -- witness grants epoch 2 to standby
    0:01:05.076  -- standby takes command in epoch 2
    0:01:30.000  18.07 °C [####................] 0 open, both claim command
    0:02:00.000  !! mend primary upper-valve
    0:02:00.000  18.07 °C [####................] 2 open, both claim command
    0:02:00.025  -- upper-valve refuses primary's order from epoch 1
    0:02:00.068  -- primary hears of epoch 2 and steps down
    0:02:01.351  -- upper-valve refuses primary's order from epoch 1
    0:02:30.000  17.81 °C [###.................] 0 open, standby in command
    0:03:00.000  18.14 °C [#####...............] 0 open, standby in command

    Faults:    2
    Messages:  1,231 sent, 361 lost, 49 delayed, 56 repeated
    Epochs:    2 granted
    Orders:    316 obeyed, 26 late or repeated, 2 refused for an old epoch
    Gap:       at most 7.1 s with no order obeyed
    Beer:      17.64 to 18.32 °C, never overheated

    """)
}

test "a commander that reaches no valve loses command" with scenarios {
  arguments =
    "{calm} --duration 3m --every 1m '1m cut primary upper-valve' " + "'1m cut primary lower-valve'"
  expect_transcript(arguments, """
    0:00:00.000  18.00 °C [####................] 0 open, nobody in command
    0:00:00.027  -- witness grants epoch 1 to primary
    0:00:00.035  -- primary takes command in epoch 1
    0:01:00.000  !! cut primary upper-valve
    0:01:00.000  !! cut primary lower-valve
    0:01:00.000  17.74 °C [###.................] 0 open, primary in command
    0:01:10.032  -- witness grants epoch 2 to standby
    0:01:10.065  -- standby takes command in epoch 2
    0:01:11.025  -- primary hears of epoch 2 and steps down
    0:02:00.000  18.07 °C [####................] 2 open, standby in command
    0:03:00.000  18.14 °C [#####...............] 0 open, standby in command

    Faults:    2
    Messages:  1,050 sent, 24 lost, 0 delayed, 0 repeated
    Epochs:    2 granted
    Orders:    336 obeyed, 0 late or repeated, 0 refused for an old epoch
    Gap:       at most 12.0 s with no order obeyed
    Beer:      17.64 to 18.32 °C, never overheated

    """)
}

test "a witness that keeps restarting holds off the takeover" with scenarios {
  arguments = "{calm} --duration 2m --every 1m '1m crash primary' '62s restart witness' "
    + "'66s restart witness' '70s restart witness' '74s restart witness'"
  expect_transcript(arguments, """
    0:00:00.000  18.00 °C [####................] 0 open, nobody in command
    0:00:00.027  -- witness grants epoch 1 to primary
    0:00:00.035  -- primary takes command in epoch 1
    0:01:00.000  !! crash primary
    0:01:00.000  17.74 °C [###.................] 0 open, nobody in command
    0:01:02.000  !! restart witness
    0:01:06.000  !! restart witness
    0:01:10.000  !! restart witness
    0:01:14.000  !! restart witness
    0:01:19.014  -- witness grants epoch 2 to standby
    0:01:19.057  -- standby takes command in epoch 2
    0:02:00.000  18.07 °C [####................] 2 open, standby in command

    Faults:    5
    Messages:  630 sent, 0 lost, 0 delayed, 0 repeated
    Epochs:    2 granted
    Orders:    198 obeyed, 0 late or repeated, 0 refused for an old epoch
    Gap:       at most 21.0 s with no order obeyed
    Beer:      17.65 to 18.32 °C, never overheated

    """)
}

test "a renewal from an older epoch gets a denial" with scenarios {
  arguments = "{calm} --duration 15s --messages '1.5s isolate primary' '7.5s crash standby' "
    + "'7.5s mend primary witness' '7.5s mend primary upper-valve'"
  expect_transcript(arguments, """
    0:00:00.000  18.00 °C [####................] 0 open, nobody in command
    0:00:00.027     primary > witness: request for epoch 1
    0:00:00.027  -- witness grants epoch 1 to primary
    0:00:00.035     witness > primary: vote for epoch 1
    0:00:00.035  -- primary takes command in epoch 1
    0:00:01.025     primary > standby: heartbeat, epoch 1 beat 1
    0:00:01.025     primary > witness: renewal, epoch 1 beat 1
    0:00:01.028     primary > upper-valve: order to shut, epoch 1 beat 1
    0:00:01.034     primary > lower-valve: order to shut, epoch 1 beat 1
    0:00:01.039     upper-valve > primary: receipt, last obeyed epoch 1 beat 1
    0:00:01.084     lower-valve > primary: receipt, last obeyed epoch 1 beat 1
    0:00:01.500  !! isolate primary
    0:00:07.003     standby > witness: request for epoch 2
    0:00:07.003  -- witness grants epoch 2 to standby
    0:00:07.011     witness > standby: vote for epoch 2
    0:00:07.011  -- standby takes command in epoch 2
    0:00:07.500  !! crash standby
    0:00:07.500  !! mend primary witness
    0:00:07.500  !! mend primary upper-valve
    0:00:08.005     primary > upper-valve: order to shut, epoch 1 beat 8
    0:00:08.010     upper-valve > primary: receipt, last obeyed epoch 1 beat 8
    0:00:09.002     primary > upper-valve: order to shut, epoch 1 beat 9
    0:00:09.032     primary > witness: renewal, epoch 1 beat 9
    0:00:09.037     witness > primary: denial, the newest epoch is 2
    0:00:09.037  -- primary hears of epoch 2 and steps down
    0:00:09.041     upper-valve > primary: receipt, last obeyed epoch 1 beat 9

    Faults:    4
    Messages:  42 sent, 25 lost, 0 delayed, 0 repeated
    Epochs:    2 granted
    Orders:    4 obeyed, 0 late or repeated, 0 refused for an old epoch
    Gap:       at most 7.0 s with no order obeyed
    Beer:      18.00 to 18.16 °C, never overheated

    """)
}

test "late renewals get no reply if their sender's name has the newest epoch" with scenarios {
  arguments = "--seed 2 --delay 30 --max-delay 30s --duration 4m --every 2m '30s crash standby' "
    + "'1m restart primary' '90s restart standby' '2m crash primary'"
  expect_transcript(arguments, """
    0:00:00.000  18.00 °C [####................] 0 open, nobody in command
    0:00:02.018  -- witness grants epoch 1 to primary
    0:00:02.024  -- primary takes command in epoch 1
    0:00:30.000  !! crash standby
    0:01:00.000  !! restart primary
    0:01:05.032  -- witness grants epoch 2 to primary
    0:01:05.056  -- primary takes command in epoch 2
    0:01:07.807  -- upper-valve refuses primary's order from epoch 1
    0:01:07.937  -- upper-valve refuses primary's order from epoch 1
    0:01:10.221  -- lower-valve refuses primary's order from epoch 1
    0:01:11.028  -- lower-valve refuses primary's order from epoch 1
    0:01:14.567  -- upper-valve refuses primary's order from epoch 1
    0:01:15.035  -- upper-valve refuses primary's order from epoch 1
    0:01:22.632  -- lower-valve refuses primary's order from epoch 1
    0:01:27.060  -- lower-valve refuses primary's order from epoch 1
    0:01:30.000  !! restart standby
    0:02:00.000  !! crash primary
    0:02:00.000  18.05 °C [####................] 2 open, nobody in command
    0:02:10.025  -- witness grants epoch 3 to standby
    0:02:10.042  -- standby takes command in epoch 3
    0:02:11.870  -- lower-valve refuses primary's order from epoch 2
    0:02:16.035  -- lower-valve refuses primary's order from epoch 2
    0:02:19.579  -- lower-valve refuses primary's order from epoch 2
    0:04:00.000  18.00 °C [####................] 0 open, standby in command

    Faults:    4
    Messages:  1,328 sent, 68 lost, 410 delayed, 51 repeated
    Epochs:    3 granted
    Orders:    289 obeyed, 121 late or repeated, 11 refused for an old epoch
    Gap:       at most 11.3 s with no order obeyed
    Beer:      17.67 to 18.32 °C, never overheated

    """)
}

test "a superseded commander that rejoins makes way for the newer target" with scenarios {
  arguments = "{calm} --duration 15m --every 5m '1m isolate primary' '1m cut standby upper-valve' "
    + "'1m cut standby lower-valve' '62s target 12' '2m rejoin primary'"
  expect_transcript(arguments, """
    0:00:00.000  18.00 °C [################....] 0 open, nobody in command, target 18.0 °C
    0:00:00.027  -- witness grants epoch 1 to primary
    0:00:00.035  -- primary takes command in epoch 1
    0:01:00.000  !! isolate primary
    0:01:00.000  !! cut standby upper-valve
    0:01:00.000  !! cut standby lower-valve
    0:01:02.000  !! target 12.0 °C
    0:01:05.012  -- witness grants epoch 2 to standby
    0:01:05.042  -- standby takes command in epoch 2
    0:01:06.043  -- witness records target 12.0 °C
    0:01:06.045  -- standby steers to 12.0 °C
    0:02:00.000  !! rejoin primary
    0:02:01.053  -- primary hears of epoch 2 and steps down
    0:02:07.025  -- witness grants epoch 3 to primary
    0:02:07.075  -- primary takes command in epoch 3
    0:02:07.075  -- primary steers to 12.0 °C
    0:02:08.009  -- standby hears of epoch 3 and steps down
    0:05:00.000  14.22 °C [############........] 2 open, primary in command, target 12.0 °C
    0:10:00.000  11.82 °C [##########..........] 0 open, primary in command, target 12.0 °C
    0:15:00.000  11.70 °C [##########..........] 0 open, primary in command, target 12.0 °C

    Faults:    4
    Messages:  5,274 sent, 261 lost, 0 delayed, 0 repeated
    Epochs:    3 granted
    Orders:    1,666 obeyed, 0 late or repeated, 0 refused for an old epoch
    Gap:       at most 61.1 s with no order obeyed
    Targets:   1 given, 1 took effect, 0 overtaken, 0 unmet, longest wait 4.1 s
    Beer:      11.68 to 18.41 °C, never overheated

    """)
}

test "a superseded commander that rejoins makes way, though its successor is swapped"
    with scenarios {
  arguments = "{calm} --duration 15m --every 5m '1m isolate primary' '1m cut standby upper-valve' "
    + "'1m cut standby lower-valve' '62s target 12' '2m rejoin primary' "
    + "'2m rejoin standby' '2m replace standby'"
  expect_transcript(arguments, """
    0:00:00.000  18.00 °C [################....] 0 open, nobody in command, target 18.0 °C
    0:00:00.027  -- witness grants epoch 1 to primary
    0:00:00.035  -- primary takes command in epoch 1
    0:01:00.000  !! isolate primary
    0:01:00.000  !! cut standby upper-valve
    0:01:00.000  !! cut standby lower-valve
    0:01:02.000  !! target 12.0 °C
    0:01:05.012  -- witness grants epoch 2 to standby
    0:01:05.042  -- standby takes command in epoch 2
    0:01:06.043  -- witness records target 12.0 °C
    0:01:06.045  -- standby steers to 12.0 °C
    0:02:00.000  !! rejoin primary
    0:02:00.000  !! rejoin standby
    0:02:00.000  !! replace standby
    0:02:01.072  -- primary hears of epoch 2 and steps down
    0:02:07.001  -- witness grants epoch 3 to primary
    0:02:07.019  -- primary takes command in epoch 3
    0:02:07.019  -- primary steers to 12.0 °C
    0:05:00.000  14.22 °C [############........] 2 open, primary in command, target 12.0 °C
    0:10:00.000  11.82 °C [##########..........] 0 open, primary in command, target 12.0 °C
    0:15:00.000  11.70 °C [##########..........] 0 open, primary in command, target 12.0 °C

    Faults:    6
    Messages:  5,260 sent, 243 lost, 0 delayed, 0 repeated
    Epochs:    3 granted
    Orders:    1,666 obeyed, 0 late or repeated, 0 refused for an old epoch
    Gap:       at most 61.1 s with no order obeyed
    Targets:   1 given, 1 took effect, 0 overtaken, 0 unmet, longest wait 4.1 s
    Beer:      11.68 to 18.41 °C, never overheated

    """)
}

test "a target takes effect though the newest epoch's holder died unheard" with scenarios {
  arguments = "{calm} --duration 10m --every 5m '1m isolate primary' '65.5s crash standby' "
    + "'65.5s rejoin primary' '2m target 12'"
  expect_transcript(arguments, """
    0:00:00.000  18.00 °C [################....] 0 open, nobody in command, target 18.0 °C
    0:00:00.027  -- witness grants epoch 1 to primary
    0:00:00.035  -- primary takes command in epoch 1
    0:01:00.000  !! isolate primary
    0:01:05.012  -- witness grants epoch 2 to standby
    0:01:05.042  -- standby takes command in epoch 2
    0:01:05.500  !! crash standby
    0:01:05.500  !! rejoin primary
    0:01:07.075  -- primary hears of epoch 2 and steps down
    0:01:13.030  -- witness grants epoch 3 to primary
    0:01:13.045  -- primary takes command in epoch 3
    0:02:00.000  !! target 12.0 °C
    0:02:00.043  -- witness records target 12.0 °C
    0:02:00.076  -- primary steers to 12.0 °C
    0:05:00.000  14.01 °C [############........] 2 open, primary in command, target 12.0 °C
    0:10:00.000  12.01 °C [##########..........] 0 open, primary in command, target 12.0 °C

    Faults:    3
    Messages:  3,554 sent, 22 lost, 0 delayed, 0 repeated
    Epochs:    3 granted
    Orders:    1,174 obeyed, 0 late or repeated, 0 refused for an old epoch
    Gap:       at most 7.0 s with no order obeyed
    Targets:   1 given, 1 took effect, 0 overtaken, 0 unmet, longest wait 0.1 s
    Beer:      11.69 to 18.32 °C, never overheated

    """)
}
