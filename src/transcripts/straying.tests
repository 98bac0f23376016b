// Whole runs in which the beer stays far from its target.
import server/scenarios
import ../main { calm, expect_transcript }

test "the totals say when two commanders keep the beer from its target" with scenarios {
  arguments = "{calm} --duration 1d --every 12h '10s target 10' '30m isolate primary' "
    + "'30m mend primary upper-valve' '30m cut standby upper-valve' '40m target 20'"
  expect_transcript(arguments, """
    0:00:00.000  18.00 °C [################....] 0 open, nobody in command, target 18.0 °C
    0:00:00.027  -- witness grants epoch 1 to primary
    0:00:00.035  -- primary takes command in epoch 1
    0:00:10.000  !! target 10.0 °C
    0:00:10.006  -- witness records target 10.0 °C
    0:00:10.017  -- primary steers to 10.0 °C
    0:30:00.000  !! isolate primary
    0:30:00.000  !! mend primary upper-valve
    0:30:00.000  !! cut standby upper-valve
    0:30:05.026  -- witness grants epoch 2 to standby
    0:30:05.066  -- standby takes command in epoch 2
    0:30:05.066  -- standby steers to 10.0 °C
    0:40:00.000  !! target 20.0 °C
    0:40:00.030  -- witness records target 20.0 °C
    0:40:00.067  -- standby steers to 20.0 °C
    12:00:00.000  12.86 °C [###########.........] 1 open, both claim command, target 20.0 °C
    24:00:00.000  12.86 °C [###########.........] 1 open, both claim command, target 20.0 °C

    Faults:    3
    Messages:  856,778 sent, 422,988 lost, 0 delayed, 0 repeated
    Epochs:    2 granted
    Orders:    172,792 obeyed, 0 late or repeated, 0 refused for an old epoch
    Gap:       at most 1.1 s with no order obeyed
    Targets:   2 given, 2 took effect, 0 overtaken, 0 unmet, longest wait 0.1 s
    Astray:    over 1 °C from target 20.0 °C, 0:40:01.000 to 24:00:00.000
    Beer:      9.69 to 18.13 °C, never overheated

    """)
}

test "a new temperature ends a stretch astray, and the same one again doesn't" with scenarios {
  arguments = "{calm} --duration 3h --every 1h '1m cut primary lower-valve' '2m target 10' "
    + "'40m target 11' '1h target 11' '100m target 20'"
  expect_transcript(arguments, """
    0:00:00.000  18.00 °C [################....] 0 open, nobody in command, target 18.0 °C
    0:00:00.027  -- witness grants epoch 1 to primary
    0:00:00.035  -- primary takes command in epoch 1
    0:01:00.000  !! cut primary lower-valve
    0:02:00.000  !! target 10.0 °C
    0:02:00.002  -- witness records target 10.0 °C
    0:02:00.009  -- primary steers to 10.0 °C
    0:40:00.000  !! target 11.0 °C
    0:40:00.006  -- witness records target 11.0 °C
    0:40:00.009  -- primary steers to 11.0 °C
    1:00:00.000  !! target 11.0 °C
    1:00:00.000  12.87 °C [###########.........] 1 open, primary in command, target 11.0 °C
    1:00:00.042  -- witness records target 11.0 °C
    1:00:00.074  -- primary steers to 11.0 °C
    1:40:00.000  !! target 20.0 °C
    1:40:00.007  -- witness records target 20.0 °C
    1:40:00.028  -- primary steers to 20.0 °C
    2:00:00.000  20.18 °C [##################..] 0 open, primary in command, target 20.0 °C
    3:00:00.000  19.71 °C [##################..] 0 open, primary in command, target 20.0 °C

    Faults:    1
    Messages:  54,064 sent, 10,740 lost, 0 delayed, 0 repeated
    Epochs:    1 granted
    Orders:    10,858 obeyed, 0 late or repeated, 0 refused for an old epoch
    Gap:       at most 1.1 s with no order obeyed
    Targets:   4 given, 4 took effect, 0 overtaken, 0 unmet, longest wait 0.1 s
    Astray:    over 1 °C from target 11.0 °C, 0:40:01.000 to 1:40:00.000
    Beer:      12.86 to 20.32 °C, never overheated

    """)
}

test "a stretch astray that's a second short of 30 minutes isn't reported" with scenarios {
  arguments = "{calm} --duration 32m --every 16m '1m cut primary lower-valve' '2m target 10'"
  expect_transcript(arguments, """
    0:00:00.000  18.00 °C [################....] 0 open, nobody in command, target 18.0 °C
    0:00:00.027  -- witness grants epoch 1 to primary
    0:00:00.035  -- primary takes command in epoch 1
    0:01:00.000  !! cut primary lower-valve
    0:02:00.000  !! target 10.0 °C
    0:02:00.002  -- witness records target 10.0 °C
    0:02:00.009  -- primary steers to 10.0 °C
    0:16:00.000  14.09 °C [############........] 1 open, primary in command, target 10.0 °C
    0:32:00.000  13.09 °C [###########.........] 1 open, primary in command, target 10.0 °C

    Faults:    1
    Messages:  9,661 sent, 1,860 lost, 0 delayed, 0 repeated
    Epochs:    1 granted
    Orders:    1,978 obeyed, 0 late or repeated, 0 refused for an old epoch
    Gap:       at most 1.1 s with no order obeyed
    Targets:   1 given, 1 took effect, 0 overtaken, 0 unmet, longest wait 0.1 s
    Beer:      13.09 to 18.32 °C, never overheated

    """)
}

test "a stretch astray of exactly 30 minutes is reported" with scenarios {
  arguments = "{calm} --duration 32m1s --every 16m '1m cut primary lower-valve' '2m target 10'"
  expect_transcript(arguments, """
    0:00:00.000  18.00 °C [################....] 0 open, nobody in command, target 18.0 °C
    0:00:00.027  -- witness grants epoch 1 to primary
    0:00:00.035  -- primary takes command in epoch 1
    0:01:00.000  !! cut primary lower-valve
    0:02:00.000  !! target 10.0 °C
    0:02:00.002  -- witness records target 10.0 °C
    0:02:00.009  -- primary steers to 10.0 °C
    0:16:00.000  14.09 °C [############........] 1 open, primary in command, target 10.0 °C
    0:32:00.000  13.09 °C [###########.........] 1 open, primary in command, target 10.0 °C

    Faults:    1
    Messages:  9,666 sent, 1,861 lost, 0 delayed, 0 repeated
    Epochs:    1 granted
    Orders:    1,979 obeyed, 0 late or repeated, 0 refused for an old epoch
    Gap:       at most 1.1 s with no order obeyed
    Targets:   1 given, 1 took effect, 0 overtaken, 0 unmet, longest wait 0.1 s
    Astray:    over 1 °C from target 10.0 °C, 0:02:01.000 to 0:32:01.000
    Beer:      13.09 to 18.32 °C, never overheated

    """)
}
