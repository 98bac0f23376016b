# Fermenter controller failover pair

Two controllers keep a fermentation tank at the brewer's target, 18 °C at first, by opening and
shutting two cooling valves. A witness decides which is in command by granting it an epoch, and the
valves refuse orders from older epochs. This program runs all five nodes on a simulated network that
loses, delays and repeats messages, and crashes them as you ask. The same command line always gives
the same run.

## Running it
Build it with `stet build`, which writes tmp/main.

    $ tmp/main --duration 3m '1m crash primary'
    0:00:00.000  18.00 °C [####................] 0 open, nobody in command
    0:00:00.027  -- witness grants epoch 1 to primary
    0:00:00.035  -- primary takes command in epoch 1
    0:00:30.000  18.29 °C [#####...............] 2 open, primary in command
    0:01:00.000  !! crash primary
    0:01:00.000  17.74 °C [###.................] 0 open, nobody in command
    0:01:05.006  -- witness grants epoch 2 to standby
    0:01:05.035  -- standby takes command in epoch 2
    0:01:30.000  18.07 °C [####................] 0 open, standby in command
    0:02:00.000  18.07 °C [####................] 2 open, standby in command
    0:02:30.000  17.81 °C [###.................] 0 open, standby in command
    0:03:00.000  18.14 °C [#####...............] 0 open, standby in command

    Faults:    1
    Messages:  1,039 sent, 63 lost, 41 delayed, 44 repeated
    Epochs:    2 granted
    Orders:    319 obeyed, 20 late or repeated, 0 refused for an old epoch
    Gap:       at most 7.0 s with no order obeyed
    Beer:      17.64 to 18.32 °C, never overheated

A fault is a time, then `crash`, `restart`, `isolate` or `rejoin` and a node, or `replace` and a
controller, or `cut` or `mend` and the two ends of a link. The nodes are `primary`, `standby`,
`witness`, `upper-valve` and `lower-valve`. `--help` lists the options.

    # A primary that has lost command reaches a valve again, and is refused.
    tmp/main '1m isolate primary' '2m mend primary upper-valve'

    # With no witness there's no takeover, and the beer overheats.
    tmp/main '1m crash witness' '1m crash primary'

    # Random crashes and cuts, on a bad network.
    tmp/main --chaos --seed 7 --loss 30 --repeat 20 --delay 20 --duration 1h

    # Every message of an election.
    tmp/main --messages --duration 3s

It exits with 0, or with 1 if the beer passed 22 °C, 2 for a wrong command line, and 3 if output was
lost. A closed pipe, as with `| head`, ends it quietly with 141.

## Changing the target
A target goes among the faults. It's from 10 to 21 °C, with at most one decimal.

    $ tmp/main --duration 3m --every 1m '1m target 12.5' '90s crash primary'
    0:00:00.000  18.00 °C [################....] 0 open, nobody in command, target 18.0 °C
    0:00:00.027  -- witness grants epoch 1 to primary
    0:00:00.035  -- primary takes command in epoch 1
    0:01:00.000  !! target 12.5 °C
    0:01:00.000  17.74 °C [################....] 0 open, primary in command, target 18.0 °C
    0:01:00.020  -- witness records target 12.5 °C
    0:01:00.053  -- primary steers to 12.5 °C
    0:01:30.000  !! crash primary
    0:01:35.019  -- witness grants epoch 2 to standby
    0:01:35.060  -- standby takes command in epoch 2
    0:01:35.060  -- standby steers to 12.5 °C
    0:02:00.000  16.25 °C [##############......] 2 open, standby in command, target 12.5 °C
    0:03:00.000  14.95 °C [#############.......] 2 open, standby in command, target 12.5 °C

    Faults:    1
    Messages:  1,033 sent, 62 lost, 40 delayed, 44 repeated
    Epochs:    2 granted
    Orders:    313 obeyed, 19 late or repeated, 0 refused for an old epoch
    Gap:       at most 7.1 s with no order obeyed
    Targets:   1 given, 1 took effect, 0 overtaken, 0 unmet, longest wait 0.1 s
    Beer:      14.95 to 18.32 °C, never overheated

Each controller that's running saves the target, but none steers to it until the witness has recorded
it. It takes effect when a controller first steers to it, and is overtaken if a newer one gets there
first. In a run with targets, the gauge spans 2 to 22 °C, and not 17 to 22.

**If a target stays unmet, give it again.** The commander may have been down when it was given, and a
controller that isn't in command doesn't pass it on. Or the only unit that saved it may have been
swapped for a spare.

**A cut between the commander and the witness blocks every target,** however often you give it.
`'1m cut primary witness' '2m target 12'` stays at 18 °C, because the primary can't get the target
recorded, and its heartbeats keep the standby from taking over. The safe cure is to mend that link, and
the saved target then takes effect. If you can't, restart the commander, but only while the witness is
up, and the partner is running and can reach both it and the valves. Otherwise nobody cools the beer,
since the restarted controller can't get a vote. If the partner missed the target, give it again.

**One valve alone can only get the beer down to about 12.9 °C,** so a colder target needs both. The
beer overheats above 22 °C whatever the target, so at 21 °C it has only about 75 s to spare if the
cooling stops.

### When the beer strays
A target that "took effect" may still not be reached. So in a run that's given a target, the totals may
have one more line, between Targets and Beer:

    Astray:    over 1 °C from target 20.0 °C, 0:40:01.000 to 24:00:00.000

It gives the first and last beats of the longest stretch in which the beer stayed over 1 °C above or
below the target that a reading would show, or of the earliest in a tie. A change in that target's
temperature ends a stretch. The line is only printed if those beats are 30 minutes or more apart, and
it doesn't change the exit code. These are two of its causes, and mending the links cures both:

    # Two commanders hold a valve each. The superseded one can't hear that it has been superseded, and
    # keeps its valve open for the old target, so the beer sits at 12.86 °C.
    tmp/main --duration 1d '10s target 10' '30m isolate primary' '30m mend primary upper-valve' \
      '30m cut standby upper-valve' '40m target 20'

    # The commander reaches one valve, which is enough to keep command, but not to get to 10 °C.
    tmp/main --duration 1h '1m cut primary lower-valve' '2m target 10'

**A run without this line may still have gone wrong.** It misses shorter stretches, however many there
are. It also misses unmet targets, since the beer is only compared with the one in effect, so look at
the Targets line too.

## Fitting a spare
`replace` swaps a controller for a spare from the shelf, whether it's running or down, and as often as
you like. The witness and the valves have no spares, and `--chaos` replaces nothing.

    $ tmp/main --duration 3m --every 1m '1m crash standby' '2m replace primary'
    0:00:00.000  18.00 °C [####................] 0 open, nobody in command
    0:00:00.027  -- witness grants epoch 1 to primary
    0:00:00.035  -- primary takes command in epoch 1
    0:01:00.000  !! crash standby
    0:01:00.000  17.74 °C [###.................] 0 open, primary in command
    0:02:00.000  !! replace primary
    0:02:00.000  18.09 °C [####................] 2 open, nobody in command
    0:02:05.039  -- witness grants epoch 2 to primary
    0:02:05.059  -- primary takes command in epoch 2
    0:03:00.000  17.91 °C [####................] 2 open, primary in command
    ...

The spare starts at once with a blank disk, so it knows of no epoch, and a target that only the old
unit had saved is gone. It listens for 5 s, and then asks for the epoch after the newest that it has
heard of. It has the old unit's name and cables, so a link that was cut stays cut, and messages that
are on their way still arrive.

**Don't swap or restart the commander while the witness is down.** It carries on without the witness
only as long as it keeps running. After that nobody can take command without a vote, so the valves
shut, and `--duration 20m '1m crash witness' '2m replace primary'` passes 26 °C. Bring the witness back
first, and see that it can reach a controller that reaches the valves.

A spare never carries on in the old unit's epoch, since the valves would take its orders for repeats.
Each unit has a number built in, and a vote is good for that unit alone. So `--messages` may show a
vote that reaches a spare and doesn't put it in command.

## How it works
| Node | Its rules | On its disk |
|-|-|-|
| [Controller](src/controller.stet) | In command, it sends orders to the valves, a heartbeat to its partner and a renewal to the witness, each second. Otherwise it asks for the next epoch after 5 s without a heartbeat. It steps down when it hears of a newer epoch. It steers to the target in its vote, and its renewals carry any newer one that it has saved, until the witness confirms that. | the newest epoch it knows of, and the last target it was given |
| [Witness](src/witness.stet) | It grants a new epoch only after 5 s without a renewal from the last one's holder. It records and confirms targets from that epoch alone, and every vote carries its record. It answers a superseded commander's renewal with a denial. | the newest epoch, the unit that holds it, and the newest target |
| [Valve](src/valve.stet) | It obeys an order only if that's newer than the last it obeyed. | that order's epoch and beat |

[src/cluster.stet](src/cluster.stet) joins them to the network, and states the rules that span nodes.
[NOTES.md](NOTES.md) has the choices that the spec left open.

## What's proved
These hold after any sequence of lost, delayed and repeated messages, cut links, crashes, restarts
and swaps, whatever the timing. They assume that a node writes its disk before it replies, and that
only a swap loses a disk. They're about what the nodes do, and the report of it is only tested. No
proof covers a run that panics, as one would if an epoch or a beat overflowed.

A *beat* is a controller's turn to act, once a second. A *wait* is the 5 s of silence that a
controller needs before it asks for an epoch, or the witness before it grants the next.

**Command**
- A controller is only ever in command of an epoch that the witness voted it, and every order
  carries an epoch that was voted to its sender.
- The witness never votes one epoch to both controllers, and its epoch never goes down. So the two
  controllers never give orders in the same epoch.
- Unless it crashes, restarts or is swapped, a commander keeps its epoch until the witness grants a
  newer one. So no denial unseats the newest epoch's commander.
- The witness answers each renewal from an older epoch with one denial, unless the newest epoch went
  to the sender's own name. That renewal records no target, and is no sign of life.
- Apart from its own restart or swap, only a new heartbeat from its partner starts a controller's wait
  over, and only a new renewal or a new epoch starts the witness's over. A denial or a repeat doesn't.
- A commander stops its heartbeats and renewals when no valve has answered its last few beats, and
  only then. A valve's answer from an older epoch doesn't count.

**Valves**
- A valve never forgets an epoch that it has seen. It refuses every order from an older one, and
  such an order doesn't move it.
- A newly granted epoch is never too old for a valve, and a valve never takes a commander's new order
  for a repeat.

**Faults and messages**
- A crash or a restart leaves a node with only its disk, and touches no other node. A valve is then
  shut, and a controller or the witness begins a full wait. A node that's down stays as it is, and
  sends nothing.
- A swap changes no other node, no link and no message in flight, and sends nothing. The spare is
  running, with a blank disk, and begins a full wait.
- A spare only commands an epoch that was granted after it was fitted, and voted to it and no other
  unit. It only offers the witness a target that was given after it was fitted.
- Each fault cuts or mends just the links that it names.
- On each beat, a controller sends just the messages that its rules call for. When a message arrives,
  its recipient acts on it and sends any reply that's due, unless it's down or the link is cut.

**Targets**
- A controller only steers to the starting 18.0 °C, or to a target that the brewer gave and the
  witness recorded and sent it.
- Once a controller has steered to a target, any commander of a later epoch steers to that target or
  a newer one. No valve obeys an order made for an older target than one it has already obeyed.
- Every controller that's running saves a new target, and a commander's renewals carry it until it
  steers to that or a newer one. The witness records and confirms it for its newest epoch alone, and
  the commander steers to it on hearing so.

**These don't promise that the beer reaches a target, even one that "took effect".** Its commander
may not reach both valves, and a superseded one that's cut off from the witness may still hold a valve.

**The takeover** is proved in [src/takeover.stet](src/takeover.stet), for a calm network. Say that one
controller is down, and the other is running and can reach the witness and both valves. Whatever came
before, on the ninth beat and on every one after it, the survivor commands the newest epoch and both
valves obey it. They're open if the beer is too warm for the target that it steered to as that beat
began, and shut if it's too cold. That proof has these limits:
- The beats are counted from one at which no old message is still in flight, and no wait has more than
  5 s left.
- From then on there's no new fault or target, nothing is lost, and each beat's messages and replies
  arrive before the next beat. They may come in any order, or twice. The default network isn't that
  calm, but `--loss 0 --delay 0` is.
- "Too warm" and "too cold" are whatever the thermostat's code says, and the valves are looked at just
  after each beat's orders. That the limits are 0.3 °C either side of the target, and that a valve
  stays open between beats, is only tested.
- It runs the real nodes in a loop of its own, and doesn't show that a beat's deliveries end. That the
  program's loop takes the same steps is only tested.

**A superseded commander gives up its epoch within two beats,** if it can reach the witness and one valve.
That's proved in [src/step_down.stet](src/step_down.stet), whatever came before, and whether or not its
partner is running. It too has a loop of its own, with no new fault or target, in which nothing is lost
and all that's in flight arrives before the next beat.

## What's only tested
- **The takeover's time in seconds.** After generated crashes, swaps and cuts, both valves obey the
  survivor within 10 s if no message is lost or delayed. If delayed messages are still in flight when
  the network calms down, they do within 10 s of the last one's arrival. In both cases the survivor
  then keeps its epoch for the ten minutes that the run goes on, and the valves obey every beat.
- **A takeover on a network that stays bad.** With 20% lost and 10% delayed by up to 10 s, it takes
  under a minute and lasts, on each of 200 seeds. A network that loses or delays enough can hold off
  a takeover for any length of time.
- **That a target takes effect within 3 s,** if nothing is lost or delayed and the newest epoch's
  commander is in touch with the witness and a valve. It's tried after generated crashes and cuts.
- **A superseded commander's time in seconds.** If nothing is lost or delayed and it's in touch with the
  witness and a valve, it steps down within 3 s. If it's the survivor, its orders are for the target in
  effect within the takeover's 10 s. Both are tried after generated crashes, swaps, cuts and targets.
- **That the beer stays cool.** In the generated takeovers at 18 °C it warms by no more than it could
  in the time allowed, and settles between 17.6 and 18.4 °C. It doesn't overheat on those 200 seeds,
  or in a simulated month of `--chaos`. At other targets, up to 21 °C, it stays within 0.4 °C of the
  target after a takeover with nothing lost or delayed. At 21 °C, `--chaos` can overheat it.
- That the partner takes over from a commander that's alive but reaches no valve, or from one that's
  swapped for a spare, and that one of two spares takes over when both are swapped at once.
- That faults, targets, messages and beats happen in order of time.
- The timeouts' exact lengths, the network's rates, the tank, the command line and the report,
  including its count of targets and its Astray line.
- That a run repeats exactly. The compiler also checks that the simulation reads no real clock and
  no outside randomness.
