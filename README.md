# Fermenter controller failover pair

This program simulates the controls of a brewery's fermentation tank, so that you can see what happens
to the beer when they fail. Two controllers, a primary and a standby, hold the beer at the brewer's
target by opening and shutting two cooling valves. A witness decides which controller is in command.
These five nodes talk over a network that loses, delays and repeats messages, and they crash when you
tell them to. The same command line always gives the same run.

A few words have a meaning of their own here:
- An **epoch** is a numbered term of command, which the witness grants by a **vote**. The controller
  that gets it is the **commander**, and the valves refuse orders from older epochs.
- A **beat** is a controller's turn to act, which comes once a second. On each beat, a commander sends
  **orders** to the valves, a **heartbeat** to its partner and a **renewal** to the witness.
- A **wait** is the 5 s of silence that a controller needs before it asks for an epoch, or the witness
  before it grants the next.
- A commander is **superseded** once a newer epoch is granted, and steps down when it hears so.
  SPEC.md calls that "replaced", but here to **replace** a controller is to swap it for a spare.

## Running it
This builds the program, and crashes the primary one minute into a three-minute run.

    $ stet build
    $ tmp/main --duration 3m '1m crash primary'
    0:00:00.000  18.00 °C [####................] 0 open, nobody in command
    0:00:00.027  -- witness grants epoch 1 to primary
    0:00:00.035  -- primary takes command in epoch 1
    0:00:30.000  18.29 °C [#####...............] 2 open, primary in command
    0:01:00.000  !! crash primary
    0:01:00.000  17.74 °C [###.................] 0 open, nobody in command
    0:01:05.006  -- witness grants epoch 2 to standby
    0:01:05.035  -- standby takes command in epoch 2
    0:01:30.000  18.07 °C [####................] 0 open, standby in command
    0:02:00.000  18.07 °C [####................] 2 open, standby in command
    0:02:30.000  17.81 °C [###.................] 0 open, standby in command
    0:03:00.000  18.14 °C [#####...............] 0 open, standby in command

    Faults:    1
    Messages:  1,039 sent, 63 lost, 41 delayed, 44 repeated
    Epochs:    2 granted
    Orders:    319 obeyed, 20 late or repeated, 0 refused for an old epoch
    Gap:       at most 7.0 s with no order obeyed
    Beer:      17.64 to 18.32 °C, never overheated

Each line of the timeline begins with the simulated time. A line with `!!` is a fault or a target that
was given to the run, and one with `--` tells what the nodes did. The others are readings. A reading
gives the beer's temperature, a gauge of it from 17 to 22 °C, the number of open valves, and which
controller thinks that it's in command. In the totals, Gap is the longest time in which no valve obeyed
an order, which here is the takeover.

The program exits with 0, or with 1 if the beer overheated by passing 22 °C, 2 for a wrong command line,
and 3 if output was lost. A closed pipe, as with `| head`, ends it quietly with 141.

### Faults and targets
Each argument in quotes is a time and an action. The nodes are `primary`, `standby`, `witness`,
`upper-valve` and `lower-valve`.

| Action | What it does |
|-|-|
| `crash NODE`, `restart NODE` | Stops a node, or starts it afresh even if it's running. It keeps only its disk. |
| `cut NODE NODE`, `mend NODE NODE` | Cuts or mends a link, in both directions. |
| `isolate NODE`, `rejoin NODE` | Cuts all of a node's links, or mends them however they were cut. |
| `replace CONTROLLER` | Swaps a controller, running or down, for a spare with a blank disk. The spare starts at once with a full wait, and has the old unit's name and links, even cut ones. |
| `target 12.5` | Asks for a temperature from 10 to 21 °C, with at most one decimal. Runs start at 18 °C. |

Each running controller saves a target, but none steers to it until the witness has recorded it. It
**takes effect** when a controller first steers to it, is **overtaken** if a newer one gets there first,
and is otherwise **unmet**. In a run that's given a target, the gauge spans 2 to 22 °C, each reading ends
with the newest target that has taken effect, and the totals count the targets. An **Astray** line then
gives the longest stretch in which the beer stayed over 1 °C from that target, if that was 30 minutes
or more.

`--help` lists the options. Here are some runs to try.

    # A new target outlives a failover.
    tmp/main '1m target 12.5' '90s crash primary'

    # A superseded primary reaches a valve again, and is refused.
    tmp/main '1m isolate primary' '2m mend primary upper-valve'

    # Nodes crash and links are cut at random, on a bad network.
    tmp/main --chaos --seed 7 --loss 30 --repeat 20 --delay 20 --duration 1h

    # This shows every message of an election.
    tmp/main --messages --duration 3s

## Warnings for the brewer
### The beer can overheat
- **There's no takeover while the witness is down, so don't swap or restart the commander then.** It
  carries on only as long as it keeps running, and after that the valves shut. The run
  `--duration 20m '1m crash witness' '2m replace primary'` passes 26 °C. Bring the witness back first,
  and see that it can reach a controller that reaches the valves.
- **A witness that keeps rebooting within 5 s blocks a takeover,** though it never seems to be down.
  Each restart begins its wait again.
- **A commander steps down even for a partner that reaches no valve.** If it can't reach the witness,
  it never gets command back.
- **A very bad network can hold off a takeover for any length of time,** since the waits are fixed.
  With `--loss 90`, or `--delay 100 --max-delay 30m`, the beer sometimes overheats with every link whole.
- **A target of 21 °C leaves only about 75 s to spare** if the cooling stops, since the limit is 22 °C
  whatever the target. A takeover fits in that, but a long outage or `--chaos` may not.

### The beer can miss its target
- **If a target stays unmet, give it again.** The commander may have been down when it was given, and a
  controller that isn't in command doesn't pass it on. Or the only unit that saved it may have been
  swapped for a spare.
- **A swap can set off an old unmet target,** and so can any other takeover. A partner that saved it
  steers to it on taking command, even days later. So first give the target that you want now, while
  both controllers are running.
- **A cut between the commander and the witness blocks every target,** however often you give it. The
  commander can't get it recorded, and its heartbeats keep its partner from taking over. The safe cure
  is to mend that link, and the saved target then takes effect. If you can't, restart the commander, but
  only while the witness is up, and the partner is running and can reach both it and the valves.
  Otherwise nobody cools the beer. If the partner missed the target, give it again.
- **One valve alone only gets the beer down to about 12.9 °C.** Reaching one is enough to keep command,
  so a colder target can take effect and never be reached. Mend the link to the other valve.
- **Two commanders can hold a valve each,** if cuts keep one from hearing that it's superseded. It may
  hold its valve open for an old target, and keep the beer at 12.9 °C when you asked for 20. The
  readings say "both claim command", and mending the links cures it.
- **A run with no Astray line may still have gone wrong.** That line misses shorter stretches, however
  many there are. It also misses unmet targets, so look at the Targets line too. Neither line changes
  the exit code.

## What's proved
The proofs assume that a node writes its disk before it replies, and that only a swap loses a disk.
They're about what the nodes do, and not the report of it. None covers a run that panics, as one would
if an epoch or a beat overflowed, and none promises that the beer reaches a target. Unless a rule names
a calm network, it holds after any lost, delayed and repeated messages, cuts, crashes, restarts and
swaps, whatever their timing.

### The spec's four rules
1. **A controller never takes command without the witness's vote.** Every order carries an epoch that
   was voted to its sender.
2. **The witness never gives one epoch to both controllers,** and its epoch never goes down.
3. **A valve that has seen a newer epoch refuses every older one.** It never forgets an epoch, and a
   refused order doesn't move it.
4. **When one controller dies, the other takes over,** if the network is calm and it can reach the
   witness and both valves. Whatever came before, from the ninth beat on it commands the newest epoch,
   and both valves obey it. They're open if the beer is too warm for the target that it steered to as
   that beat began, and shut if it's too cold.

The fourth proof has these limits:
- A **calm** network loses nothing and has no new fault or target, and all that's in flight arrives
  before the next beat, though in any order or twice. The default network isn't that calm, but
  `--loss 0 --delay 0` is.
- The beats are counted from one at which no old message is still in flight, and no wait has more than
  5 s left.
- "Too warm" and "too cold" are whatever the thermostat's code says, and the valves are looked at just
  after each beat's orders. That the limits are 0.3 °C either side of the target, and that a valve
  stays open between beats, is only tested.
- It runs the real nodes in a loop of its own, and doesn't show that a beat's deliveries end. That the
  program's loop takes the same steps is only tested.

### Targets, spares and superseded commanders
- A controller only steers to the starting 18 °C, or to a target that the brewer gave and the witness
  recorded and sent it.
- No failover undoes a target. Once a controller has steered to one, any commander of a later epoch
  steers to it or a newer one. No valve obeys an order for an older target than one it has obeyed.
- A spare only commands an epoch that was granted after it was fitted, and voted to it alone. It only
  offers the witness a target that was given after it was fitted.
- Unless it crashes, restarts or is swapped, a commander keeps its epoch until it's superseded.
- On a calm network, a superseded commander that can reach the witness and one valve gives up its epoch
  within two beats, whether or not its partner is running. This proof also has a loop of its own.

### The smaller steps
- On each beat, and as each message reaches it, a running node acts and sends just what its rules call
  for. That includes passing on, recording and confirming a target, and denying an old epoch's renewal.
- A new epoch is never too old for a valve, and a valve never takes a new order for a repeat.
- A commander stops its heartbeats and renewals just when no valve has answered its last few beats.
- Apart from a restart or a swap, only a new heartbeat starts a controller's wait over, and only a new
  renewal or a new epoch starts the witness's over.
- A fault touches only the node or the links that it names, as the table above says. A node that's down
  stays as it is and sends nothing, and a valve that's down is shut.

## What's only tested
- **A takeover needs at most 10 s** if nothing is lost or delayed, after generated crashes, swaps and
  cuts. If delayed messages are in flight as the network calms down, the 10 s count from the last one's
  arrival. Both valves then obey the survivor's every beat, for the ten minutes that the run goes on.
- **On a network that stays bad, it needs under a minute** and lasts. That's with 20% of messages lost
  and 10% delayed by up to 10 s, on each of 200 seeds.
- **Within 3 s, a commander steers to its saved target, or steps down if it's superseded.** That's if
  nothing is lost or delayed, and it's in touch with the witness and a valve. A superseded survivor's
  orders are for the target in effect within the takeover's 10 s. All are tried after generated faults.
- **The beer stays cool.** In the generated takeovers at 18 °C, it warms by no more than it could in the
  time allowed. At any target it settles within 0.4 °C after a takeover with nothing lost or delayed. It
  doesn't overheat on those 200 seeds, or in a simulated month of `--chaos`.
- The partner takes over from a commander that reaches no valve or is swapped, and one of two spares
  takes over when both controllers are swapped at once.
- Faults, targets, messages and beats happen in order of time, and a run repeats exactly. The compiler
  also checks that the simulation reads no real clock and no outside randomness.
- The timeouts' exact lengths, the network's rates, the tank, the command line and the whole report are
  only tested too.

## Working on it
`stet prove --thorough` checks the proofs, and `stet test --thorough --scripts` runs the tests.
[NOTES.md](NOTES.md) has the rules that must always hold, and the finer ones that this page leaves out.

| In src/ | What's there |
|-|-|
| controller.stet, witness.stet, valve.stet | Each node's rules, and what it keeps on disk |
| cluster.stet, cluster/promises.stet | The code that joins the nodes, and the rules that span them |
| takeover.stet, step_down.stet | The two promises for a calm network |
| proofs/ | The lemmas behind all those promises |
| main.stet, simulation.stet, report.stet | The command line, the simulation's loop and the report |
| runs/, testing/ | Tests of simulated runs by subject, and the helpers and rule checkers that they share |
| transcripts/, warnings.tests | Tests of whole reports, and of the advice above |
