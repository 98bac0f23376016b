# Fermenter controller failover pair

Two controllers keep a fermentation tank at 18 °C by opening and shutting two cooling valves. A
witness decides which is in command by granting it an epoch, and the valves refuse orders from older
epochs. This program runs all five nodes on a simulated network that loses, delays and repeats
messages, and crashes them as you ask. The same command line always gives the same run.

## Running it
Build it with `stet build`, which writes tmp/main.

    $ tmp/main --duration 3m '1m crash primary'
    0:00:00.000  18.00 °C [####................] 0 open, nobody in command
    0:00:00.027  -- witness grants epoch 1 to primary
    0:00:00.035  -- primary takes command in epoch 1
    0:00:30.000  18.29 °C [#####...............] 2 open, primary in command
    0:01:00.000  !! crash primary
    0:01:00.000  17.74 °C [###.................] 0 open, nobody in command
    0:01:05.006  -- witness grants epoch 2 to standby
    0:01:05.035  -- standby takes command in epoch 2
    0:01:30.000  18.07 °C [####................] 0 open, standby in command
    0:02:00.000  18.07 °C [####................] 2 open, standby in command
    0:02:30.000  17.81 °C [###.................] 0 open, standby in command
    0:03:00.000  18.14 °C [#####...............] 0 open, standby in command

    Faults:    1
    Messages:  1,039 sent, 63 lost, 41 delayed, 44 repeated
    Epochs:    2 granted
    Orders:    319 obeyed, 20 late or repeated, 0 refused for an old epoch
    Gap:       at most 7.0 s with no order obeyed
    Beer:      17.64 to 18.32 °C, never overheated

A fault is a time, then `crash`, `restart`, `isolate` or `rejoin` and a node, or `cut` or `mend` and
the two ends of a link. The nodes are `primary`, `standby`, `witness`, `upper-valve` and
`lower-valve`. `--help` lists the options.

    # A replaced primary reaches a valve again, and is refused.
    tmp/main '1m isolate primary' '2m mend primary upper-valve'

    # With no witness there's no takeover, and the beer overheats.
    tmp/main '1m crash witness' '1m crash primary'

    # Random crashes and cuts, on a bad network.
    tmp/main --chaos --seed 7 --loss 30 --repeat 20 --delay 20 --duration 1h

    # Every message of an election.
    tmp/main --messages --duration 3s

It exits with 0, or with 1 if the beer passed 22 °C, 2 for a wrong command line, and 3 if output was
lost.

## How it works
| Node | Its rules | On its disk |
|-|-|-|
| [Controller](src/controller.stet) | In command, it sends orders to the valves, a heartbeat to its partner and a renewal to the witness, each second. Otherwise it asks for the next epoch after 5 s without a heartbeat. It steps down when it hears of a newer epoch. | the newest epoch it knows of |
| [Witness](src/witness.stet) | It grants a new epoch only after 5 s without a renewal from the last one's holder. | the newest epoch, and its holder |
| [Valve](src/valve.stet) | It obeys an order only if that's newer than the last it obeyed. | that order's epoch and beat |

[src/cluster.stet](src/cluster.stet) joins them to the network, and states the rules that span nodes.
[NOTES.md](NOTES.md) has the choices that the spec left open.

## What's proved
These hold after any sequence of lost, delayed and repeated messages, cut links, crashes and
restarts, whatever the timing. They take it that a node writes its disk before it replies, and that
the disk survives.
- A controller is only ever in command of an epoch that the witness voted it, and every order
  carries an epoch that was voted to its sender.
- The witness never votes one epoch to both controllers, and its epoch never goes down. So the two
  controllers never give orders in the same epoch.
- A valve never forgets an epoch that it has seen. It refuses every order from an older one, and
  such an order doesn't move it.
- No valve has seen an epoch that the witness hasn't reached, so the next one is never too old.

The single steps of a takeover are proved too. A controller whose wait is over asks for the next
epoch, the witness grants a new epoch once its own wait is over, a new vote puts a controller in
command, it then orders both valves open if the beer is warm, and a valve obeys any newer order.

## What's only tested
- **That those steps add up to a takeover in time.** After generated crashes and cuts, both valves
  obey the survivor within 10 s if no message is lost or delayed. With 20% lost and 10% delayed by
  up to 10 s, they do within a minute on each of 200 seeds. A network that loses enough can hold off
  a takeover for any length of time.
- That the beer stays cool, including through a simulated month of `--chaos`.
- The timeouts' lengths, the network's rates, the tank, the command line and the report.
- That a run repeats exactly. The compiler also checks that the simulation reads no real clock and
  no outside randomness.
