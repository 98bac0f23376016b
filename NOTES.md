# Notes

## Open questions about the spec
- **Does the primary take command back when it returns?** The spec doesn't say. Here it doesn't:
  whoever is in command stays there, since each handover leaves the tank unattended for a moment.
- **What happens when the witness is down?** The controller in command carries on. If that one dies
  too, or merely restarts, nobody takes over and the beer may overheat, because the spec puts the
  vote first.
- **Should a commander give way to a partner that reaches no valve?** Here it steps down on hearing of
  any newer epoch. If it can't reach the witness it never gets command back, and the beer overheats
  though it could have carried on. It could instead stay until a valve refuses it, at the price of
  both claiming command for longer. To see it, run with `--duration 15m '1m cut primary witness'
  '1m cut standby upper-valve' '1m cut standby lower-valve' '2m cut primary standby'
  '2m10s mend primary standby'`.
- **How bad a network must it ride out?** The waits are fixed at 5 s. With `--delay 100`, two healthy
  controllers swap command about once a minute, though the beer stays cool. With `--loss 90`, or
  `--delay 100 --max-delay 30m`, the beer sometimes overheats while the nodes can still reach each
  other. Longer waits would mean fewer swaps and a slower takeover, and sending each message several
  times would help against loss.
- **What survives a crash?** Each node has a small disk, which is written before the node sends
  anything and is never lost. Nodes don't lie, and the network doesn't alter messages.

## Rules that must always hold
1. A controller never takes command without the witness's vote, however long its partner has been
   silent.
2. The witness never gives one epoch to both controllers, and its epochs only go up, even across
   restarts.
3. Every valve order carries its sender's epoch, and a valve that has seen a newer epoch refuses
   every older one, even across restarts.
4. When the controller in command dies and the others can still reach each other, its partner takes
   over, and the beer doesn't overheat.
5. The same command line always gives the same run.

## Other rules
- At the start, the primary asks for epoch 1 at once, and the standby waits 5 s. Otherwise the two
  are alike.
- A controller that restarts never resumes its epoch. It listens for 5 s, and then asks for a new one.
- A witness that restarts grants no new epoch for 5 s, in case the holder is alive.
- A heartbeat or a renewal that's repeated, or older than one already heard, is no sign of life.
  A node that restarts forgets which ones it has heard.
- A dead controller's delayed messages count like any others. They can put off the takeover, and its
  request can even win it an epoch, which its partner then replaces.
- A controller whose last five beats are all unanswered keeps sending orders, but stops its heartbeats
  and renewals, so that its partner can take over. A receipt for an earlier beat or an older epoch is
  no answer, so this also happens when the valves' receipts take over 5 s to come back.
- A replaced controller that's cut off still thinks it's in command, and a valve obeys it only until
  it hears from the new one. A reading shows what the controllers think: "both claim command", or the
  old one's name alone if the new one is down.
- The valves are ordered open above 18.3 °C and shut below 17.7 °C. Either one can cool the tank
  alone. Each controller reads the true temperature from its own probe.
- A valve shuts when it crashes, and after 30 s with no new order, so that one that's cut off can't
  chill the beer for good. With both shut, the beer overheats in about seven minutes.
- A message takes 1 to 50 ms, plus any delay. It's dropped if, as it arrives, its link is cut or its
  recipient is down. The totals count the first as lost, and not the second.
- A repeated message counts once as sent, but each copy can count as delayed, or as lost at a cut
  link. So those totals can be more than the number sent.
- The report's gap includes the time before the first order that's obeyed and after the last, and is
  rounded up to a tenth of a second.
- A cut stops both directions. `rejoin` mends all of a node's links, however they were cut.
- `restart` reboots a node that's running. Faults with the same time happen in the order given, and
  one that's after the run's end is refused.
- `--chaos` starts a trouble about every 30 s, and undoes it within 45 s. It may also undo a fault
  that was given by hand.
