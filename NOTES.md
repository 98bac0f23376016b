# Notes

## Open questions about the spec
None.

## Rules that must always hold
1. A controller never takes command without the witness's vote, however long its partner has been
   silent.
2. The witness never gives one epoch to both controllers, and its epochs only go up, even across
   restarts.
3. Every valve order carries its sender's epoch, and a valve that has seen a newer epoch refuses
   every older one, even across restarts.
4. When the controller in command dies and the others can still reach each other, its partner takes
   over, and the beer doesn't overheat.
5. The same command line always gives the same run.
6. Once a target has taken effect, whoever wins a later epoch steers to it or a newer one, and no
   valve ever obeys an order made for an older target than one it has already obeyed. That's so
   whatever crashes, or is lost, delayed or repeated.
7. A controller only ever steers to the starting 18.0 °C, or to a target that the brewer gave and the
   witness recorded.
8. While nothing is lost or delayed, and the newest epoch's commander stays in touch with the witness
   and a valve, it steers to its saved target, or a newer one, within 3 s.
9. A swap changes no other node, and no link.
10. A spare only ever offers the witness a target that was given after it was fitted.
11. A spare never commands an epoch that was granted before it was fitted, or to another unit.
12. While nothing is lost or delayed, a superseded commander that stays in touch with the witness and a
    valve steps down within 3 s.
13. A denial never unseats the newest epoch's commander.

## Other rules
- Each node has a small disk, which is written before the node sends anything. It's only lost
  when a controller is swapped for a spare. Nodes don't lie, and the network doesn't alter messages.
- Whoever is in command stays there. The primary doesn't take command back when it returns.
- While the witness is down, the controller in command carries on. If that one dies too, or merely
  restarts, nobody takes over and the beer may overheat.
- A commander steps down on hearing of any newer epoch, even if its partner reaches no valve. If it
  can't reach the witness it never gets command back, and the beer may overheat.
- Each renewal from an older epoch, even a late or repeated one, gets one denial at once, the same
  message that a request gets. It gets no reply if the newest epoch went to the sender's own name.
  Either way it records no target, and is no sign of life.
- A controller treats every denial alike. So a superseded commander steps down even if its successor is
  dead, and the valves get no orders for the few seconds of a new election. That fits in a takeover's
  usual 10 s.
- The waits are fixed at 5 s, however bad the network is. With `--delay 100`, two healthy controllers
  swap command about once a minute. With `--loss 90`, or `--delay 100 --max-delay 30m`, the beer
  sometimes overheats while the nodes can still reach each other.
- At the start, the primary asks for epoch 1 at once, and the standby waits 5 s. Otherwise the two
  are alike.
- A controller that restarts never resumes its epoch. It listens for 5 s, and then asks for a new one.
- A witness that restarts grants no new epoch for 5 s, in case the holder is alive.
- A heartbeat or a renewal that's repeated, or older than one already heard, is no sign of life.
  A node that restarts forgets which ones it has heard.
- A dead controller's delayed messages count like any others. They can put off the takeover, and its
  request can even win it an epoch, which its partner then supersedes.
- A controller whose last five beats are all unanswered keeps sending orders, but stops its heartbeats
  and renewals, so that its partner can take over. A receipt for an earlier beat or an older epoch is
  no answer, so this also happens when the valves' receipts take over 5 s to come back.
- A superseded controller that's cut off still thinks it's in command, and a valve obeys it only until
  it hears from the new one. A reading shows what the controllers think: "both claim command", or the
  old one's name alone if the new one is down.
- The valves are ordered open above the steered target plus 0.3 °C, and shut below it minus 0.3 °C.
  Either one alone can cool the tank to about 12.9 °C, so a colder target needs both. Each controller
  reads the true temperature from its own probe.
- A valve shuts when it crashes, and after 30 s with no new order, so that one that's cut off can't
  chill the beer for good. With both shut, beer at 18 °C overheats in about seven minutes.
- A message takes 1 to 50 ms, plus any delay. It's dropped if, as it arrives, its link is cut or its
  recipient is down. The totals count the first as lost, and not the second.
- A repeated message counts once as sent, but each copy can count as delayed, or as lost at a cut
  link. So those totals can be more than the number sent.
- The report's gap includes the time before the first order that's obeyed and after the last, and is
  rounded up to a tenth of a second.
- A cut stops both directions. `rejoin` mends all of a node's links, however they were cut.
- `restart` reboots a node that's running. Faults with the same time happen in the order given, and
  one that's after the run's end is refused.
- `--chaos` starts a trouble about every 30 s, and undoes it within 45 s. It may also undo a fault
  that was given by hand.

### Targets
- A target is from 10 to 21 °C, in digits with at most one decimal, so `12.` and `+12` are refused.
  It follows the faults' rules for time and order, but isn't counted as one. `--chaos` gives none.
- Of two targets, the one that happens later is newer, even with the same value. Runs start at 18.0,
  which is older than all. A target of 18.0 that the brewer gives is like any other.
- The brewer's panel is wired to both controllers, apart from the network. Each that's running saves
  the target on its disk. If both are down, the target is reported as missed.
- A commander's renewals carry its saved target while that's newer than the one it steers to.
- A controller that isn't in command doesn't pass on a target. One that only it has saved stays unmet
  until it takes over, which may be days later, and then takes effect.
- 21 °C is the warmest target, though it leaves only about 75 s without cooling. A takeover fits in
  that, but a long outage of the witness or a very bad network doesn't.
- The witness heeds such a renewal, even a late or repeated one, only from its newest epoch. It saves
  the target if that's newer than its record, and either way confirms its record.
- A commander steers to a confirmed target that's newer than its present one. Other controllers
  ignore confirmations.
- Every vote carries the witness's record, and a controller that takes command steers to that. The
  report says so each time, except for the starting 18.0.
- A target takes effect when a controller first steers to it. If a newer one takes effect first, it's
  overtaken, even if it was missed or a superseded controller steers to it later. The rest are unmet.
- In a run that's given any target, each reading ends with the newest that has taken effect, the
  gauge spans 2 to 22 °C, `--messages` shows the targets that votes and renewals carry, and the totals
  count the targets. Their longest wait is among those that took effect, rounded up like the gap.
- A stretch astray is judged from beat to beat, on the unrounded temperature, whatever `--every` is.
  Exactly 1 °C off isn't astray, and the starting 18.0 counts as a target. A new temperature ends a
  stretch, but not the same one given again, or one that's changed back before any beat sees it.

### Spares
- `replace` swaps a controller for a spare, whether it's running or down, any number of times. It's a
  fault like the others, but `--chaos` never does it, and it's refused for the witness or a valve.
  Elsewhere in these notes, a "superseded" controller is one whose epoch is no longer the newest.
- A spare runs at once, with no epoch and no saved target. It listens for 5 s, even as the primary at
  0s, and then asks for the epoch after the newest that it has heard of.
- It has the old unit's name and links. Cuts stay, and messages on their way to or from that name
  still arrive. The swap sends nothing, and its `!!` line is all that it adds to the report.
- Each unit has a number built in, apart from its disk, which its requests and the witness's votes
  carry. It's never printed. Rules 4 and 6 need it, or a spare could be voted the old unit's epoch.
- The witness grants an epoch to one unit. To a spare that asks for the old unit's epoch, it sends a
  denial, as it would to the partner.
- A vote for the old unit only tells the spare of that epoch, even if the old unit never got it.
- A target that only the old unit had saved goes with it, and isn't reported as missed. But if that
  unit's renewal is already on its way, the witness may still record the target.
