# Notes

## Open questions about the spec
None.

## Rules that must always hold
1. A controller never takes command without the witness's vote, however long its partner has been
   silent.
2. The witness never gives one epoch to both controllers, and its epochs only go up, even across
   restarts.
3. Every valve order carries its sender's epoch, and a valve that has seen a newer epoch refuses
   every older one, even across restarts.
4. When the controller in command dies and the others can still reach each other, its partner takes
   over, and the beer doesn't overheat.
5. The same command line always gives the same run.
6. Once a target has taken effect, whoever wins a later epoch steers to it or a newer one, and no
   valve ever obeys an order made for an older target than one it has already obeyed. That's so
   whatever crashes, or is lost, delayed or repeated.
7. A controller only ever steers to the starting 18.0 °C, or to a target that the brewer gave and the
   witness recorded.
8. While nothing is lost or delayed, and the newest epoch's commander stays in touch with the witness
   and a valve, it steers to its saved target, or a newer one, within 3 s.
9. A swap changes no other node, no link and no message in flight, and sends nothing.
10. A spare never commands an epoch that was granted before it was fitted, or to another unit. It only
    ever offers the witness a target that was given after it was fitted.
11. While nothing is lost or delayed, a superseded commander that stays in touch with the witness and
    a valve steps down within 3 s. A denial never unseats the newest epoch's commander.

## Other rules
### Command
- Nodes don't lie, and the network doesn't alter messages.
- A controller's disk has the newest epoch that it knows of, and its saved target. The witness's has the
  newest epoch, the unit that holds it and the recorded target.
- At the start, the primary asks for epoch 1 at once, and the standby waits. Otherwise the two are
  alike, so the primary doesn't take command back when it returns.
- A controller that restarts never resumes its epoch. Like a spare, even one that's the primary at 0s,
  it waits, and then asks on each beat for the epoch after the newest that it has heard of.
- A heartbeat or a renewal that's repeated, or older than one already heard, is no sign of life. A node
  that restarts forgets which ones it has heard.
- The witness treats a renewal by its epoch, even if it's late or repeated. If one from the newest epoch
  carries a target, it records that if it's newer, and either way confirms its record. One from an older
  epoch records nothing and is no sign of life. It gets one denial at once, the same message that a
  request gets, or no reply if the newest epoch went to the sender's own name.
- A commander steps down on any word of a newer epoch, even if its successor is dead. The valves then
  get no orders during a new election, which fits in a takeover's usual 10 s. Until it hears, a valve
  that hasn't heard either obeys it, and a reading shows it in command, alone if its successor is down.
- A controller whose last five beats are all unanswered keeps sending orders, but stops its heartbeats
  and renewals. A receipt for an earlier beat or an older epoch is no answer, so this also happens when
  receipts take over 5 s. With `--delay 100`, healthy controllers trade command about once a minute.
- Messages from a unit that has died or been swapped count like any others. They can put off the
  takeover, get its target recorded, or even win it an epoch, which the next commander's supersedes.
- Each unit has a number built in, apart from its disk and never printed, and a vote is good for that
  unit alone. Rules 4 and 6 need that. A spare gets the messages that were on their way to the old unit,
  but that unit's vote only tells it of the epoch, and it's denied if it asks for that epoch.

### Valves and the tank
- A valve only obeys an order that's newer than the last it obeyed, whose epoch and beat are on its disk.
- The valves are ordered open above the steered target plus 0.3 °C, and shut below it minus 0.3 °C.
  Each controller reads the true temperature from its own probe.
- A valve shuts when it crashes or restarts, and after 30 s with no new order, so that one that's cut
  off can't chill the beer for good. With both shut, beer at 18 °C overheats in about seven minutes.

### Targets
- Of two targets, the one that happens later is newer, even with the same value. The starting 18.0 is
  older than all, and a target of 18.0 that the brewer gives is like any other.
- The brewer's panel is wired to both controllers, apart from the network. A target is reported as
  missed only if both are down, and not if it's lost in a swap.
- A commander's renewals carry its saved target while that's newer than the one it steers to. It steers
  to a confirmed target that's newer than its present one. Other controllers ignore confirmations.
- Every vote carries the witness's record, and a controller that takes command steers to that. The
  report says so each time, except for the starting 18.0.

### The command line
- Faults and targets with the same time happen in the order given, and one that's after the run's end
  is refused. So is a target that isn't in plain digits, such as `12.` or `+12`.
- A controller can be replaced any number of times, but the witness and the valves have no spares.
- `--chaos` starts a trouble about every 30 s, and undoes it within 45 s. It may also undo a fault that
  was given by hand. It gives no target, and replaces nothing.

### The network and the report
- A message takes 1 to 50 ms, plus any delay. It's dropped if, as it arrives, its link is cut or its
  recipient is down. The totals count the first as lost, and not the second.
- A repeated message counts once as sent, but each copy can count as delayed, or as lost at a cut
  link. So those totals can be more than the number sent.
- A swap counts as a fault, and adds only its `!!` line to the timeline. A target isn't counted as one.
- The gap includes the time before the first order that's obeyed and after the last. The targets'
  longest wait is among those that took effect. Both are rounded up to a tenth of a second.
- A target counts as overtaken even if it was missed, or a superseded commander steers to it later.
- `--messages` only shows the targets that votes and renewals carry in a run that's given a target.
- A stretch astray is judged from beat to beat, on the unrounded temperature, whatever `--every` is.
  Exactly 1 °C off isn't astray, and the starting 18.0 counts as a target. A new temperature ends a
  stretch, but not the same one given again, or one that's changed back before any beat sees it. The
  Astray line gives the stretch's first and last beats, and takes the earliest stretch in a tie.
