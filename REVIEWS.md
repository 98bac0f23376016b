# Reviews

## 2027-01-06, after spares were added (bd843ed)
**No bug found.** Six gaps follow for the owner to decide. The first one matters most.

### What I tried
- 20,000 random runs of swaps, targets, crashes and cuts, often milliseconds apart, on clean and bad
  networks. A separate checker replayed each run's `--messages`. It checked the epochs, the valves'
  verdicts, the targets, the temperatures, the totals other than Messages and Beer, and, with nothing
  lost or delayed, the takeover within 10 s. All agreed. On a clean network, 26 runs ended with a
  commander in an old epoch, and four with one that steered to an old target (gaps 1 and 2).
- The 16 given cases and the README's three printed runs, which all match.
- About 50 odd command lines: a swap at 0s and at the last instant, times under a millisecond, huge
  numbers, the extreme seeds, bad bytes and the targets' limits. None panicked or was misread.
- A year of `--chaos` (22 s, 150 MB), and a month of it with 25,000 swaps and 25,000 targets (2 s).

### For the owner to decide
Each of these does what the tickets or NOTES.md say, but could hurt a brewer. All but the last were
run with `--loss 0 --repeat 0 --delay 0`.

1. **A swap can undo a target for good, while the report says that it took effect.**

       --duration 1d --every 12h '1m isolate primary' '1m cut standby upper-valve'
       '1m cut standby lower-valve' '62s target 12'
       '2m rejoin primary' '2m rejoin standby' '2m replace standby'

   The standby steers to 12 °C in epoch 2, and is then swapped. From 2m on, every node is up and every
   link is whole. Yet the primary holds 18 °C in epoch 1, and the spare never asks for command. A day
   later the reading is `18.14 °C … primary in command, target 12.0 °C`, and the totals say
   `1 took effect, 0 overtaken, 0 unmet`. The default network gives the same result.

   No numbered rule is broken, since rule 6 only speaks of later epochs. But the ticket for targets
   says that "no failover may undo the change", and nothing here tells the brewer to act. NOTES.md's
   second open question doesn't mention this side of it. `restart standby` in place of the swap gets
   the beer to 12 °C. `crash standby` doesn't, but then a controller is plainly down. Restarting the
   primary cures it. Should an old commander be made to give way, or at least be shown in the report?
2. **After a swap, no new target may ever take effect.** This is that open question:
   `--duration 1d '1m isolate primary' '65.5s replace standby' '65.5s rejoin primary' '2m target 12'
   '1h target 12'` stays at 18 °C all day, with both unmet. The notes say that a crash did this before.
   But a unit that restarts ends it in 6 s, and a spare never does.
3. **One cut link blocks every target.** `--duration 1d '1m cut primary witness' '2m target 12'` stays
   at 18 °C, though the standby has saved the target and reaches every node. Giving it again doesn't
   help. Restarting the primary does.
4. **The beer can overheat with a working controller at hand,** as NOTES.md warns. Both of these pass
   26 °C with `--duration 20m`, and exit with 1:
   - `'1m crash witness' '2m replace primary'`. The README's part on spares doesn't warn against a swap
     while the witness is down.
   - `'1m cut primary witness' '1m isolate standby' '1m mend standby witness'
     '66s mend primary standby'`. The primary steps down for a standby that reaches no valve.
5. **A swap can set off a forgotten target.** `--duration 3d '1m crash primary' '61s target 10'
   '61s crash standby' '62s restart primary' '2m restart standby' '2d replace primary'` holds 18 °C for
   two days, and then chills the beer to 10 °C. The owner has settled this rule, but before spares.
6. **A cold target counts as met when the beer can't get there.** `--duration 1h
   '1m cut primary lower-valve' '2m target 10'` levels off at 12.87 °C with `1 took effect`. The standby
   reaches both valves, but doesn't take over.

One harmless surprise: the spare itself may win the election after its swap, and not the partner. With
`'60.01s replace primary'` and a clean network, it did on 20 of 40 seeds.

## 2027-01-06, a second look at the same code (755cbf7)
**One minor bug,** in an exit code, and none in the nodes' rules. Three more gaps follow for the owner.

### The bug
**Lost help text gives the wrong exit code.**
- Input: `tmp/main --help > /dev/full`, or `tmp/main -h >&-`.
- Right answer: exit code 3. README.md says "3 if output was lost", and a run's lost report gets that.
- What it did: it said `The program couldn't write its standard output.` and exited with 101, which
  README.md doesn't list. The failure isn't silent, and no run is affected.

### What I tried
I looked where the review above didn't. Apart from that bug, all of this was right.
- Both tickets' "prints exactly what it does today". 6,000 random runs with `--messages` matched builds
  from before targets (e95753a) and before spares (97b66e6), in output and exit code.
- The Messages total, against the messages shown in 2,000 runs with no node down. The Beer total and
  the exit code, against a separate tank in 2,000 runs with every kind of fault.
- That `--every`, `--messages`, a shorter `--duration` and the order in which faults at different times
  are listed don't change what happens, in 2,000 runs.
- 5,000 runs on the default network in which a controller dies just after random faults are mended,
  and 5,000 crashes or swaps at 21 °C. None overheated, and the warmest at 21 °C reached 21.40.
- The README's figures on more seeds. With 20% lost and 10% delayed, the worst gap on 5,000 seeds was
  24.1 s. A week of `--chaos` on each of 200 seeds peaked at 19.58 °C. Forty fortnights with no fault
  had no needless failover.
- Nodes that reboot over and over, both valves down, and other ways to write a time.
- A full disk, a limit on file size, closed output, a reader that stalls for 70 s, a terminal, signals,
  another locale, and the program piped into itself.

### For the owner to decide
These follow NOTES.md as written, and are numbered on from the six above.

7. **Two commanders can hold a valve each, and keep the beer 7 °C below its target.**

       --duration 1d --every 12h '10s target 10' '30m isolate primary'
       '30m mend primary upper-valve' '30m cut standby upper-valve' '40m target 20'

   The primary never hears of epoch 2, and holds the upper valve open for 10 °C. The standby steers to
   20 °C, but can only shut the lower one. A day later the reading is `12.86 °C … both claim command,
   target 20.0 °C`. The totals say `2 took effect` and `0 unmet`, and it exits with 0. NOTES.md says
   that a valve obeys an old commander until it hears from the new one, but not what that can do to
   the beer. Should the totals say when the beer stays far from its target?
8. **Cuts alone can undo a target, with no crash or swap.**

       --duration 1d --every 12h '1m isolate primary' '1m cut standby upper-valve'
       '1m cut standby lower-valve' '62s target 12' '2m rejoin primary'

   From 2m on, both controllers are running, and reach each other and the witness. Yet both claim
   command all day, and the beer stays at 18 °C with `1 took effect` and `0 unmet`. This is gap 1's harm,
   but README.md and NOTES.md's second open question only warn of it after a crash or a swap.
   Restarting the primary cures it.
9. **A witness that keeps rebooting blocks the takeover, though it's never down.** With `--loss 0
   --repeat 0 --delay 0 --duration 20m '1m crash primary'`, and `restart witness` every 4 s from 60s on,
   the standby never gets a vote. The beer reaches 27.41 °C, and the report says that it overheated.
   That follows from the rule that a restarted witness grants nothing for 5 s.
