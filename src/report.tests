import time
import ./cluster { Delivery }
import ./faults
import ./network { Conditions, Percent }
import ./simulation { Plan }

// Reads the figure back from the totals.
fn printed_gap(report: Str) -> Duration? {
  line = try report.lines().first_where(line => line.starts_with("Gap:"))
  time.parse_duration("{try line.words().get(3)}s")
}

test "the gap that's printed is the run's longest, rounded up to a tenth of a second" (
  seed: Int,
  duration_ms: u16,
  loss: Percent,
  delay: Percent,
) {
  duration = 1ms * Int(duration_ms)
  plan = Plan {
    seed,
    duration,
    conditions: Conditions { loss, repeat: 20, delay, max_delay: 10s },
    faults: faults.chaos(seed, duration),
  }

  // A gap runs from the start or an obeyed order, to the next one or the end.
  var summary = Summary {}, marks: List<Time> = [0s]
  traffic = simulation.run(plan, (now, event) => {
    summary.add(now, event)
    if event is :delivery(Delivery { effect: some(:judged(_, :obeyed)), .. }) { marks.push(now) }
  })

  marks.push(duration)
  gaps = List.filled_by(marks.size - 1, i => marks[i + 1] - marks[i])
  longest = gaps.max() else panic("a run has a start and an end")
  printed = printed_gap(totals(summary, traffic)) else panic("the totals have no gap")
  expect longest <= printed < longest + 100ms
}
