import time
import ./cluster { Delivery }
import ./faults
import ./network { Conditions, Percent }
import ./simulation { Plan }

test "the clock carries into minutes and hours, and goes on past a day" {
  expect clock(59m + 59999ms) == "0:59:59.999"
  expect clock(1h) == "1:00:00.000"
  expect clock(170h + 2m + 3004ms) == "170:02:03.004"
}

test "the gauge keeps its width, however cold or hot the beer is" {
  expect gauge(each(2.0, 17.0), 17.0) == "[....................]"
  expect gauge(19.5, 17.0) == "[##########..........]"
  expect gauge(each(22.0, 40.0), each(2.0, 17.0)) == "[####################]"
}

expect message_text(:denial(:standby, 3), each(false, true))
  == "witness > standby: denial, the newest epoch is 3"

// Reads the figure back from the totals.
fn printed_gap(report: Str) -> Duration? {
  line = try report.lines().first_where(line => line.starts_with("Gap:"))
  time.parse_duration("{try line.words().get(3)}s")
}

test "the gap that's printed is the run's longest, rounded up to a tenth of a second" (
  seed: Int,
  duration_ms: u16,
  loss: Percent,
  delay: Percent,
) {
  duration = 1ms * Int(duration_ms)
  plan = Plan {
    seed,
    duration,
    conditions: Conditions { loss, repeat: 20, delay, max_delay: 10s },
    faults: faults.chaos(seed, duration),
  }

  // A gap runs from the start or an obeyed order, to the next one or the end.
  var summary = Summary {}, marks: List<Time> = [0s]
  traffic = simulation.run(plan, (now, event) => {
    summary.add(now, event)
    if event is :delivery(Delivery { effect: some(:judged(_, :obeyed)), .. }) { marks.push(now) }
  })

  marks.push(duration)
  gaps = List.filled_by(marks.size - 1, i => marks[i + 1] - marks[i])
  longest = gaps.max() else panic("a run has a start and an end")
  printed = printed_gap(totals(summary, traffic)) else panic("the totals have no gap")
  expect longest <= printed < longest + 100ms
}
