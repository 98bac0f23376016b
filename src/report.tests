import time
import ./actions { Action, Scheduled }
import ./cluster { Delivery }
import ./network { Conditions, Percent }
import ./simulation { Plan }

test "the clock carries into minutes and hours, and goes on past a day" {
  expect clock(59m + 59999ms) == "0:59:59.999"
  expect clock(1h) == "1:00:00.000"
  expect clock(170h + 2m + 3004ms) == "170:02:03.004"
}

test "the gauge keeps its width, however cold or hot the beer is" {
  expect gauge(each(2.0, 17.0), 17.0) == "[....................]"
  expect gauge(19.5, 17.0) == "[##########..........]"
  expect gauge(each(22.0, 40.0), each(2.0, 17.0)) == "[####################]"
}

expect message_text(:denial(:standby, 3), each(false, true))
  == "witness > standby: denial, the newest epoch is 3"

// Reads the figure back from the totals.
fn printed_gap(report: Str) -> Duration? {
  line = try report.lines().first_where(line => line.starts_with("Gap:"))
  time.parse_duration("{try line.words().get(3)}s")
}

test "the gap that's printed is the run's longest, rounded up to a tenth of a second" (
  seed: Int,
  duration_ms: u16,
  loss: Percent,
  delay: Percent,
) {
  duration = 1ms * Int(duration_ms)
  plan = Plan {
    seed,
    duration,
    conditions: Conditions { loss, repeat: 20, delay, max_delay: 10s },
    schedule: actions.chaos(seed, duration),
  }

  // A gap runs from the start or an obeyed order, to the next one or the end.
  var summary = Summary {}, marks: List<Time> = [0s]
  traffic = simulation.run(plan, (now, event) => {
    summary.add(now, event)
    if event is :delivery(Delivery { effect: some(:judged(_, :obeyed)), .. }) { marks.push(now) }
  })

  marks.push(duration)
  gaps = List.filled_by(marks.size - 1, i => marks[i + 1] - marks[i])
  longest = gaps.max() else panic("a run has a start and an end")
  printed =
    printed_gap(totals(summary, traffic, plan.has_targets())) else panic("the totals have no gap")
  expect longest <= printed < longest + 100ms
}

// A beat's temperature, and the target that its reading would show.
data Beat { at: Time, temperature: Celsius, setpoint: Setpoint }

fn Beat.is_astray(self) -> Bool {
  limits = [@setpoint - 1, @setpoint + 1].map(limit => "{limit}".to_float() else panic("a number"))
  @temperature < limits[0] or @temperature > limits[1]
}

// Works the line out the slow way, from all the beats at once.
fn astray_line(beats: [Beat]) -> Text? {
  var stretches = List<(Beat, Beat)>()
  for series in beats.chunks_by(beat => (beat.is_astray(), beat.setpoint)) {
    if series[0].is_astray() { stretches.push((series[0], series[series.size - 1])) }
  }

  (first, last) = try stretches.sorted_by(((first, last)) => (first.at - last.at, first.at)).first()
  if last.at - first.at < 30m { return none }
  "Astray:    over 1 °C from target {first.setpoint} °C, {clock(first.at)} to {clock(last.at)}"
}

type Record { summary: Summary = Summary {}, beats: List<Beat> = [], has_targets: Bool = false }

fn Record.add(edit self, now: Time, event: Event) {
  @summary.add(now, event)
  if event is :target(_, _) { @has_targets = true }
  if event is :reading(Reading { temperature, .. }) {
    @beats.push(Beat { at: now, temperature, setpoint: @summary.targets.in_effect.setpoint })
  }
}

// The line is there just when it's due, between Targets and Beer.
fn Record.expect_astray_line(self, shows_targets: Bool) {
  text = totals(@summary, Traffic {}, shows_targets)
  lines = text.lines()
  if @has_targets and astray_line(@beats) is some(line) {
    expect lines.size == 8 and lines[6] == line
    expect lines[5].starts_with("Targets:") and lines[7].starts_with("Beer:")
  } else {
    expect not text.contains("Astray")
  }
}

// There are few of each, so that ties, repeats and near misses are common.
table Length  | beats: Int {
  one         | 1
  just_short  | 1800
  just_enough | 1801
  longer      | 1802
}

table Choice | setpoint: Setpoint {
  cold       | 15.1
  starting   | 18.0
  warm       | 18.1
}

table Offset | tenths: Int | extra: F64 {
  on_target  | 0           | 0.0
  low_limit  | -10         | 0.0
  high_limit | 10          | 0.0
  too_cold   | -10         | -1e-9
  too_warm   | 10          | 1e-9
}

// The brewer may give a target, which may stay unmet. The beer then stays at one temperature.
data Spell { given: Choice?, is_unmet: Bool, offset: Offset, length: Length }
type Spells = List<Spell> where it.size <= 6

test "however the beer strays, the totals give the longest stretch of 30 minutes" (spells: Spells) {
  var record = Record {}, now = 0s, serial = 0, in_effect = starting_target
  for spell in spells {
    if spell.given is some(choice) {
      serial += 1
      record.add(now, :target(choice.setpoint, false))
      if not spell.is_unmet {
        in_effect = Target { serial, setpoint: choice.setpoint }
        message: Message = :confirmation(:primary, 1, in_effect)
        record.add(now, :delivery(Delivery { message, effect: :steered(:primary, in_effect) }))
      }
    }

    temperature = F64(in_effect.setpoint.units + spell.offset.tenths) / 10.0 + spell.offset.extra
    for _ in 0..spell.length.beats {
      record.add(now, :reading(Reading { temperature, open_valves: 0, in_command: [] }))
      now += 1s
    }
  }

  record.add(now, :end)
  record.expect_astray_line(shows_targets: serial > 0)
}

type Steps = List<(u8, Action)> where it.size <= 12

test "whatever faults keep the beer from its target, the totals say so" (seed: Int, steps: Steps) {
  // One valve can't hold this target, unless the steps put that right.
  opening: List<(u8, Action)> = [(0, :target(10.0)), (0, :fault(:crash(:valve(:lower))))]
  plan = Plan {
    seed,
    duration: 1h,
    conditions: Conditions { loss: 5, repeat: 5, delay: 5, max_delay: 10s },
    schedule: (opening + steps).map(((tens, action)) => Scheduled { at: 10s * Int(tens), action }),
  }

  var record = Record {}
  _ = simulation.run(plan, (now, event) => record.add(now, event))
  record.expect_astray_line(plan.has_targets())
}

test "a run that's given no target has no Astray line, however far the beer strays" {
  var record = Record {}
  plan = Plan { duration: 1h, conditions: Conditions { loss: 100 } }
  _ = simulation.run(plan, (now, event) => record.add(now, event))
  expect astray_line(record.beats) is not none
  record.expect_astray_line(plan.has_targets())
}
