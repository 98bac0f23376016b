// No faults and no network break the rules about votes, targets and spares.
import random
import ../actions { Action, Fault, Scheduled }
import ../cluster { Delivery }
import ../network { Conditions, Percent }
import ../protocol { ControllerId, Setpoint }
import ../simulation { Plan }
import ../tank
import ../testing/checkers { expect_safe, expect_spares_start_afresh, expect_targets_kept }
import ../testing/schedules { end_of, rough, spaced, spaced_actions }
import ../testing/traces { trace_of }

test "no faults and no network can break the voting rules" (
  seed: Int,
  steps: List<(u8, Fault)>,
  loss: Percent,
  repeat: Percent,
  delay: Percent,
  max_delay_seconds: u8,
) {
  conditions = Conditions { loss, repeat, delay, max_delay: 1s * Int(max_delay_seconds) }
  schedule = spaced(steps)
  trace = trace_of(Plan { seed, duration: end_of(schedule) + 1m, conditions, schedule })
  expect_safe(trace)
}

test "an hour of chaos keeps the rules, and the beer cool" {
  seed = each(1..=20)
  trace =
    trace_of(Plan { seed, duration: 1h, conditions: rough, schedule: actions.chaos(seed, 1h) })
  expect_safe(trace)
  expect trace.readings().all(reading => reading.temperature <= tank.overheats_above)

  // The run has to be eventful, or the rules would hold trivially.
  expect trace.terms().size >= 10
  expect trace.effects().any(((_, effect)) => effect is :judged(_, :refused))
}

test "no faults and no network can undo a target, or make one up" (
  seed: Int,
  steps: List<(u8, Action)>,
  loss: Percent,
  repeat: Percent,
  delay: Percent,
  max_delay_seconds: u8,
) {
  conditions = Conditions { loss, repeat, delay, max_delay: 1s * Int(max_delay_seconds) }
  schedule = spaced_actions(steps)
  trace = trace_of(Plan { seed, duration: end_of(schedule) + 1m, conditions, schedule })
  expect_safe(trace)
  expect_targets_kept(trace)
  expect_spares_start_afresh(trace)
}

test "targets hold through chaos, though late messages bring old ones back to a controller" {
  slow = Conditions { loss: 10, repeat: 30, delay: 80, max_delay: 40s }
  changes = List.filled_by(200, i => Scheduled {
    at: 6s * i,
    action: :target(Setpoint.units(100 + i % 111)),
  })

  var behind = 0, overruled = 0
  for seed in 1..=80 {
    trace = trace_of(Plan {
      seed,
      duration: 20m,
      conditions: slow,
      schedule: changes + actions.chaos(seed, 20m),
    })

    expect_safe(trace)
    expect_targets_kept(trace)

    var newest = 0
    for (_, _, target) in trace.steerings() {
      if target.serial < newest { behind += 1 }
      newest = max(newest, target.serial)
    }

    overruled += trace.effects().count(((_, effect)) => effect is :judged(_, :refused))
  }

  // A superseded controller has to lag now and then, or the runs would show little.
  expect behind >= 3 and overruled >= 3
}

test "the rules hold through many swaps, though late messages are meant for the old units" {
  slow = Conditions { loss: 10, repeat: 50, delay: 60, max_delay: 40s }
  changes =
    List.filled_by(100, i => Scheduled { at: 6s * i, action: :target(Setpoint.units(100 + i)) })

  var stray_votes = 0, spares_in_command = 0, spares_offers = 0
  for seed in 1..=40 {
    var rng = random.new(seed)
    swaps = List.filled_by(30, _ => Scheduled {
      at: 1ms * rng.below(600_000),
      action: :fault(:replace(ControllerId.all[rng.below(2)])),
    })

    schedule = changes + swaps + actions.chaos(seed, 10m)
    trace = trace_of(Plan { seed, duration: 10m, conditions: slow, schedule })
    expect_safe(trace)
    expect_targets_kept(trace)
    expect_spares_start_afresh(trace)

    var numbers = [0, 0]
    for (_, event) in trace.events {
      if event is :fault(:replace(id)) { numbers[Int(id)] += 1 }
      :delivery(Delivery { message, effect }) = event else continue
      if message is :vote(to, _, _) and to.number < numbers[Int(to.id)] { stray_votes += 1 }
      if effect is some(:took_command(id, _, _)) and numbers[Int(id)] > 0 { spares_in_command += 1 }
      if message is :renewal(_, _, some(_)) and numbers.all(number => number > 0) {
        spares_offers += 1
      }
    }
  }

  // Each of these has to happen, or the runs would show little.
  expect stray_votes >= 40 and spares_in_command >= 40 and spares_offers >= 40
}
