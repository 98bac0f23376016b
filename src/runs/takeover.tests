// Whatever came before a controller's death, its partner takes over in time.
import ../actions { Action, Fault, Scheduled }
import ../cluster { calm_network }
import ../network { Conditions, Percent }
import ../protocol { ControllerId, Setpoint }
import ../simulation { PausedRun, Plan }
import ../takeover
import ../tank
import ../testing/checkers { expect_reign_of, expect_safe, expect_takeover }
import ../testing/schedules {
  after_unheard_takeover, chaos_until, end_of, killing, primary, rough, spaced, spaced_actions,
  standby,
}
import ../testing/traces { Trace, trace_of }

test "whatever came before, the survivor commands both valves within 10 seconds, and for good" (
  seed: Int,
  steps: List<(u8, Fault)>,
  pause_ms: u16,
  victim: ControllerId,
  repeat: Percent,
) {
  schedule = spaced(steps)
  dies = end_of(schedule) + 1ms * Int(pause_ms)
  trace = trace_of(Plan {
    seed,
    duration: (dies + 10m).round_up(1s),
    conditions: Conditions { repeat },
    schedule: killing(victim, dies, schedule),
  })

  expect trace.until(dies + 10s).both_valves_obey(victim.partner(), since: dies)
  expect_takeover(trace, victim.partner(), dies, settled: dies + 10s)
}

test "whatever came before, within 10 seconds the survivor's orders are for the target in effect" (
  seed: Int,
  steps: List<(u8, Action)>,
  pause_ms: u16,
  victim: ControllerId,
  repeat: Percent,
) {
  schedule = after_unheard_takeover(steps)
  dies = end_of(schedule) + 1ms * Int(pause_ms)
  trace = trace_of(Plan {
    seed,
    duration: dies + 2m,
    conditions: Conditions { repeat },
    schedule: killing(victim, dies, schedule),
  })

  expect trace.until(dies + 10s).both_valves_obey(victim.partner(), since: dies)
  reign = trace.since((dies + 10s).round_up(1s))
  expect_reign_of(reign, victim.partner())
  expect reign.both_valves_obey(victim.partner(), since: dies)

  in_effect = trace.steerings().map(((_, _, target)) => target.serial).max()
  for (_, effect) in reign.effects() {
    if effect is :judged(order, :obeyed) { expect order.target.serial == in_effect }
  }
}

test "a takeover keeps any target, and the beer settles there without overheating" (
  seed: Int,
  setpoint: Setpoint,
  is_warmest: Bool,
  dies_after_seconds: u8,
) {
  wanted: Setpoint = if is_warmest { 21.0 } else { setpoint }
  dies = 10m + 1s * Int(dies_after_seconds)
  schedule = [
    Scheduled { at: 0s, action: :target(wanted) },
    Scheduled { at: dies, action: :fault(:crash(primary)) },
  ]
  trace = trace_of(Plan { seed, duration: 20m, conditions: Conditions { repeat: 20 }, schedule })

  expect trace.terms() == [(:primary, 1), (:standby, 2)] and trace.warmest() <= 21.5
  expect trace.since(dies + 1m)
    .readings()
    .all(reading => (reading.temperature - F64(wanted)).abs() <= 0.4)
}

// This ties the proof in takeover.stet to the program's own loop.
test "with no loss or delay, a run takes the very steps that the takeover's proof covers" (
  seed: Int,
  steps: List<(u8, Action)>,
  victim: ControllerId,
  repeat: Percent,
) {
  schedule = spaced_actions(steps)
  start = end_of(schedule).round_up(1s) + 1s
  dies = start - 500ms
  var run = PausedRun.at_end_of(Plan {
    seed,
    duration: dies,
    conditions: Conditions { repeat },
    schedule: killing(victim, dies, schedule),
  })

  var proved = copy run.cluster()
  run.resume_until(start + 19500ms)

  beer = run.trace.since(start).readings().map(reading => reading.temperature)
  _ = takeover.run_beats(edit proved, victim.partner(), start, beer)
  expect beer.size == 20 and proved.network.traffic == run.cluster().network.traffic
  expect proved.controllers == run.cluster().controllers
  expect proved.witness == run.cluster().witness and proved.valves == run.cluster().valves
}

// Kills a controller as the plan ends. The network then calms down, but the messages that it has
// delayed still arrive. Expects a takeover within 10 seconds of the last of them.
fn takeover_among_old_messages(plan: Plan, victim: ControllerId) -> Trace {
  dies = plan.duration
  var run = PausedRun.at_end_of(Plan { ..plan, schedule: killing(victim, dies, plan.schedule) })
  settled = (calm_network(edit run.cluster()) else dies) + 10s
  run.resume_until((settled + 10m).round_up(1s))

  expect_safe(run.trace)
  expect_takeover(run.trace, victim.partner(), dies, settled)
  run.trace.since(dies)
}

test "old messages put off a takeover by no more than 10 seconds after the last arrives" (
  seed: Int,
  steps: List<(u8, Fault)>,
  pause_ms: u16,
  victim: ControllerId,
  loss: Percent,
  repeat: Percent,
  delay: Percent,
  max_delay_seconds: u8,
) {
  conditions = Conditions { loss, repeat, delay, max_delay: 1s * Int(max_delay_seconds) }
  schedule = spaced(steps)
  duration = end_of(schedule) + 1ms * Int(pause_ms)
  _ = takeover_among_old_messages(Plan { seed, duration, conditions, schedule }, victim)
}

test "the beer stays cool though late messages win an epoch or unseat the survivor" {
  slow = Conditions { loss: 10, repeat: 20, delay: 70, max_delay: 40s }

  // Half the runs end in an open election, with both controllers' requests in flight.
  election = [Fault.isolate(:witness), :restart(primary), :restart(standby)].map(
    fault => Scheduled { at: 90s, action: :fault(fault) }
  )

  var late_grants = 0, late_orders = 0, unseatings = 0
  for seed in 1..=100 {
    victim = ControllerId.all[seed % 2]
    schedule = if seed <= 50 { chaos_until(seed, 2m) } else { chaos_until(seed, 90s) + election }
    plan = Plan { seed, duration: 2m, conditions: slow, schedule }
    trace = takeover_among_old_messages(plan, victim)
    expect trace.warmest() <= tank.overheats_above
    for (_, effect) in trace.effects() {
      if effect is :granted(to, _) and to == victim { late_grants += 1 }
      if effect is :judged(order, :obeyed) and order.from == victim { late_orders += 1 }
      if effect is :stepped_down(_, _) { unseatings += 1 }
    }
  }

  // Each of these has to happen, or the runs would show little.
  expect late_grants >= 3 and late_orders >= 3 and unseatings >= 3
}

test "after chaos on a rough network, the standby takes over within a minute, and for good" {
  seed = each(1..=200)
  trace = trace_of(Plan {
    seed,
    duration: 10m,
    conditions: rough,
    schedule: killing(:primary, 5m, chaos_until(seed, 5m)),
  })

  expect trace.until(6m).both_valves_obey(:standby, since: 5m)
  expect_reign_of(trace.since(6m), :standby)
  expect trace.warmest() <= tank.overheats_above and trace.since(7m).holds_temperature()
}
