import ./network { Percent }
import ./protocol { Target, ValveId }
import ./takeover
import ./testing/checkers { expect_safe, expect_spares_start_afresh, expect_targets_kept }
import ./testing/schedules {
  after_unheard_takeover, chaos_until, end_of, killing, primary, rough, spaced, spaced_actions,
  standby,
}
import ./testing/traces { Trace, ten_minutes_with, trace_of }

test "with no faults, the primary holds the temperature in a single epoch" {
  trace = ten_minutes_with([])
  expect trace.terms() == [(:primary, 1)] and trace.holds_temperature()
  expect trace.readings().size == 601
}

test "the standby takes over whenever the primary dies, and keeps command when it returns" {
  dies = 1m + 7s * each(0..12)
  trace = ten_minutes_with([(5m, :restart(primary)), (dies, :crash(primary))])
  expect trace.terms() == [(:primary, 1), (:standby, 2)] and trace.holds_temperature()
}

test "the standby takes over from a primary that never started" {
  trace = ten_minutes_with([(0s, :crash(primary))])
  expect trace.terms() == [(:standby, 1)] and trace.holds_temperature()
}

test "the primary takes over in turn when the standby dies" {
  trace = ten_minutes_with([(1m, :crash(primary)), (2m, :restart(primary)), (3m, :crash(standby))])
  expect trace.terms() == [(:primary, 1), (:standby, 2), (:primary, 3)]
  expect trace.holds_temperature()
}

test "the primary keeps command through the loss of any one link or other node" {
  fault: Fault = each(
    :cut(primary, standby),
    :cut(primary, :witness),
    :cut(primary, :valve(:upper)),
    :crash(standby),
    :crash(:witness),
    :restart(:witness),
    :crash(:valve(:lower)),
  )

  trace = ten_minutes_with([(2m, fault)])
  expect trace.terms() == [(:primary, 1)] and trace.holds_temperature()
}

test "a primary that can't reach the valves makes way for the standby" {
  trace =
    ten_minutes_with([(1m, :cut(primary, :valve(:upper))), (1m, :cut(primary, :valve(:lower)))])
  expect trace.terms() == [(:primary, 1), (:standby, 2)] and trace.holds_temperature()
}

test "with the witness down, the primary carries on when the valves come back" {
  trace =
    ten_minutes_with([(1m, :crash(:witness)), (2m, :isolate(primary)), (3m, :rejoin(primary))])
  expect trace.terms() == [(:primary, 1)]
  expect trace.readings().last_items(300).all(reading => 17.2 <= reading.temperature <= 18.8)
}

test "an isolated primary still thinks it's in command, until it rejoins" {
  trace = ten_minutes_with([(1m, :isolate(primary)), (2m, :rejoin(primary))])
  expect trace.readings()[119].in_command == [:primary, :standby]
  expect trace.readings()[121].in_command == [:standby]
  expect trace.holds_temperature()
}

test "without the witness, the standby lets the beer overheat" {
  trace = ten_minutes_with([(30s, :crash(:witness)), (30s, :crash(primary))])
  expect trace.terms() == [(:primary, 1)]
  expect trace.readings().any(reading => reading.temperature > tank.overheats_above)
}

test "a witness that restarts puts off a takeover until it has listened for 5 seconds" {
  dies = (1m, Fault.crash(primary))
  expect ten_minutes_with([dies]).grant_seconds() == [0, 65]
  expect ten_minutes_with([dies, (63s, :restart(:witness))]).grant_seconds() == [0, 68]
  expect ten_minutes_with([dies, (1m, :crash(:witness)), (90s, :restart(:witness))]).grant_seconds()
    == [0, 95]
}

test "a wait counts from the very moment of a restart, even between two beats" {
  trace = ten_minutes_with([(0s, :crash(standby)), (60500ms, :restart(primary))])
  expect trace.grant_seconds() == [0, 66]
  expect ten_minutes_with([(1m, :crash(primary)), (63500ms, :restart(:witness))]).grant_seconds()
    == [0, 69]
}

test "a controller that restarts listens for 5 seconds, and then needs a new epoch" {
  trace = ten_minutes_with([(0s, :crash(standby)), (1m, :restart(primary))])
  expect trace.terms() == [(:primary, 1), (:primary, 2)] and trace.grant_seconds() == [0, 65]
}

test "a valve shuts as it crashes or restarts, and opens again at the next order" {
  upper: Node = :valve(:upper)
  trace = ten_minutes_with([(30s, :crash(upper)), (32s, :restart(upper)), (35s, :restart(upper))])
  expect trace.readings()[29..37].map(reading => reading.open_valves) == [2, 1, 1, 1, 2, 2, 1, 2]
}

test "a node that's down hears nothing, and says nothing" {
  node = each(protocol.nodes)
  trace = ten_minutes_with([(10s, :crash(node)), (5m, :restart(node))])
  for (at, event) in trace.events {
    :delivery(delivery) = event else continue
    (sender, recipient) = delivery.message.route()
    if 10s <= at < 5m { expect recipient != node }
    if 10050ms < at < 5m { expect sender != node }
  }
}

test "with both valves down, no order opens them" {
  trace = ten_minutes_with([(30s, :crash(:valve(:upper))), (30s, :crash(:valve(:lower)))])
  expect trace.readings()[30..].all(reading => reading.open_valves == 0)
}

test "a valve that's cut off while open shuts 30 seconds after its last order" {
  trace = ten_minutes_with([(30s, :isolate(:valve(:upper))), (30s, :isolate(:valve(:lower)))])
  expect trace.readings()[30..60].all(reading => reading.open_valves == 2)
  expect trace.readings()[60..].all(reading => reading.open_valves == 0)
}

test "faults with the same time happen in the order given" {
  crash = (0s, Fault.crash(primary))
  restart = (0s, Fault.restart(primary))
  no_standby = (0s, Fault.crash(standby))
  expect ten_minutes_with([crash, no_standby, restart]).terms() == [(:primary, 1)]
  expect ten_minutes_with([restart, no_standby, crash]).terms() == []
}

test "the totals count a message to a cut link as lost, but not one to a node that's down" {
  (fault, lost) = each((Fault.isolate(:witness), 10), (Fault.crash(:witness), 0))
  plan = Plan { duration: 10500ms, faults: [Scheduled { at: 500ms, action: :fault(fault) }] }
  expect run(plan, (_, _) => {}).lost == lost
}

test "a run repeats exactly, and another seed gives another run" {
  plan = Plan { seed: each(1..4), duration: 2m, conditions: rough }
  expect trace_of(plan) == trace_of(plan)
  expect trace_of(plan) != trace_of(Plan { ..plan, seed: 0 })
}

test "no faults and no network can break the voting rules" (
  seed: Int,
  steps: List<(u8, Fault)>,
  loss: Percent,
  repeat: Percent,
  delay: Percent,
  max_delay_seconds: u8,
) {
  conditions = Conditions { loss, repeat, delay, max_delay: 1s * Int(max_delay_seconds) }
  schedule = spaced(steps)
  trace = trace_of(Plan { seed, duration: end_of(schedule) + 1m, conditions, faults: schedule })
  expect_safe(trace)
}

test "an hour of chaos keeps the rules, and the beer cool" {
  seed = each(1..=20)
  trace = trace_of(Plan { seed, duration: 1h, conditions: rough, faults: faults.chaos(seed, 1h) })
  expect_safe(trace)
  expect trace.readings().all(reading => reading.temperature <= tank.overheats_above)

  // The run has to be eventful, or the rules would hold trivially.
  expect trace.terms().size >= 10
  expect trace.effects().any(((_, effect)) => effect is :judged(_, :refused))
}

// The controller is alone in command throughout, in one epoch.
fn Trace.expect_reign_of(self, id: ControllerId) {
  expect @readings().size >= 60 and @readings().all(reading => reading.in_command == [id])
  expect @effects().all(((_, effect)) => effect is :judged(_, _))
}

// The survivor has taken over for good by `settled`, on a network that then loses nothing.
fn Trace.expect_takeover(self, survivor: ControllerId, dies: Time, settled: Time) {
  reign = @since(settled.round_up(1s))
  reign.expect_reign_of(survivor)

  // Both valves obey every beat. The run ends before the last one's orders arrive.
  for to in ValveId.all {
    expect reign.readings().size - 1 == reign.effects().count(((_, effect)) => {
      effect is :judged(order, :obeyed) and order.from == survivor and order.to == to
    })
  }

  // The beer warms by no more than 0.012 °C for each second that the takeover may need.
  at_death = max(@since(dies).readings()[0].temperature, 18.4)
  expect @since(dies).warmest() <= at_death + 0.012 * (settled - dies).float_seconds()

  // However far it had strayed, it comes back and stays.
  expect @since(settled + 8m).readings().size >= 60
  expect @since(settled + 8m).readings().all(reading => 17.6 <= reading.temperature <= 18.4)
}

test "whatever came before, the survivor commands both valves within 10 seconds, and for good" (
  seed: Int,
  steps: List<(u8, Fault)>,
  pause_ms: u16,
  victim: ControllerId,
  repeat: Percent,
) {
  schedule = spaced(steps)
  dies = end_of(schedule) + 1ms * Int(pause_ms)
  trace = trace_of(Plan {
    seed,
    duration: (dies + 10m).round_up(1s),
    conditions: Conditions { repeat },
    faults: killing(victim, dies, schedule),
  })

  expect trace.until(dies + 10s).both_valves_obey(victim.partner(), since: dies)
  trace.expect_takeover(victim.partner(), dies, settled: dies + 10s)
}

fn World.run_until(edit self, end: Time, edit trace: Trace) {
  while @next_step() is (now, step) and now <= end {
    if @take_step(step, now) is some(event) { trace.events.push((now, event)) }
  }
}

// This ties the proof in takeover.stet to the program's own loop.
test "with no loss or delay, a run takes the very steps that the takeover's proof covers" (
  seed: Int,
  steps: List<(u8, Action)>,
  victim: ControllerId,
  repeat: Percent,
) {
  schedule = spaced_actions(steps)
  start = end_of(schedule).round_up(1s) + 1s
  ending = killing(victim, start - 500ms, schedule)
  var world =
    World.new(Plan { seed, duration: start, conditions: Conditions { repeat }, faults: ending })
  var trace = Trace { events: [] }
  world.run_until(start - 500ms, edit trace)
  var proved = copy world.cluster
  world.run_until(start + 19500ms, edit trace)

  beer = trace.since(start).readings().map(reading => reading.temperature)
  _ = takeover.run_beats(edit proved, victim.partner(), start, beer)
  expect beer.size == 20 and proved.network.traffic == world.cluster.network.traffic
  expect proved.controllers == world.cluster.controllers
  expect proved.witness == world.cluster.witness and proved.valves == world.cluster.valves
}

// Kills a controller as the plan ends. The network then calms down, but the messages that it has
// delayed still arrive. Expects a takeover within 10 seconds of the last of them.
fn takeover_among_old_messages(plan: Plan, victim: ControllerId) -> Trace {
  dies = plan.duration
  var world = World.new(Plan { ..plan, faults: killing(victim, dies, plan.faults) })
  var trace = Trace { events: [] }
  world.run_until(dies, edit trace)
  settled = (cluster.calm_network(edit world.cluster) else dies) + 10s
  world.run_until((settled + 10m).round_up(1s), edit trace)

  expect_safe(trace)
  trace.expect_takeover(victim.partner(), dies, settled)
  trace.since(dies)
}

test "old messages put off a takeover by no more than 10 seconds after the last arrives" (
  seed: Int,
  steps: List<(u8, Fault)>,
  pause_ms: u16,
  victim: ControllerId,
  loss: Percent,
  repeat: Percent,
  delay: Percent,
  max_delay_seconds: u8,
) {
  conditions = Conditions { loss, repeat, delay, max_delay: 1s * Int(max_delay_seconds) }
  schedule = spaced(steps)
  duration = end_of(schedule) + 1ms * Int(pause_ms)
  _ = takeover_among_old_messages(Plan { seed, duration, conditions, faults: schedule }, victim)
}

test "the beer stays cool though late messages win an epoch or unseat the survivor" {
  slow = Conditions { loss: 10, repeat: 20, delay: 70, max_delay: 40s }

  // Half the runs end in an open election, with both controllers' requests in flight.
  election = [Fault.isolate(:witness), :restart(primary), :restart(standby)].map(
    fault => Scheduled { at: 90s, action: :fault(fault) }
  )

  var late_grants = 0, late_orders = 0, unseatings = 0
  for seed in 1..=100 {
    victim = ControllerId.all[seed % 2]
    schedule = if seed <= 50 { chaos_until(seed, 2m) } else { chaos_until(seed, 90s) + election }
    plan = Plan { seed, duration: 2m, conditions: slow, faults: schedule }
    trace = takeover_among_old_messages(plan, victim)
    expect trace.warmest() <= tank.overheats_above
    for (_, effect) in trace.effects() {
      if effect is :granted(to, _) and to == victim { late_grants += 1 }
      if effect is :judged(order, :obeyed) and order.from == victim { late_orders += 1 }
      if effect is :stepped_down(_, _) { unseatings += 1 }
    }
  }

  // Each of these has to happen, or the runs would show little.
  expect late_grants >= 3 and late_orders >= 3 and unseatings >= 3
}

test "after chaos on a rough network, the standby takes over within a minute, and for good" {
  seed = each(1..=200)
  trace = trace_of(Plan {
    seed,
    duration: 10m,
    conditions: rough,
    faults: killing(:primary, 5m, chaos_until(seed, 5m)),
  })

  expect trace.until(6m).both_valves_obey(:standby, since: 5m)
  trace.since(6m).expect_reign_of(:standby)
  expect trace.warmest() <= tank.overheats_above and trace.since(7m).holds_temperature()
}

test "no faults and no network can undo a target, or make one up" (
  seed: Int,
  steps: List<(u8, Action)>,
  loss: Percent,
  repeat: Percent,
  delay: Percent,
  max_delay_seconds: u8,
) {
  conditions = Conditions { loss, repeat, delay, max_delay: 1s * Int(max_delay_seconds) }
  schedule = spaced_actions(steps)
  trace = trace_of(Plan { seed, duration: end_of(schedule) + 1m, conditions, faults: schedule })
  expect_safe(trace)
  expect_targets_kept(trace)
  expect_spares_start_afresh(trace)
}

test "targets hold through chaos, though late messages bring old ones back to a controller" {
  slow = Conditions { loss: 10, repeat: 30, delay: 80, max_delay: 40s }
  changes = List.filled_by(200, i => Scheduled {
    at: 6s * i,
    action: :target(Setpoint.units(100 + i % 111)),
  })

  var behind = 0, overruled = 0
  for seed in 1..=80 {
    trace = trace_of(Plan {
      seed,
      duration: 20m,
      conditions: slow,
      faults: changes + faults.chaos(seed, 20m),
    })

    expect_safe(trace)
    expect_targets_kept(trace)

    var newest = 0
    for (_, _, target) in trace.steerings() {
      if target.serial < newest { behind += 1 }
      newest = max(newest, target.serial)
    }

    overruled += trace.effects().count(((_, effect)) => effect is :judged(_, :refused))
  }

  // A replaced controller has to lag now and then, or the runs would show little.
  expect behind >= 3 and overruled >= 3
}

test "a commander that's in touch steers to its saved target within 3 seconds" (
  seed: Int,
  steps: List<(u8, Action)>,
  pause_ms: u16,
  setpoint: Setpoint,
  reached: ValveId,
  repeat: Percent,
) {
  // The target is given as the troubles end. The commander may have fallen silent by then.
  schedule = spaced_actions(steps)
  start = end_of(schedule) + 1ms * Int(pause_ms)
  var world =
    World.new(Plan { seed, duration: start, conditions: Conditions { repeat }, faults: schedule })
  var trace = Trace { events: [] }
  world.run_until(start, edit trace)
  term = copy world.cluster.witness.term
  id = term.holder?.id else return
  commander = world.cluster.controller(id)
  if not commander.is_in_command() or commander.epoch != term.epoch { return }
  for node in [Node.witness, :valve(reached)] {
    if not world.cluster.is_running(node) { world.cluster.restart(node, start) }
    world.cluster.mend(:controller(id), node)
  }

  target = Target { serial: world.cluster.setpoints.size, setpoint }
  expect world.cluster.give_target(setpoint)
  world.run_until(start + 3s, edit trace)
  if world.cluster.witness.term == term {
    expect world.cluster.controller(id).steered_target() == target
  }
}

test "a commander that had fallen silent needs two beats to steer to its target" {
  lower: Node = :valve(:lower)
  troubles = [
    (1m, Fault.crash(standby)),
    (1m, Fault.crash(:valve(:upper))),
    (1m, Fault.crash(lower)),
    (120050ms, Fault.restart(lower)),
  ]
  schedule = troubles.map(((at, fault)) => Scheduled { at, action: :fault(fault) })
  given = Scheduled { at: 90s, action: :target(12.5) }
  trace = trace_of(Plan { seed: each(1..=20), duration: 3m, faults: schedule + [given] })
  [_, (at, _, target)] = trace.steerings() else panic("it should steer to two targets")
  expect 122s < at <= 122100ms and target.setpoint == 12.5
}

test "a takeover keeps any target, and the beer settles there without overheating" (
  seed: Int,
  setpoint: Setpoint,
  is_warmest: Bool,
  dies_after_seconds: u8,
) {
  wanted: Setpoint = if is_warmest { 21.0 } else { setpoint }
  dies = 10m + 1s * Int(dies_after_seconds)
  schedule = [
    Scheduled { at: 0s, action: :target(wanted) },
    Scheduled { at: dies, action: :fault(:crash(primary)) },
  ]
  trace =
    trace_of(Plan { seed, duration: 20m, conditions: Conditions { repeat: 20 }, faults: schedule })
  expect trace.terms() == [(:primary, 1), (:standby, 2)] and trace.warmest() <= 21.5
  expect trace.since(dies + 1m)
    .readings()
    .all(reading => (reading.temperature - F64(wanted)).abs() <= 0.4)
}

test "the rules hold through many swaps, though late messages are meant for the old units" {
  slow = Conditions { loss: 10, repeat: 50, delay: 60, max_delay: 40s }
  changes =
    List.filled_by(100, i => Scheduled { at: 6s * i, action: :target(Setpoint.units(100 + i)) })

  var stray_votes = 0, spares_in_command = 0, spares_offers = 0
  for seed in 1..=40 {
    var rng = random.new(seed)
    swaps = List.filled_by(30, _ => Scheduled {
      at: 1ms * rng.below(600_000),
      action: :fault(:replace(ControllerId.all[rng.below(2)])),
    })

    schedule = changes + swaps + faults.chaos(seed, 10m)
    trace = trace_of(Plan { seed, duration: 10m, conditions: slow, faults: schedule })
    expect_safe(trace)
    expect_targets_kept(trace)
    expect_spares_start_afresh(trace)

    var numbers = [0, 0]
    for (_, event) in trace.events {
      if event is :fault(:replace(id)) { numbers[Int(id)] += 1 }
      :delivery(Delivery { message, effect }) = event else continue
      if message is :vote(to, _, _) and to.number < numbers[Int(to.id)] { stray_votes += 1 }
      if effect is some(:took_command(id, _, _)) and numbers[Int(id)] > 0 { spares_in_command += 1 }
      if message is :renewal(_, _, some(_)) and numbers.all(number => number > 0) {
        spares_offers += 1
      }
    }
  }

  // Each of these has to happen, or the runs would show little.
  expect stray_votes >= 40 and spares_in_command >= 40 and spares_offers >= 40
}

// If the spare resumed epoch 1, the valves would ignore it for as long as the old unit had run.
test "a spare for a lone commander takes over in a new epoch, and the beer stays cool" {
  schedule = [
    Scheduled { at: 1m, action: :fault(:crash(standby)) },
    Scheduled { at: 20m, action: :fault(:replace(:primary)) },
  ]
  trace = trace_of(Plan { seed: each(1..=5), duration: 30m, faults: schedule })
  expect trace.terms() == [(:primary, 1), (:primary, 2)] and trace.grant_seconds() == [0, 1206]
  trace.expect_takeover(:primary, dies: 20m, settled: 20m + 8s)
}

test "when a commander is swapped, its partner takes over" {
  trace = ten_minutes_with([(1m + 250ms * each(0..4), :replace(:primary))])
  expect trace.terms() == [(:primary, 1), (:standby, 2)] and trace.holds_temperature()
}

test "when both are swapped at once, just one takes over, at the recorded target" (seed: Int) {
  swaps = ControllerId.all.map(id => Scheduled { at: 1m, action: :fault(:replace(id)) })
  schedule = swaps + [Scheduled { at: 30s, action: :target(16.0) }]
  trace = trace_of(Plan {
    seed,
    duration: 3m,
    conditions: Conditions { repeat: 50 },
    faults: schedule,
  }).since(1m)

  [(_, id, target)] = trace.steerings() else panic("one should take command")
  expect trace.terms() == [(id, 2)] and target.setpoint == 16.0
  expect trace.until(70s).both_valves_obey(id, since: 1m)
}

test "a spare listens for 5 seconds from the moment it's fitted, even as the first primary" {
  (fitted, granted) = each((0s, 5), (1ms, 6))
  trace =
    ten_minutes_with([(0s, :crash(standby)), (0s, :crash(primary)), (fitted, :replace(:primary))])
  expect trace.terms() == [(:primary, 1)] and trace.grant_seconds() == [granted]
}

test "a replaced commander that's in touch steps down within 3 seconds" (
  seed: Int,
  steps: List<(u8, Action)>,
  pause_ms: u16,
  reached: ValveId,
  repeat: Percent,
) {
  schedule = after_unheard_takeover(steps)
  start = end_of(schedule) + 1ms * Int(pause_ms)
  var world =
    World.new(Plan { seed, duration: start, conditions: Conditions { repeat }, faults: schedule })
  var trace = Trace { events: [] }
  world.run_until(start, edit trace)
  replaced = ControllerId.all.filter(id => {
    controller = world.cluster.controller(id)
    controller.is_in_command() and controller.epoch < world.cluster.witness.term.epoch
  })

  for node in [Node.witness, :valve(reached)] {
    if not world.cluster.is_running(node) { world.cluster.restart(node, start) }
    for id in replaced { world.cluster.mend(:controller(id), node) }
  }

  world.run_until(start + 3s, edit trace)
  for id in replaced { expect not world.cluster.controller(id).is_in_command() }
}

test "whatever came before, within 10 seconds the survivor's orders are for the target in effect" (
  seed: Int,
  steps: List<(u8, Action)>,
  pause_ms: u16,
  victim: ControllerId,
  repeat: Percent,
) {
  schedule = after_unheard_takeover(steps)
  dies = end_of(schedule) + 1ms * Int(pause_ms)
  trace = trace_of(Plan {
    seed,
    duration: dies + 2m,
    conditions: Conditions { repeat },
    faults: killing(victim, dies, schedule),
  })

  expect trace.until(dies + 10s).both_valves_obey(victim.partner(), since: dies)
  reign = trace.since((dies + 10s).round_up(1s))
  reign.expect_reign_of(victim.partner())
  expect reign.both_valves_obey(victim.partner(), since: dies)

  in_effect = trace.steerings().map(((_, _, target)) => target.serial).max()
  for (_, effect) in reign.effects() {
    if effect is :judged(order, :obeyed) { expect order.target.serial == in_effect }
  }
}
