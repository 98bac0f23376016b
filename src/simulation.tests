// These test the simulation's own loop. The tests in runs/ use it to try the nodes' rules.
import ./testing/schedules { primary, rough, standby }
import ./testing/traces { Trace, ten_minutes_with, trace_of }

// A run that a test can look into and change, and then resume.
pub type PausedRun {
  world: World,
  pub readonly now: Time = 0s,
  pub readonly trace: Trace = Trace { events: [] },
}

pub fn PausedRun.at_end_of(plan: Plan) -> PausedRun {
  var paused = PausedRun { world: World.new(plan) }
  paused.resume_until(plan.duration)
  paused
}

pub fn PausedRun.cluster(self) -> edit Cluster { @world.cluster }

pub fn PausedRun.resume_until(edit self, end: Time) {
  while @world.next_step() is (at, step) and at <= end {
    if @world.take_step(step, at) is some(event) { @trace.events.push((at, event)) }
  }

  @now = end
}

test "a valve shuts as it crashes or restarts, and opens again at the next order" {
  upper: Node = :valve(:upper)
  trace = ten_minutes_with([(30s, :crash(upper)), (32s, :restart(upper)), (35s, :restart(upper))])
  expect trace.readings()[29..37].map(reading => reading.open_valves) == [2, 1, 1, 1, 2, 2, 1, 2]
}

test "a node that's down hears nothing, and says nothing" {
  node = each(protocol.nodes)
  trace = ten_minutes_with([(10s, :crash(node)), (5m, :restart(node))])
  for (at, event) in trace.events {
    :delivery(delivery) = event else continue
    (sender, recipient) = delivery.message.route()
    if 10s <= at < 5m { expect recipient != node }
    if 10050ms < at < 5m { expect sender != node }
  }
}

test "with both valves down, no order opens them" {
  trace = ten_minutes_with([(30s, :crash(:valve(:upper))), (30s, :crash(:valve(:lower)))])
  expect trace.readings()[30..].all(reading => reading.open_valves == 0)
}

test "a valve that's cut off while open shuts 30 seconds after its last order" {
  trace = ten_minutes_with([(30s, :isolate(:valve(:upper))), (30s, :isolate(:valve(:lower)))])
  expect trace.readings()[30..60].all(reading => reading.open_valves == 2)
  expect trace.readings()[60..].all(reading => reading.open_valves == 0)
}

test "faults with the same time happen in the order given" {
  crash = (0s, Fault.crash(primary))
  restart = (0s, Fault.restart(primary))
  no_standby = (0s, Fault.crash(standby))
  expect ten_minutes_with([crash, no_standby, restart]).terms() == [(:primary, 1)]
  expect ten_minutes_with([restart, no_standby, crash]).terms() == []
}

test "the totals count a message to a cut link as lost, but not one to a node that's down" {
  (fault, lost) = each((Fault.isolate(:witness), 10), (Fault.crash(:witness), 0))
  plan = Plan { duration: 10500ms, schedule: [Scheduled { at: 500ms, action: :fault(fault) }] }
  expect run(plan, (_, _) => {}).lost == lost
}

test "a run repeats exactly, and another seed gives another run" {
  plan = Plan { seed: each(1..4), duration: 2m, conditions: rough }
  expect trace_of(plan) == trace_of(plan)
  expect trace_of(plan) != trace_of(Plan { ..plan, seed: 0 })
}
