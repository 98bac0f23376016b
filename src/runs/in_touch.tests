// A commander that's in touch with the witness and a valve soon hears from the witness.
import ../actions { Action, Fault, Scheduled }
import ../network { Conditions, Percent }
import ../protocol { ControllerId, Node, Setpoint, Target, ValveId }
import ../simulation { PausedRun, Plan }
import ../testing/schedules { after_unheard_takeover, end_of, spaced_actions, standby }
import ../testing/traces { trace_of }

// Runs until a while after the schedule's end, on a network that loses and delays nothing.
fn paused_after(schedule: [Scheduled], pause_ms: u16, seed: Int, repeat: Percent) -> PausedRun {
  duration = end_of(schedule) + 1ms * Int(pause_ms)
  PausedRun.at_end_of(Plan { seed, duration, conditions: Conditions { repeat }, schedule })
}

// Lets the controllers reach the witness and one valve, and repairs nothing else.
fn put_in_touch(edit run: PausedRun, ids: [ControllerId], valve: ValveId) {
  now = run.now
  edit cluster = run.cluster()
  for node in [Node.witness, :valve(valve)] {
    if not cluster.is_running(node) { cluster.restart(node, now) }
    for id in ids { cluster.mend(:controller(id), node) }
  }
}

test "a commander that's in touch steers to its saved target within 3 seconds" (
  seed: Int,
  steps: List<(u8, Action)>,
  pause_ms: u16,
  setpoint: Setpoint,
  reached: ValveId,
  repeat: Percent,
) {
  // The target is given as the troubles end. The commander may have fallen silent by then.
  var run = paused_after(spaced_actions(steps), pause_ms, seed, repeat)
  term = copy run.cluster().witness.term
  id = term.holder?.id else return
  commander = run.cluster().controller(id)
  if not commander.is_in_command() or commander.epoch != term.epoch { return }
  put_in_touch(edit run, [id], reached)

  target = Target { serial: run.cluster().setpoints.size, setpoint }
  expect run.cluster().give_target(setpoint)
  run.resume_until(run.now + 3s)
  if run.cluster().witness.term == term {
    expect run.cluster().controller(id).steered_target() == target
  }
}

test "a commander that had fallen silent needs two beats to steer to its target" {
  lower: Node = :valve(:lower)
  troubles = [
    (1m, Fault.crash(standby)),
    (1m, Fault.crash(:valve(:upper))),
    (1m, Fault.crash(lower)),
    (120050ms, Fault.restart(lower)),
  ]
  schedule = troubles.map(((at, fault)) => Scheduled { at, action: :fault(fault) })
  given = Scheduled { at: 90s, action: :target(12.5) }
  trace = trace_of(Plan { seed: each(1..=20), duration: 3m, schedule: schedule + [given] })
  [_, (at, _, target)] = trace.steerings() else panic("it should steer to two targets")
  expect 122s < at <= 122100ms and target.setpoint == 12.5
}

test "a superseded commander that's in touch steps down within 3 seconds" (
  seed: Int,
  steps: List<(u8, Action)>,
  pause_ms: u16,
  reached: ValveId,
  repeat: Percent,
) {
  var run = paused_after(after_unheard_takeover(steps), pause_ms, seed, repeat)
  superseded = ControllerId.all.filter(id => {
    controller = run.cluster().controller(id)
    controller.is_in_command() and controller.epoch < run.cluster().witness.term.epoch
  })

  put_in_touch(edit run, superseded, reached)
  run.resume_until(run.now + 3s)
  for id in superseded { expect not run.cluster().controller(id).is_in_command() }
}
