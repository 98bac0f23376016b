// Builds the faults and targets that tests put a run through.
import ../actions { Action, Fault, Scheduled }
import ../network { Conditions }
import ../protocol { ControllerId, Node, Time }

pub const primary: Node = :controller(:primary)
pub const standby: Node = :controller(:standby)
pub const rough = Conditions { loss: 20, repeat: 20, delay: 10, max_delay: 10s }

// Spaces the faults out, each up to 25.5 seconds after the last.
pub fn spaced(steps: [(u8, Fault)]) -> List<Scheduled> {
  spaced_actions(steps.map(((tenths, fault)) => (tenths, Action.fault(fault))))
}

pub fn spaced_actions(steps: [(u8, Action)]) -> List<Scheduled> {
  var at = 0s, schedule = List<Scheduled>()
  for (tenths, action) in steps {
    at += 100ms * Int(tenths)
    schedule.push(Scheduled { at, action })
  }

  schedule
}

// Follows the steps after a start that they would seldom hit on. The primary has been superseded,
// and a target has taken effect, but neither it nor a valve has heard so.
pub fn after_unheard_takeover(steps: [(u8, Action)]) -> List<Scheduled> {
  opening: List<(u8, Action)> = [
    (100, :fault(:isolate(primary))),
    (0, :fault(:cut(standby, :valve(:upper)))),
    (0, :fault(:cut(standby, :valve(:lower)))),
    (70, :target(12.0)),
  ]
  spaced_actions(opening + steps)
}

pub fn chaos_until(seed: Int, end: Time) -> List<Scheduled> {
  actions.chaos(seed, end).filter(step => step.at < end).sorted_by(step => step.at)
}

// Follows the schedule, and then kills one controller and repairs all the rest. Nodes that are
// running are left as they are.
pub fn killing(victim: ControllerId, at: Time, schedule: [Scheduled]) -> List<Scheduled> {
  var ending = List<Fault>()
  for node in protocol.nodes {
    last = schedule.last_where(step => match step.action {
      :fault(:crash(other) | :restart(other)) => other == node
      :fault(:replace(id)) => node == :controller(id)
      else => false
    })

    if last?.action == :fault(:crash(node)) { ending.push(:restart(node)) }
    ending.push(:rejoin(node))
  }

  ending.push(:crash(:controller(victim)))
  schedule + ending.map(fault => Scheduled { at, action: :fault(fault) })
}

pub fn end_of(schedule: [Scheduled]) -> Time { schedule.last()?.at else 0s }
