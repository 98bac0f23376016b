import ./cluster { Effect }
import ./protocol { Epoch }

const primary: Node = :controller(:primary)
const standby: Node = :controller(:standby)
const rough = Conditions { loss: 20, repeat: 20, delay: 10, max_delay: 10s }

type Trace { events: List<(Time, Event)> }

fn trace_of(plan: Plan) -> Trace {
  var events = List<(Time, Event)>()
  _ = run(plan, (now, event) => events.push((now, event)))
  Trace { events }
}

fn ten_minutes_with(faults: [(Time, Fault)]) -> Trace {
  trace_of(Plan { duration: 10m, faults: faults.map(((at, fault)) => Scheduled { at, fault }) })
}

fn Trace.effects(self) -> List<(Time, Effect)> {
  @events.filter_map(((at, event)) => {
    :delivery(delivery) = event else return none
    (at, try delivery.effect)
  })
}

fn Trace.readings(self) -> List<Reading> {
  @events.filter_map(((_, event)) => if event is :reading(reading) { reading } else { none })
}

// Who took command of which epoch, in order.
fn Trace.terms(self) -> List<(ControllerId, Epoch)> {
  @effects().filter_map(((_, effect)) => {
    if effect is :took_command(id, epoch) { (id, epoch) } else { none }
  })
}

fn Trace.holds_temperature(self) -> Bool {
  @readings().all(reading => 17.2 <= reading.temperature <= 18.8)
}

test "with no faults, the primary holds the temperature in a single epoch" {
  trace = ten_minutes_with([])
  expect trace.terms() == [(:primary, 1)] and trace.holds_temperature()
  expect trace.readings().size == 601
}

test "the standby takes over whenever the primary dies, and keeps command when it returns" {
  dies = 1m + 7s * each(0..12)
  trace = ten_minutes_with([(5m, :restart(primary)), (dies, :crash(primary))])
  expect trace.terms() == [(:primary, 1), (:standby, 2)] and trace.holds_temperature()
}

test "the standby takes over from a primary that never started" {
  trace = ten_minutes_with([(0s, :crash(primary))])
  expect trace.terms() == [(:standby, 1)] and trace.holds_temperature()
}

test "the primary takes over in turn when the standby dies" {
  trace = ten_minutes_with([(1m, :crash(primary)), (2m, :restart(primary)), (3m, :crash(standby))])
  expect trace.terms() == [(:primary, 1), (:standby, 2), (:primary, 3)]
  expect trace.holds_temperature()
}

test "the primary keeps command through the loss of any one link or other node" {
  fault: Fault = each(
    :cut(primary, standby),
    :cut(primary, :witness),
    :cut(primary, :valve(:upper)),
    :crash(standby),
    :crash(:witness),
    :restart(:witness),
    :crash(:valve(:lower)),
  )

  trace = ten_minutes_with([(2m, fault)])
  expect trace.terms() == [(:primary, 1)] and trace.holds_temperature()
}

test "a primary that can't reach the valves makes way for the standby" {
  trace =
    ten_minutes_with([(1m, :cut(primary, :valve(:upper))), (1m, :cut(primary, :valve(:lower)))])
  expect trace.terms() == [(:primary, 1), (:standby, 2)] and trace.holds_temperature()
}

test "with the witness down, the primary carries on when the valves come back" {
  trace =
    ten_minutes_with([(1m, :crash(:witness)), (2m, :isolate(primary)), (3m, :rejoin(primary))])
  expect trace.terms() == [(:primary, 1)]
  expect trace.readings().last_items(300).all(reading => 17.2 <= reading.temperature <= 18.8)
}

test "an isolated primary still thinks it's in command, until it rejoins" {
  trace = ten_minutes_with([(1m, :isolate(primary)), (2m, :rejoin(primary))])
  expect trace.readings()[119].in_command == [:primary, :standby]
  expect trace.readings()[121].in_command == [:standby]
  expect trace.holds_temperature()
}

test "without the witness, the standby lets the beer overheat" {
  trace = ten_minutes_with([(30s, :crash(:witness)), (30s, :crash(primary))])
  expect trace.terms() == [(:primary, 1)]
  expect trace.readings().any(reading => reading.temperature > tank.overheats_above)
}

test "a run repeats exactly, and another seed gives another run" {
  plan = Plan { seed: each(1..4), duration: 2m, conditions: rough }
  expect trace_of(plan) == trace_of(plan)
  expect trace_of(plan) != trace_of(Plan { ..plan, seed: 0 })
}
