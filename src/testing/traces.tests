// Records a simulated run, and answers the questions that tests ask about it.
import ../actions { Fault, Scheduled }
import ../cluster { Effect }
import ../protocol { ControllerId, Epoch, Target, Time, ValveId }
import ../simulation { Event, Plan, Reading }
import ../thermostat { Celsius }

pub data Trace { events: List<(Time, Event)> }

pub fn trace_of(plan: Plan) -> Trace {
  var events = List<(Time, Event)>()
  _ = simulation.run(plan, (now, event) => events.push((now, event)))
  Trace { events }
}

pub fn ten_minutes_with(faults: [(Time, Fault)]) -> Trace {
  trace_of(Plan {
    duration: 10m,
    schedule: faults.map(((at, fault)) => Scheduled { at, action: :fault(fault) }),
  })
}

pub fn Trace.until(self, end: Time) -> Trace {
  Trace { events: @events.filter(((at, _)) => at <= end) }
}

pub fn Trace.since(self, start: Time) -> Trace {
  Trace { events: @events.filter(((at, _)) => at >= start) }
}

pub fn Trace.effects(self) -> List<(Time, Effect)> {
  @events.filter_map(((at, event)) => {
    :delivery(delivery) = event else return none
    (at, try delivery.effect)
  })
}

// Who took command of which epoch, in order.
pub fn Trace.terms(self) -> List<(ControllerId, Epoch)> {
  @effects().filter_map(((_, effect)) => {
    if effect is :took_command(id, epoch, _) { (id, epoch) } else { none }
  })
}

// When the witness granted each epoch, to the second.
pub fn Trace.grant_seconds(self) -> List<Int> {
  @effects().filter_map(((at, effect)) => {
    if effect is :granted(_, _) { at.seconds() } else { none }
  })
}

// Each time that a controller began to steer to a target.
pub fn Trace.steerings(self) -> List<(Time, ControllerId, Target)> {
  @effects().filter_map(((at, effect)) => {
    if effect is :took_command(id, _, target) | :steered(id, target) {
      (at, id, target)
    } else {
      none
    }
  })
}

pub fn Trace.both_valves_obey(self, from: ControllerId, since: Time) -> Bool {
  effects = @effects()
  ValveId.all.all(to => effects.any(((at, effect)) => {
    at >= since and effect is :judged(order, :obeyed) and order.from == from and order.to == to
  }))
}

pub fn Trace.readings(self) -> List<Reading> {
  @events.filter_map(((_, event)) => if event is :reading(reading) { reading } else { none })
}

pub fn Trace.warmest(self) -> Celsius {
  @readings().map(reading => reading.temperature).max() else panic("no readings")
}

pub fn Trace.holds_temperature(self) -> Bool {
  @readings().all(reading => 17.2 <= reading.temperature <= 18.8)
}
