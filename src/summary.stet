// Adds up what happened in a run.
import ./cluster { Effect }
import ./protocol { Time }
import ./simulation { Event }
import ./straying { Straying }
import ./tank
import ./targets { Targets }
import ./thermostat { Celsius }

pub data Summary {
  faults: Size = 0,
  epochs: Size = 0,
  obeyed: Size = 0,
  ignored: Size = 0,
  refused: Size = 0,
  last_obeyed: Time = 0s,
  longest_unattended: Duration = 0s,  // the longest time in which no valve obeyed an order
  targets: Targets = Targets.new(),
  straying: Straying = Straying.new(),
  coldest: Celsius = tank.starting_temperature,
  warmest: Celsius = tank.starting_temperature,
}

pub fn Summary.add(edit self, now: Time, event: Event) {
  @longest_unattended = max(@longest_unattended, now - @last_obeyed)
  match event {
    :fault(_) => @faults += 1
    :target(_, _) => @targets.note_given(now)
    :delivery(delivery) => if delivery.effect is some(effect) { @add_effect(now, effect) }
    :reading(reading) => {
      @coldest = min(@coldest, reading.temperature)
      @warmest = max(@warmest, reading.temperature)
      @straying.note_beat(now, reading.temperature, @targets.in_effect.setpoint)
    }
    :end => {}
  }
}

fn Summary.add_effect(edit self, now: Time, effect: Effect) {
  match effect {
    :granted(_, _) => @epochs += 1
    :judged(_, :obeyed) => {
      @obeyed += 1
      @last_obeyed = now
    }
    :judged(_, :ignored) => @ignored += 1
    :judged(_, :refused) => @refused += 1
    :took_command(_, _, target) | :steered(_, target) => @targets.note_steered(target, now)
    :stepped_down(_, _) | :recorded(_) => {}
  }
}

pub fn Summary.overheated(self) -> Bool { @warmest > tank.overheats_above }
