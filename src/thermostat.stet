// Decides whether the tank needs cooling.
import ./protocol { Position, Setpoint }

pub type Celsius = F64

// The gap between these keeps the valves from chattering. They add whole tenths, so that each is
// the float that's nearest to its true value.
pub fn open_above(setpoint: Setpoint) -> Celsius { F64(setpoint.units + 3) / 10.0 }
fn shut_below(setpoint: Setpoint) -> Celsius { F64(setpoint.units - 3) / 10.0 }

pub fn next_position(current: Position, temperature: Celsius, setpoint: Setpoint) -> Position {
  if temperature > open_above(setpoint) { return :open }
  if temperature < shut_below(setpoint) { :shut } else { current }
}

// Warm beer is being cooled, and cold beer isn't.
pub spec fn suits(position: Position, temperature: Celsius, setpoint: Setpoint) -> Bool {
  if position == :open {
    not (temperature < shut_below(setpoint))
  } else {
    not (temperature > open_above(setpoint))
  }
}

expect next_position(each(:open, :shut), 18.4, 18.0) == :open
expect next_position(each(:open, :shut), 17.6, 18.0) == :shut
expect next_position(:open, each(17.7, 18.3), 18.0) == :open
expect next_position(:shut, each(17.7, 18.3), 18.0) == :shut

test "the valves move just beyond 0.3 °C from any target" {
  tenths = each(100..=210)
  setpoint = Setpoint.units(tenths)
  low = "{tenths - 3}e-1".to_float() else panic("that's a number")
  high = "{tenths + 3}e-1".to_float() else panic("that's a number")
  expect next_position(:shut, high, setpoint) == :shut
  expect next_position(:shut, high + 1e-9, setpoint) == :open
  expect next_position(:open, low, setpoint) == :open
  expect next_position(:open, low - 1e-9, setpoint) == :shut
}
