// Decides whether the tank needs cooling.
import ./protocol { Degrees, Position, Setpoint }

pub type Celsius = F64

// How far the beer may be from its target before the valves move. This keeps them from chattering.
const dead_band: Degrees = 0.3

// The temperature that's `margin` above the setpoint. They're added as decimals, so that the result
// is the float that's nearest to their true sum.
pub fn threshold(setpoint: Setpoint, margin: Degrees) -> Celsius { F64(setpoint + margin) }

fn open_above(setpoint: Setpoint) -> Celsius { threshold(setpoint, dead_band) }
fn shut_below(setpoint: Setpoint) -> Celsius { threshold(setpoint, -dead_band) }

pub fn next_position(current: Position, temperature: Celsius, setpoint: Setpoint) -> Position {
  if temperature > open_above(setpoint) { return :open }
  if temperature < shut_below(setpoint) { :shut } else { current }
}

// Warm beer is being cooled, and cold beer isn't.
pub spec fn suits(position: Position, temperature: Celsius, setpoint: Setpoint) -> Bool {
  if position == :open {
    not (temperature < shut_below(setpoint))
  } else {
    not (temperature > open_above(setpoint))
  }
}

expect next_position(each(:open, :shut), 18.4, 18.0) == :open
expect next_position(each(:open, :shut), 17.6, 18.0) == :shut
expect next_position(:open, each(17.7, 18.3), 18.0) == :open
expect next_position(:shut, each(17.7, 18.3), 18.0) == :shut

test "the valves move just beyond 0.3 °C from any target" {
  tenths = each(100..=210)
  setpoint = Setpoint.units(tenths)
  low = "{tenths - 3}e-1".to_float() else panic("that's a number")
  high = "{tenths + 3}e-1".to_float() else panic("that's a number")
  expect next_position(:shut, high, setpoint) == :shut
  expect next_position(:shut, high + 1e-9, setpoint) == :open
  expect next_position(:open, low, setpoint) == :open
  expect next_position(:open, low - 1e-9, setpoint) == :shut
}
