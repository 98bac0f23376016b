// Decides whether the tank needs cooling.
import ./protocol { Position }

pub type Celsius = F64

// The beer should ferment at 18 °C. The gap between these keeps the valves from chattering.
pub const open_above = 18.3
pub const shut_below = 17.7

pub fn next_position(current: Position, temperature: Celsius) -> Position {
  if temperature > open_above { :open } else if temperature < shut_below { :shut } else { current }
}

// Warm beer is being cooled, and cold beer isn't.
pub spec fn suits(position: Position, temperature: Celsius) -> Bool {
  if position == :open { not (temperature < shut_below) } else { not (temperature > open_above) }
}

expect next_position(each(:open, :shut), 18.4) == :open
expect next_position(each(:open, :shut), 17.6) == :shut
expect next_position(:open, each(17.7, 18.3)) == :open
expect next_position(:shut, each(17.7, 18.3)) == :shut
