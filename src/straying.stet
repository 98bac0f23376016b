// Finds the longest that the beer stayed far from its target.
import ./protocol { Degrees, Setpoint, Time }
import ./thermostat { Celsius, threshold }

// Beer that's further than this from its target, either way, is astray.
pub const tolerance: Degrees = 1

// A shorter stretch may just be the beer on its way to a new target.
const min_reported = 30m

// Consecutive beats at which the beer was astray from one setpoint.
pub data Stretch { setpoint: Setpoint, first: Time, last: Time }

fn Stretch.length(self) -> Duration { @last - @first }

pub type Straying {
  current: Stretch? = none,
  longest: Stretch? = none,  // the earliest, in a tie
}

pub fn Straying.new() -> Straying { Straying {} }

// Call this on every beat.
pub fn Straying.note_beat(edit self, now: Time, temperature: Celsius, setpoint: Setpoint) {
  if not is_astray(temperature, setpoint) {
    @current = none
    return
  }

  first = if @current is some(current) and current.setpoint == setpoint {
    current.first
  } else {
    now
  }

  stretch = Stretch { setpoint, first, last: now }
  @current = stretch
  if @longest is some(longest) and longest.length() >= stretch.length() { return }
  @longest = stretch
}

fn is_astray(temperature: Celsius, setpoint: Setpoint) -> Bool {
  temperature < threshold(setpoint, -tolerance) or temperature > threshold(setpoint, tolerance)
}

pub fn Straying.worth_reporting(self) -> Stretch? {
  longest = try @longest
  if longest.length() >= min_reported { longest } else { none }
}
