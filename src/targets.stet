// Follows the brewer's targets through a run. Each takes effect, is overtaken or stays unmet.
import ./protocol { Target, Time, starting_target }

pub type Targets {
  given_at: List<Time> = [],                         // in order of serial number, from 1
  pub readonly in_effect: Target = starting_target,  // the newest that has taken effect
  pub readonly took_effect: Size = 0,
  pub readonly longest_wait: Duration = 0s,
}

pub fn Targets.new() -> Targets { Targets {} }

pub fn Targets.note_given(edit self, now: Time) { @given_at.push(now) }

// A controller has begun to steer to the target. That's no news if one has steered to it before, or
// to a newer one.
pub fn Targets.note_steered(edit self, target: Target, now: Time) {
  if not target.is_newer_than(@in_effect) { return }
  @longest_wait = max(@longest_wait, now - @given_at[target.serial - 1])
  @in_effect = target
  @took_effect += 1
}

pub fn Targets.given(self) -> Int { @given_at.size }
pub fn Targets.overtaken(self) -> Int { @in_effect.serial - @took_effect }
pub fn Targets.unmet(self) -> Int { @given() - @in_effect.serial }
