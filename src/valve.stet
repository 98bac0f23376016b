// A cooling valve. It fences off a superseded controller by remembering the newest epoch it has
// seen.
import ./protocol { Position, Stamp, Time }

// A valve that gets no new order for this long shuts, or else one that was cut off while open would
// chill the beer for good. It's long enough to ride out a takeover.
const order_lifetime = 30s

// What a valve did with an order.
pub type Verdict =
  | obeyed
  | ignored  // The order is a repeat, or a later one from its epoch has overtaken it.
  | refused  // The order is from a superseded controller.

pub type Valve {
  // The stamp of the last order that it obeyed. This is all that a valve keeps on disk.
  pub readonly newest: Stamp = Stamp {},
  pub readonly position: Position = :shut,
  shuts_at: Time = 0s,
}
  claim every method { not (old @newest).is_after(@newest) }

pub fn Valve.new() -> Valve { Valve {} }

// A spring shuts the valve when it loses power.
pub fn Valve.restart(edit self) {
  claim @newest == old @newest and @position == :shut

  self = Valve { newest: @newest }
}

pub fn Valve.tick(edit self, now: Time) {
  claim @has_ticked(old self, now)

  if now >= @shuts_at { @position = :shut }
}

// It's shut if its last order has run out, and otherwise it's as it was.
pub spec fn Valve.has_ticked(self, before: Valve, now: Time) -> Bool {
  self == if now >= before.shuts_at { Valve { ..before, position: :shut } } else { before }
}

pub fn Valve.receive(edit self, stamp: Stamp, position: Position, now: Time) -> Verdict {
  // It remembers every epoch that it sees, and refuses exactly the older ones.
  claim @newest.epoch == max(old @newest.epoch, stamp.epoch)
  claim (result == :refused) == (stamp.epoch < old @newest.epoch)

  // It obeys every order that's news, and no other order moves it.
  claim (result == :obeyed) == stamp.is_after(old @newest)
  claim if result == :obeyed {
    @newest == stamp and @position == position and @shuts_at == now + order_lifetime
  } else {
    self == old self
  }

  if stamp.epoch < @newest.epoch { return :refused }
  if not stamp.is_after(@newest) { return :ignored }
  self = Valve { newest: stamp, position, shuts_at: now + order_lifetime }
  :obeyed
}
