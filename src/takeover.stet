// Proves that the steps of a takeover add up to one. The program doesn't call this module.
//
// It runs the real cluster a beat at a time, on a network that loses nothing and delivers each
// beat's messages and replies before the next beat. They may come in any order, or twice.
part proofs/takeover

import ./cluster { Cluster, no_valve_is_ahead_of_its_commander }
import ./protocol {
  ControllerId, Message, Node, Order, Stamp, Target, Time, ValveId, beat_interval,
}
import ./thermostat { Celsius }

// Runs one beat for each temperature, the first at `start`. The cluster may have had any past, so
// long as its old messages have all arrived. A wait that began by `start` ends within 5 s of it.
// Returns what the survivor steered to as the last beat began.
pub fn run_beats(
  edit cluster: Cluster,
  survivor: ControllerId,
  start: Time,
  beer: [Celsius],
) -> Target? {
  proved require is_sole_survivor(cluster, survivor), cluster.network.is_quiet()
  proved require cluster.waits_end_by(start + 5s)

  // On the ninth beat, and on every one after it, both valves do as the survivor says.
  claim if beer.size >= 9 { is_obeyed(cluster, survivor, beer[beer.size - 1], result) }

  // By then it commands the newest epoch, so no target has taken effect behind its back.
  claim if beer.size >= 9 { is_up_to_date(cluster, survivor) }

  var now = start, steered: Target? = none
  for beat, temperature in beer {
    invariant is_sole_survivor(cluster, survivor) and cluster.network.is_quiet()
    invariant now >= start + 1s * min(beat, 7) and (beat > 1 or now == start + 1s * beat)
    invariant has_the_say(cluster, survivor) or is_on_course(cluster, survivor, start, beat)
    invariant if beat >= 9 { is_obeyed(cluster, survivor, beer[beat - 1], steered) }

    steered = cluster.controller(survivor).steered_target()
    run_beat(edit cluster, survivor, temperature, now)
    now += beat_interval
  }

  steered
}

// Its partner is down, and it can reach the witness and both valves.
pub spec fn is_sole_survivor(cluster: Cluster, id: ControllerId) -> Bool {
  cluster.network.is_lossless()
    and not cluster.is_running(:controller(id.partner()))
    and cluster.are_in_touch(:controller(id), :witness)
    and cluster.are_in_touch(:controller(id), :valve(:upper))
    and cluster.are_in_touch(:controller(id), :valve(:lower))
}

// Both valves have obeyed its latest beat. They're open if the beer is too warm for the target that
// it steered to, and shut if it's too cold.
pub spec fn is_obeyed(
  cluster: Cluster,
  id: ControllerId,
  temperature: Celsius,
  steered: Target?,
) -> Bool {
  target = steered else return false
  every to: ValveId {
    cluster.controller(id).latest_stamp() == cluster.valve(to).newest
      and thermostat.suits(cluster.valve(to).position, temperature, target.setpoint)
  }
}

// It's in command of the newest epoch.
spec fn has_the_say(cluster: Cluster, id: ControllerId) -> Bool {
  cluster.controller(id).is_in_command() and is_up_to_date(cluster, id)
}

// Counting from 0, the two slowest ways both get the vote on beat 7. One is to be refused on beat
// 0, wait until beat 6, and learn the newest epoch from a denial. The other is to be obeyed on beat
// 0, and learn that epoch as its renewal is denied on beat 1.
spec fn is_on_course(cluster: Cluster, id: ControllerId, start: Time, beat: Int) -> Bool {
  if beat == 0 { return cluster.waits_end_by(start + 5s) }
  if cluster.controller(id).is_in_command() {
    beat == 1 and cluster.controller(id).is_answered() and cluster.waits_end_by(start + 5s)
  } else if is_up_to_date(cluster, id) {
    beat <= 7 and cluster.waits_end_by(start + 7s)
  } else {
    beat <= 6 and cluster.waits_end_by(start + 6s)
  }
}

spec fn is_up_to_date(cluster: Cluster, id: ControllerId) -> Bool {
  cluster.controller(id).epoch == cluster.witness.term.epoch
}

// Runs one beat, and delivers its messages and their replies.
fn run_beat(edit cluster: Cluster, id: ControllerId, temperature: Celsius, now: Time) {
  proved require is_sole_survivor(cluster, id), cluster.network.is_quiet()

  claim is_sole_survivor(cluster, id) and cluster.network.is_quiet()
  claim cluster.controller(id.partner()) == (old cluster).controller(id.partner())

  // One that has the say keeps it.
  claim if has_the_say(old cluster, id) {
    has_the_say(cluster, id)
      and is_obeyed(cluster, id, temperature, (old cluster).controller(id).steered_target())
  }

  // A superseded commander steps down, unless it must first get a valve's answer.
  claim if (old cluster).controller(id).is_in_command() and not has_the_say(old cluster, id) {
    cluster.witness == (old cluster).witness
      and if (old cluster).controller(id).is_answered() {
        has_stepped_down(cluster, id, now + 6s) and is_up_to_date(cluster, id)
      } else {
        has_stepped_down(cluster, id, now + 6s)
          or (cluster.controller(id).is_answered() and not is_up_to_date(cluster, id))
      }
  }

  // One that's waiting gets the say, or goes on waiting. Once it's due, it at least catches up.
  claim if not (old cluster).controller(id).is_in_command() and not has_the_say(cluster, id) {
    cluster.witness == (old cluster).witness
      and cluster.controller(id).role == (old cluster).controller(id).role
      and cluster.controller(id).epoch >= (old cluster).controller(id).epoch
      and if is_due(old cluster, id, now) {
        is_up_to_date(cluster, id) and not is_up_to_date(old cluster, id)
      }
  }

  spec before = cluster
  cluster.tick(temperature, now)
  proof beat_begins(before, cluster, id, temperature, now)
  while cluster.network.next_arrival() is some(arrives) {
    invariant is_sole_survivor(cluster, id)
    invariant cluster.controller(id.partner()) == before.controller(id.partner())
    invariant cluster.controller(id).unit() == before.controller(id).unit()
    invariant is_under_way(cluster, before, id, temperature, now)

    spec previous = cluster
    at = arrives.clamp(now, now + beat_interval)
    deliver_next(edit cluster, id, at)
    proof beat_goes_on(before, previous, cluster, id, temperature, now, at)
  }
}

// This is a function of its own so that the proof of one delivery stays small.
fn deliver_next(edit cluster: Cluster, id: ControllerId, at: Time) {
  proved require is_sole_survivor(cluster, id), not cluster.network.is_quiet()

  claim is_delivery(old cluster, cluster, id, at)

  _ = cluster.deliver(at)
}

spec fn has_stepped_down(cluster: Cluster, id: ControllerId, asks_by: Time) -> Bool {
  cluster.controller(id).role is :watching(watch) and watch.asks_from <= asks_by
}

// Its own wait is over, and so is the witness's.
spec fn is_due(cluster: Cluster, id: ControllerId, now: Time) -> Bool {
  cluster.controller(id).role is :watching(watch)
    and now >= watch.asks_from
    and now >= cluster.witness.protected_until
}
