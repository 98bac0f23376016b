// Proves that the steps of a takeover add up to one. The program doesn't call this module.
//
// It runs the real cluster a beat at a time, on a network that loses nothing and delivers each
// beat's messages and replies before the next beat. They may come in any order, or twice.
part proofs/takeover

import ./cluster { Cluster, no_valve_is_ahead_of_its_commander }
import ./protocol {
  ControllerId, Message, Node, Order, Stamp, Target, Time, ValveId, beat_interval, silence_limit,
}
import ./thermostat { Celsius }

// Runs one beat for each temperature, the first at `start`. The cluster may have had any past, so
// long as its old messages have all arrived. A wait that began by `start` ends within
// `silence_limit` of it. Returns what the survivor steered to as the last beat began.
pub fn run_beats(
  edit cluster: Cluster,
  survivor: ControllerId,
  start: Time,
  beer: [Celsius],
) -> Target? {
  proved require is_sole_survivor(cluster, survivor), cluster.network.is_quiet()
  proved require cluster.waits_end_by(start + silence_limit)

  // On the ninth beat, and on every one after it, both valves do as the survivor says. That's
  // the one after `vote_beat`, written as a number so that a longer wait can't stretch the promise.
  claim if beer.size >= 9 { is_obeyed(cluster, survivor, beer[beer.size - 1], result) }

  // By then it commands the newest epoch, so no target has taken effect behind its back.
  claim if beer.size >= 9 { is_up_to_date(cluster, survivor) }

  var now = start, steered: Target? = none
  for beat, temperature in beer {
    invariant is_sole_survivor(cluster, survivor) and cluster.network.is_quiet()
    invariant now >= start + beat_interval * min(beat, vote_beat)
      and (beat > 1 or now == start + beat_interval * beat)
    invariant has_the_say(cluster, survivor) or is_on_course(cluster, survivor, start, beat)
    invariant if beat - 1 > vote_beat { is_obeyed(cluster, survivor, beer[beat - 1], steered) }

    steered = cluster.controller(survivor).steered_target()
    run_beat(edit cluster, survivor, temperature, now)
    now += beat_interval
  }

  steered
}

// Its partner is down, and it can reach the witness and both valves.
pub spec fn is_sole_survivor(cluster: Cluster, id: ControllerId) -> Bool {
  cluster.network.is_lossless()
    and not cluster.is_running(:controller(id.partner()))
    and cluster.are_in_touch(:controller(id), :witness)
    and cluster.are_in_touch(:controller(id), :valve(:upper))
    and cluster.are_in_touch(:controller(id), :valve(:lower))
}

// Both valves have obeyed its latest beat. They're open if the beer is too warm for the target that
// it steered to, and shut if it's too cold.
pub spec fn is_obeyed(
  cluster: Cluster,
  id: ControllerId,
  temperature: Celsius,
  steered: Target?,
) -> Bool {
  target = steered else return false
  every to: ValveId {
    cluster.controller(id).latest_stamp() == cluster.valve(to).newest
      and thermostat.suits(cluster.valve(to).position, temperature, target.setpoint)
  }
}
