// Proves that a superseded commander steps down. The program doesn't call this module.
//
// It runs the real cluster a beat at a time, on a network that loses nothing and delivers each
// beat's messages and replies before the next beat. The partner may be running, and old messages
// may be in flight.
part proofs/step_down

import ./cluster { Cluster }
import ./protocol { ControllerId, Message, Order, Stamp, Time, ValveId, beat_interval }
import ./thermostat { Celsius }

// One that has fallen silent needs a beat to get a valve's answer, and another to send a renewal.
pub fn run_up_to_two_beats(
  edit cluster: Cluster,
  id: ControllerId,
  valve: ValveId,
  start: Time,
  beer: [Celsius; 2],
) {
  proved require is_in_touch(cluster, id, valve), is_superseded(cluster, id)

  // It has given up its epoch.
  claim cluster.controller(id).epoch > (old cluster).controller(id).epoch

  epoch = cluster.controller(id).epoch
  run_beat(edit cluster, id, valve, beer[0], start)
  if cluster.controller(id).epoch == epoch {
    run_beat(edit cluster, id, valve, beer[1], start + beat_interval)
  }
}

pub spec fn is_in_touch(cluster: Cluster, id: ControllerId, valve: ValveId) -> Bool {
  cluster.network.is_lossless()
    and cluster.are_in_touch(:controller(id), :witness)
    and cluster.are_in_touch(:controller(id), :valve(valve))
}

pub spec fn is_superseded(cluster: Cluster, id: ControllerId) -> Bool {
  cluster.controller(id).is_in_command()
    and cluster.controller(id).epoch < cluster.witness.term.epoch
}
