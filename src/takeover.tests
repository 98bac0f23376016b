import random
import ./network { Conditions }

const warm = 19.0

fn settle(edit cluster: Cluster, now: Time) {
  while cluster.network.next_arrival() is not none { _ = cluster.deliver(now) }
}

fn beat(edit cluster: Cluster, id: ControllerId, now: Time) {
  cluster.tick_controller(id, 17.0, now)
  settle(edit cluster, now)
}

// The primary still thinks that epoch 1 is current. The valves have seen epoch 2, and the standby
// died with epoch 3.
fn slowest_start() -> Cluster {
  var cluster = Cluster.new(Conditions { repeat: 50 }, random.new(1))
  beat(edit cluster, :primary, 0s)
  cluster.cut(:controller(:primary), :controller(:standby))
  for second in 10..=12 { beat(edit cluster, :standby, 1s * second) }
  cluster.restart(:controller(:standby), 13s)
  beat(edit cluster, :standby, 20s)
  cluster.crash(:controller(:standby), 21s)
  cluster
}

test "the slowest takeover needs all nine beats" {
  beats = each(8, 9)
  var cluster = slowest_start()
  _ = run_beats(edit cluster, :primary, 21s, List.filled(beats, warm))
  expect cluster.controller(:primary).epoch == 4
  expect cluster.valves.count(valve => valve.position == :open) == if beats == 9 { 2 } else { 0 }
}
