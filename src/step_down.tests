import random
import ./network { Conditions }

fn beat(edit cluster: Cluster, id: ControllerId, now: Time) {
  cluster.tick_controller(id, 18.0, now)
  while cluster.network.next_arrival() is not none { _ = cluster.deliver(now) }
}

test "a replaced commander only needs the second beat if it had fallen silent" {
  (unanswered, needed) = each((4, 1), (5, 2))
  var cluster = Cluster.new(Conditions { repeat: 50 }, random.new(1))
  beat(edit cluster, :primary, 0s)
  cluster.cut(:controller(:primary), :controller(:standby))
  for id in ValveId.all { cluster.crash(:valve(id), 1s) }
  for second in 1..=unanswered { beat(edit cluster, :primary, 1s * second) }
  for second in 20..=21 { beat(edit cluster, :standby, 1s * second) }
  cluster.cut(:controller(:standby), :valve(:lower))
  cluster.restart(:valve(:lower), 22s)

  run_up_to_two_beats(edit cluster, :primary, :lower, 22s, [18.0, 18.0])
  expect not cluster.controller(:primary).is_in_command()
  expect cluster.valve(:lower).newest == Stamp { epoch: 1, beat: unanswered + needed }
}
