import random
import ./cluster { play_beat }
import ./network { Conditions }

test "a superseded commander only needs the second beat if it had fallen silent" {
  (unanswered, needed) = each((4, 1), (5, 2))
  var cluster = Cluster.new(Conditions { repeat: 50 }, random.new(1))
  _ = play_beat(edit cluster, :primary, 18.0, 0s)
  cluster.cut(:controller(:primary), :controller(:standby))
  for id in ValveId.all { cluster.crash(:valve(id), 1s) }
  for second in 1..=unanswered { _ = play_beat(edit cluster, :primary, 18.0, 1s * second) }
  for second in 20..=21 { _ = play_beat(edit cluster, :standby, 18.0, 1s * second) }
  cluster.cut(:controller(:standby), :valve(:lower))
  cluster.restart(:valve(:lower), 22s)

  run_up_to_two_beats(edit cluster, :primary, :lower, 22s, [18.0, 18.0])
  expect not cluster.controller(:primary).is_in_command()
  expect cluster.valve(:lower).newest == Stamp { epoch: 1, beat: unanswered + needed }
}
