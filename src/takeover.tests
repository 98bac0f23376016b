import random
import ./cluster { play_beat }
import ./network { Conditions }

const warm = 19.0
const cold = 17.0

// The primary still thinks that epoch 1 is current, but the standby died with epoch 3. The primary
// may have fallen silent for want of an answer, and the valves may have seen epoch 2.
fn stale_start(is_silent: Bool, do_valves_know: Bool) -> Cluster {
  var cluster = Cluster.new(Conditions { repeat: 50 }, random.new(1))
  _ = play_beat(edit cluster, :primary, cold, 0s)
  cluster.cut(:controller(:primary), :controller(:standby))
  if is_silent {
    for id in ValveId.all { cluster.crash(:valve(id), 1s) }
    for second in 1..=5 { _ = play_beat(edit cluster, :primary, cold, 1s * second) }
    for id in ValveId.all { cluster.restart(:valve(id), 6s) }
  }

  for second in 10..=12 {
    if do_valves_know or cluster.controller(:standby).epoch < 2 {
      _ = play_beat(edit cluster, :standby, cold, 1s * second)
    }
  }

  cluster.restart(:controller(:standby), 13s)
  _ = play_beat(edit cluster, :standby, cold, 20s)
  cluster.crash(:controller(:standby), 21s)
  cluster
}

test "the slowest takeovers need all nine beats, and one that's denied at once needs eight" {
  (is_silent, needed) = each((true, 9), (false, 8))
  beats = each(needed - 1, needed)
  do_valves_know = each(false, true)
  var cluster = stale_start(is_silent, do_valves_know)
  _ = run_beats(edit cluster, :primary, 21s, List.filled(beats, warm))
  expect cluster.controller(:primary).epoch == 4
  expect cluster.valves.all(valve => (valve.newest.epoch == 4) == (beats == needed))

  // Valves that know of no newer epoch obey its first order, before it steps down.
  is_open = beats == needed or not do_valves_know
  expect cluster.valves.all(valve => (valve.position == :open) == is_open)
}
