import ./protocol { Stamp, starting_target }

const warm = 19.0
const cold = 17.0

// Delivers every message, along with the replies.
fn Cluster.settle(edit self, now: Time) -> List<Effect> {
  var effects = List<Effect>()
  while @network.next_arrival() is not none {
    if @deliver(now)?.effect is some(effect) { effects.push(effect) }
  }

  effects
}

fn Cluster.beat(edit self, id: ControllerId, temperature: Celsius, now: Time) -> List<Effect> {
  @tick_controller(id, temperature, now)
  @settle(now)
}

// The primary has epoch 1, and opened both valves at 1 s.
fn cooling_cluster() -> Cluster {
  var cluster = Cluster.new(Conditions {}, random.new(1))
  expect cluster.beat(:primary, warm, 0s)
    == [:granted(:primary, 1), :took_command(:primary, 1, starting_target)]
  _ = cluster.beat(:primary, warm, 1s)
  expect cluster.valves.all(valve => valve.position == :open)
  cluster
}

test "the standby takes over from a dead primary" {
  var cluster = cooling_cluster()
  cluster.crash(:controller(:primary), 2s)
  expect cluster.beat(:primary, warm, 1m) == []
  expect cluster.beat(:standby, cold, 1m)
    == [:granted(:standby, 2), :took_command(:standby, 2, starting_target)]
  _ = cluster.beat(:standby, cold, 61s)
  expect cluster.valves.all(valve => valve.position == :shut)
}

test "it doesn't take over while the witness is down" {
  var cluster = cooling_cluster()
  cluster.crash(:controller(:primary), 2s)
  cluster.crash(:witness, 2s)
  expect cluster.beat(:standby, cold, 1000h) == []
}

test "when both ask at once, just one gets the epoch" (seed: Int) {
  var cluster = Cluster.new(Conditions { repeat: 50 }, random.new(seed))
  cluster.tick_controller(:primary, warm, 5s)
  cluster.tick_controller(:standby, warm, 5s)
  effects = cluster.settle(5s)
  winner = cluster.witness.term.holder else panic("nobody got a vote")
  expect effects == [:granted(winner, 1), :took_command(winner, 1, starting_target)]
}

test "a replaced primary is refused and steps down, even if all the others restart" {
  var cluster = cooling_cluster()
  cluster.cut(:controller(:primary), :controller(:standby))
  _ = cluster.beat(:standby, cold, 1m)
  _ = cluster.beat(:standby, cold, 61s)
  for node in protocol.nodes {
    if node != :controller(:primary) { cluster.restart(node, 62s) }
  }

  effects = cluster.beat(:primary, warm, 63s)
  for to in ValveId.all {
    order = Order {
      from: :primary,
      to,
      stamp: Stamp { epoch: 1, beat: 2 },
      position: :open,
      target: starting_target,
    }

    expect effects.has(:judged(order, :refused))
    expect cluster.valve(to).position == :shut
  }

  expect effects.has(:stepped_down(:primary, 2))
}

pub fn calm_network(edit cluster: Cluster) -> Time? { network.calm(edit cluster.network) }
