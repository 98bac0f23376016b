const warm = 19.0
const cold = 17.0

// Delivers every message, along with the replies.
pub fn settle(edit cluster: Cluster, now: Time) -> List<Effect> {
  var effects = List<Effect>()
  while cluster.network.next_arrival() is not none {
    if cluster.deliver(now)?.effect is some(effect) { effects.push(effect) }
  }

  effects
}

// Runs one controller's beat, and settles the network.
pub fn play_beat(
  edit cluster: Cluster,
  id: ControllerId,
  temperature: Celsius,
  now: Time,
) -> List<Effect> {
  cluster.tick_controller(id, temperature, now)
  settle(edit cluster, now)
}

pub fn calm_network(edit cluster: Cluster) -> Time? { network.calm(edit cluster.network) }

// The primary has epoch 1, and opened both valves at 1 s.
fn cooling_cluster() -> Cluster {
  var cluster = Cluster.new(Conditions {}, random.new(1))
  expect play_beat(edit cluster, :primary, warm, 0s)
    == [:granted(:primary, 1), :took_command(:primary, 1, starting_target)]
  _ = play_beat(edit cluster, :primary, warm, 1s)
  expect cluster.valves.all(valve => valve.position == :open)
  cluster
}

test "the standby takes over from a dead primary" {
  var cluster = cooling_cluster()
  cluster.crash(:controller(:primary), 2s)
  expect play_beat(edit cluster, :primary, warm, 1m) == []
  expect play_beat(edit cluster, :standby, cold, 1m)
    == [:granted(:standby, 2), :took_command(:standby, 2, starting_target)]
  _ = play_beat(edit cluster, :standby, cold, 61s)
  expect cluster.valves.all(valve => valve.position == :shut)
}

test "it doesn't take over while the witness is down" {
  var cluster = cooling_cluster()
  cluster.crash(:controller(:primary), 2s)
  cluster.crash(:witness, 2s)
  expect play_beat(edit cluster, :standby, cold, 1000h) == []
}

test "when both ask at once, just one gets the epoch" (seed: Int) {
  var cluster = Cluster.new(Conditions { repeat: 50 }, random.new(seed))
  cluster.tick_controller(:primary, warm, 5s)
  cluster.tick_controller(:standby, warm, 5s)
  effects = settle(edit cluster, 5s)
  winner = cluster.witness.term.holder?.id else panic("nobody got a vote")
  expect effects == [:granted(winner, 1), :took_command(winner, 1, starting_target)]
}

test "a superseded primary is refused and steps down, even if all the others restart" {
  var cluster = cooling_cluster()
  cluster.cut(:controller(:primary), :controller(:standby))
  _ = play_beat(edit cluster, :standby, cold, 1m)
  _ = play_beat(edit cluster, :standby, cold, 61s)
  for node in protocol.nodes {
    if node != :controller(:primary) { cluster.restart(node, 62s) }
  }

  effects = play_beat(edit cluster, :primary, warm, 63s)
  for to in ValveId.all {
    order = Order {
      from: :primary,
      to,
      stamp: Stamp { epoch: 1, beat: 2 },
      position: :open,
      target: starting_target,
    }

    expect effects.has(:judged(order, :refused))
    expect cluster.valve(to).position == :shut
  }

  expect effects.has(:stepped_down(:primary, 2))
}

const cold_spell = Target { serial: 1, setpoint: 12.5 }

test "a confirmed target outlives its commander, though the standby missed it" {
  var cluster = cooling_cluster()
  cluster.crash(:controller(:standby), 2s)
  expect cluster.give_target(12.5)
  effects =
    play_beat(edit cluster, :primary, cold, 2s).filter(effect => effect is not :judged(_, _))
  expect effects == [:recorded(cold_spell), :steered(:primary, cold_spell)]

  cluster.crash(:controller(:primary), 3s)
  cluster.restart(:controller(:standby), 3s)
  cluster.restart(:witness, 3s)
  expect cluster.controller(:standby).saved_target == starting_target
  expect play_beat(edit cluster, :standby, cold, 1m)
    == [:granted(:standby, 2), :took_command(:standby, 2, cold_spell)]
}

test "a renewal that's late still has its target recorded, but is no sign of life" {
  var cluster = cooling_cluster()
  expect cluster.give_target(12.5)
  late: Message = :renewal(:primary, Stamp { epoch: 1, beat: 1 }, cold_spell)
  cluster.network.send(late, 3s)
  expect settle(edit cluster, 3s) == [:recorded(cold_spell), :steered(:primary, cold_spell)]
  expect cluster.witness.protected_until == 6s
}

test "a superseded commander is told to step down, and not of its successor's target" {
  var cluster = cooling_cluster()
  for other in [Node.controller(:standby), :valve(:upper), :valve(:lower)] {
    cluster.cut(:controller(:primary), other)
  }

  _ = play_beat(edit cluster, :standby, cold, 1m)
  expect cluster.give_target(12.5)
  if each(false, true) {
    expect play_beat(edit cluster, :standby, cold, 61s).has(:steered(:standby, cold_spell))
  }

  expect play_beat(edit cluster, :primary, cold, 62s) == [:stepped_down(:primary, 2)]
  expect cluster.controller(:primary).steered_target() is none
}

// Sends the message, and returns the replies that arrive.
fn Cluster.replies_to(edit self, message: Message, now: Time) -> List<Message> {
  @network.send(message, now)
  expect @deliver(now)?.message == message

  var replies = List<Message>()
  while @deliver(now) is some(delivery) { replies.push(delivery.message) }
  replies
}

test "each old renewal gets one denial, unless its name has the newest epoch, and changes nothing" {
  var cluster = cooling_cluster()
  expect cluster.give_target(12.5)
  cluster.restart(:controller(:primary), 2s)
  holder = each(ControllerId.all)
  expect play_beat(edit cluster, holder, cold, 1m).has(:granted(holder, 2))
  if each(false, true) { cluster.replace(:primary, 1m) }
  if each(false, true) { cluster.restart(:witness, 1m) }

  before = copy cluster.witness
  late: Message = :renewal(:primary, Stamp { epoch: 1, beat: each(1, 9) }, each(none, cold_spell))
  replies: List<Message> = if holder == :primary { [] } else { [:denial(:primary, 2)] }
  for _ in 0..2 {
    expect cluster.replies_to(late, 61s) == replies and cluster.witness == before
  }
}

test "a late denial doesn't unseat the newest epoch's commander" {
  var cluster = cooling_cluster()
  cluster.restart(:controller(:primary), 2s)
  _ = play_beat(edit cluster, :primary, cold, 1m)
  cluster.network.send(:denial(:primary, each(1, 2)), 61s)
  expect settle(edit cluster, 61s) == [] and cluster.controller(:primary).is_in_command()
}

test "a target is missed just when both controllers are down" {
  var cluster = cooling_cluster()
  cluster.crash(:controller(each(ControllerId.all)), 2s)
  expect cluster.give_target(12.5)
  for id in ControllerId.all { cluster.crash(:controller(id), 3s) }
  expect not cluster.give_target(20.0)
  expect cluster.controllers.map(controller => controller.saved_target.serial).sorted() == [0, 1]
}

test "a swap changes no other node and no link, and sends nothing" {
  var cluster = cooling_cluster()
  id = each(ControllerId.all)
  expect cluster.give_target(12.5)
  cluster.cut(:controller(id), :valve(:upper))
  cluster.tick(warm, 2s)
  if each(false, true) { cluster.crash(:controller(id), 2s) }

  before = copy cluster
  cluster.replace(id, 2s)
  expect cluster.controller(id.partner()) == before.controller(id.partner())
  expect cluster.witness == before.witness and cluster.valves == before.valves
  expect network.is_unchanged(cluster.network, before.network)

  spare = cluster.controller(id)
  expect cluster.is_running(:controller(id)) and not spare.is_in_command()
  expect spare.epoch == 0 and spare.saved_target == starting_target
}

test "a spare is denied the old unit's epoch, and the valves obey it in the next" {
  var cluster = cooling_cluster()
  for _ in 0..each(1, 2) { cluster.replace(:primary, 2s) }
  expect play_beat(edit cluster, :primary, cold, 6999ms) == []
    and cluster.controller(:primary).epoch == 0
  expect play_beat(edit cluster, :primary, cold, 7s) == []
    and cluster.controller(:primary).epoch == 1
  expect play_beat(edit cluster, :primary, cold, 8s)
    == [:granted(:primary, 2), :took_command(:primary, 2, starting_target)]
  _ = play_beat(edit cluster, :primary, cold, 9s)
  expect cluster.valves.all(valve => valve.position == :shut)
}

test "a late copy of the old unit's vote doesn't put a spare in command" {
  var cluster = cooling_cluster()
  cluster.network.send(:vote(cluster.controller(:primary).unit(), 1, starting_target), 2s)
  cluster.replace(:primary, 2s)
  expect settle(edit cluster, 2s) == [] and cluster.controller(:primary).epoch == 1
}

test "the old unit's late request can win an epoch, which its spare doesn't get" {
  var cluster = cooling_cluster()
  cluster.crash(:controller(:primary), 2s)
  cluster.tick_controller(:standby, cold, 1m)
  cluster.replace(:standby, 1m)
  expect settle(edit cluster, 1m) == [:granted(:standby, 2)]
  expect play_beat(edit cluster, :standby, cold, 65s)
    == [:granted(:standby, 3), :took_command(:standby, 3, starting_target)]
}

test "a target goes with the old unit, unless its renewal is already on its way" {
  var cluster = cooling_cluster()
  expect cluster.give_target(12.5)
  is_on_its_way = each(false, true)
  if is_on_its_way { cluster.tick_controller(:primary, cold, 2s) }
  cluster.replace(:primary, 2s)
  _ = settle(edit cluster, 2s)
  for second in 7..=10 { _ = play_beat(edit cluster, :primary, cold, 1s * second) }

  kept = if is_on_its_way { cold_spell } else { starting_target }
  expect cluster.witness.record == kept and cluster.controller(:primary).steered_target() == kept
}
