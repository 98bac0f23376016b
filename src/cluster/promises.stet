// The cluster's state, and what's promised of it. The claims hold after any sequence of beats,
// deliveries, crashes, swaps and cuts, at any times.
part of cluster

// How things stood when a unit was fitted.
pub data Fitting {
  epoch: Epoch = 0,       // the newest that the witness had granted
  next_serial: Size = 1,  // that of the next target that the brewer would give
}

pub type Cluster {
  pub readonly controllers: [Controller; 2],
  pub readonly witness: Witness,
  pub readonly valves: [Valve; 2],
  pub readonly network: Network,
  // What the brewer has asked for, by serial number. The first is the starting target's.
  pub readonly setpoints: List<Setpoint> = [starting_target.setpoint],
  // One for each controller's present unit. Only the proofs keep this.
  pub readonly fittings: ProofOnly<[Fitting; 2]> = proof_only([Fitting {}; 2]),
  down: Set<Node> = Set(),
}
  // ---- Votes and epochs
  // A controller is only in command of an epoch that the witness voted to that very unit.
  claim every controller in @controllers {
    if controller.is_in_command() {
      any message in @network.history {
        message is :vote(to, epoch, _) and to == controller.unit() and epoch == controller.epoch
      }
    }
  }

  // Every order that was ever sent is from an epoch that was voted to its sender's name.
  claim every message in @network.history {
    if message is :order(order) { has_vote(@network.history, order.from, order.stamp.epoch) }
  }

  // No epoch was ever voted to both controllers, or to two units with one name.
  claim every a in @network.history {
    every b in @network.history { not is_double_vote(a, b) }
  }

  // No valve is ever locked against the next epoch that the witness grants.
  claim every valve in @valves { valve.newest.epoch <= @witness.term.epoch }

  // Nothing, not even a crash, sets the witness or a valve back to an older epoch.
  claim every method {
    @witness.term.epoch >= old @witness.term.epoch
      and @valves[0].newest.epoch >= old @valves[0].newest.epoch
      and @valves[1].newest.epoch >= old @valves[1].newest.epoch
  }

  // A commander that stays up only gives up its epoch once the witness has granted a newer one.
  claim every pub method except [crash, restart, replace] {
    every id: ControllerId {
      before = (old self).controller(id)
      if before.is_in_command() and before.epoch == old @witness.term.epoch {
        @controller(id).is_in_command() and @controller(id).epoch == before.epoch
      }
    }
  }

  // ---- Spares

  // A spare doesn't know which beats were used, so it never commands an epoch from before its time.
  claim every controller in @controllers {
    if controller.is_in_command() { controller.epoch > @fittings[Int(controller.id)].epoch }
  }

  // A spare only ever saves, or offers the witness, a target that was given after it was fitted.
  claim every controller in @controllers {
    controller.saved_target == starting_target
      or controller.saved_target.serial >= @fittings[Int(controller.id)].next_serial
  }

  claim every pub method {
    every message in @network.sent_since(old @network) {
      if message is :renewal(from, _, some(target)) {
        target.serial >= @fittings[Int(from)].next_serial
      }
    }
  }

  // Only a swap fits a unit.
  claim every pub method except [replace] {
    @fittings == old @fittings
      and every id: ControllerId { @controller(id).unit() == (old self).controller(id).unit() }
  }

  // ---- Targets

  // Every target that a node holds, or that was ever sent, is the starting one or the brewer's.
  claim @setpoints.first() == starting_target.setpoint and is_given(@setpoints, @witness.record)
  claim every controller in @controllers { is_given(@setpoints, controller.saved_target) }
  claim every message in @network.history {
    if message is :renewal(_, _, some(target)) { is_given(@setpoints, target) }
  }

  claim every message in @network.history {
    if target_told(message) is some(target) {
      is_given(@setpoints, target) and target.serial <= @witness.record.serial
    }
  }

  // A commander only steers to a record that the witness sent it for its epoch.
  claim every controller in @controllers {
    if controller.steered_target() is some(target) {
      @network.history.has(:vote(controller.unit(), controller.epoch, target))
        or @network.history.has(:confirmation(controller.id, controller.epoch, target))
    }
  }

  // No vote, confirmation or order has an older target than one from an earlier epoch.
  claim every a in @network.history {
    every b in @network.history { not undoes_target(a, b) }
  }

  // Nor does an order have an older target than an earlier one of its own epoch.
  claim every a in @network.history {
    every b in @network.history { not is_step_back(a, b) }
  }

  // Only the brewer's panel gives a target, or changes the one that a unit has saved.
  claim every pub method except [give_target, replace] {
    @setpoints == old @setpoints and every id: ControllerId {
      @controller(id).saved_target == (old self).controller(id).saved_target
    }
  }

  // Nothing sets the witness's record back.
  claim every pub method { @witness.record.serial >= old @witness.record.serial }

  // ---- Nodes that are down

  // A controller that's down isn't in command, and a valve that's down is shut.
  claim every id: ControllerId {
    if @down.has(:controller(id)) { not @controllers[Int(id)].is_in_command() }
  }

  claim every id: ValveId {
    if @down.has(:valve(id)) { @valves[Int(id)].position == :shut }
  }

  // A node that's down stays as its crash left it, and sends nothing.
  claim every pub method except [crash, restart, replace] {
    every node: Node {
      if (old self).is_running(node) { @is_running(node) } else { @has_left_alone(old self, node) }
    }
  }

  claim every pub method {
    every message in @network.sent_since(old @network) { @is_running(message.route().0) }
  }

  // ---- Waits

  // Only a message, or its own restart or swap, can put off a node's wait. `deliver` says which
  // messages do.
  claim every pub method except [crash, restart, replace, deliver] {
    @witness == old @witness
      and every id: ControllerId { @controller(id).keeps_wait((old self).controller(id)) }
  }

  // ---- Lemmas

  // These are only here to hold up the promises, as proofs/cluster.stet explains.
  claim @controllers[0].id == :primary and @controllers[1].id == :standby
  claim @witness_accounts_for_votes()
  claim @nobody_is_ahead_of_the_witness()
  claim @no_commander_has_asked_again()
  claim @no_beat_is_used_twice()
  claim @answers_come_from_valves()
  claim @no_unit_is_named_early()
  claim @commanders_keep_up_with_targets()

  // A later moment's history has all of an earlier one's, so a proof can compare the two.
  claim every pub method {
    every message in old @network.history { @network.history.has(message) }
  }

spec fn has_vote(history: [Message], id: ControllerId, epoch: Epoch) -> Bool {
  any message in history {
    message is :vote(to, voted, _) and to.id == id and voted == epoch
  }
}

spec fn is_double_vote(a: Message, b: Message) -> Bool {
  a is :vote(one, first, _) and b is :vote(other, second, _) and first == second and one != other
}

// The epoch that a message says has been granted.
spec fn epoch_told(message: Message) -> Int {
  match message {
    :request(_, _) => 0
    :vote(_, epoch, _) | :denial(_, epoch) | :confirmation(_, epoch, _) => epoch
    :heartbeat(_, stamp) | :renewal(_, stamp, _) | :receipt(_, _, stamp) => stamp.epoch
    :order(order) => order.stamp.epoch
  }
}

spec fn is_given(setpoints: [Setpoint], target: Target) -> Bool {
  setpoints.get(target.serial) == target.setpoint
}

// The target that a message says has been recorded.
spec fn target_told(message: Message) -> Target? {
  match message {
    :vote(_, _, record) | :confirmation(_, _, record) => record
    :order(order) => order.target
    else => none
  }
}

spec fn undoes_target(a: Message, b: Message) -> Bool {
  target_told(a) is some(earlier)
    and target_told(b) is some(later)
    and epoch_told(a) < epoch_told(b)
    and later.serial < earlier.serial
}

spec fn is_step_back(a: Message, b: Message) -> Bool {
  a is :order(earlier)
    and b is :order(later)
    and earlier.stamp.epoch == later.stamp.epoch
    and earlier.stamp.beat < later.stamp.beat
    and later.target.serial < earlier.target.serial
}

// ---- The harm that the promises prevent

// The two controllers never share an epoch, so a valve can always tell which is superseded.
pub proof fn no_epoch_has_two_commanders(cluster: Cluster, a: Order, b: Order) {
  require cluster.network.history.has(:order(a)), cluster.network.history.has(:order(b))

  claim if a.stamp.epoch == b.stamp.epoch { a.from == b.from }
}

// A takeover is no use if the valves take the new commander's orders for repeats. They never do.
pub proof fn no_valve_is_ahead_of_its_commander(cluster: Cluster, id: ControllerId, to: ValveId) {
  claim if cluster.controller(id).latest_stamp() is some(latest) {
    newest = cluster.valve(to).newest
    newest.epoch > latest.epoch or not newest.is_after(latest)
  }

  commander = cluster.controllers[Int(id)]
  if not commander.is_in_command() { return }
  prove has_vote(cluster.network.history, id, commander.epoch)
}

// No failover undoes a target. `later` is the same run as `earlier`, at that moment or any after
// it.
pub proof fn no_later_epoch_steers_to_an_older_target(
  earlier: Cluster,
  later: Cluster,
  a: ControllerId,
  b: ControllerId,
) {
  require every message in earlier.network.history { later.network.history.has(message) }
  require earlier.controller(a).epoch < later.controller(b).epoch

  claim if earlier.controller(a).steered_target() is some(first)
      and later.controller(b).steered_target() is some(second) {
    second == first or second.serial > first.serial
  }
}

// A valve has got at least as far as each order that it has obeyed, and only obeys one that's news.
pub proof fn no_valve_goes_back_to_an_older_target(cluster: Cluster, obeyed: Order, next: Order) {
  require cluster.network.history.has(:order(obeyed)), cluster.network.history.has(:order(next))
  require not obeyed.stamp.is_after(cluster.valve(next.to).newest)
  require next.stamp.is_after(cluster.valve(next.to).newest)

  claim next.target == obeyed.target or next.target.serial > obeyed.target.serial
}

pub proof fn no_commander_makes_up_a_target(cluster: Cluster, id: ControllerId) {
  claim if cluster.controller(id).steered_target() is some(target) {
    target == starting_target
      or (target.serial >= 1 and cluster.setpoints.get(target.serial) == target.setpoint)
  }
}
