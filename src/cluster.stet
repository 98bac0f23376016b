// The five nodes and the network between them. This file has the code that runs, and the Cluster
// type is in cluster/promises.stet, with the rules that span nodes.
//
// A node handles a message in one step, as if it wrote its disk and only then replied. A crash
// between the two is the same as a lost reply and then a crash.
part cluster/promises, cluster/specs, proofs/cluster

import random
import ./controller { Controller, Watch }
import ./network { Conditions, Network }
import ./protocol {
  ControllerId, Epoch, Message, Node, Order, Setpoint, Stamp, Target, Time, Unit, ValveId,
  silence_limit, starting_target,
}
import ./thermostat { Celsius }
import ./valve { Valve, Verdict }
import ./witness { Term, Witness }

// What came of a message, if it was anything that an onlooker would notice.
pub type Effect =
  | granted(to: ControllerId, epoch: Epoch)
  | took_command(ControllerId, epoch: Epoch, Target)
  | stepped_down(ControllerId, newer: Epoch)
  | recorded(Target)
  | steered(ControllerId, Target)  // by a confirmation
  | judged(Order, Verdict)

pub data Delivery { message: Message, effect: Effect? }

pub fn Cluster.new(conditions: Conditions, take rng: random.Rng) -> Cluster {
  claim result.waits_end_by(silence_limit)

  Cluster {
    controllers: [Controller.new(:primary), Controller.new(:standby)],
    witness: Witness.new(),
    valves: [Valve.new(), Valve.new()],
    network: Network.new(conditions, rng),
  }
}

pub fn Cluster.controller(self, id: ControllerId) -> Controller { @controllers[Int(id)] }
pub fn Cluster.valve(self, id: ValveId) -> Valve { @valves[Int(id)] }
pub fn Cluster.is_running(self, node: Node) -> Bool { not @down.has(node) }

// Runs one beat of every node that has one.
pub fn Cluster.tick(edit self, temperature: Celsius, now: Time) {
  claim every id: ControllerId {
    if @is_running(:controller(id)) {
      @controller(id).has_ticked((old self).controller(id), temperature)
    }
  }

  claim every id: ValveId { @valve(id).has_ticked((old self).valve(id), now) }

  // What the controllers owe joins what's in flight, unless it's lost, and nothing else does.
  claim every message: Message {
    is_due = (old @network).is_in_flight(message) or @is_owed(message, now)
    if @network.is_in_flight(message) { is_due } else { not (is_due and @network.is_lossless()) }
  }

  @tick_controller(:primary, temperature, now)
  @tick_controller(:standby, temperature, now)
  for edit valve in @valves { valve.tick(now) }
}

// Runs one beat of a controller, which reads the temperature from a probe of its own.
pub fn Cluster.tick_controller(edit self, id: ControllerId, temperature: Celsius, now: Time) {
  claim @has_changed_only(old self, :controller(id))

  claim if @is_running(:controller(id)) {
    @controller(id).has_ticked((old self).controller(id), temperature)
  }

  // The network is given just the messages that it owes.
  claim @network.has_launched(old @network, @network.sent_since(old @network))
  claim every message: Message {
    @network.sent_since(old @network).has(message)
      == (@is_running(:controller(id)) and @controller(id).owes(message, now))
  }

  if not @is_running(:controller(id)) { return }
  messages = @controllers[Int(id)].tick(temperature, now)
  @network.send_all(messages, now)
}

// Hands the next message to its recipient. Returns none if it doesn't get there.
pub fn Cluster.deliver(edit self, now: Time) -> Delivery? {
  // It gets there unless its link is cut or its recipient is down, and nobody else hears it.
  claim if (old @network).next_message() is some(next)
      and (old self).can_pass(next.route().0, next.route().1) {
    result?.message == next
      and @has_acted_on(old self, next, now)
      and @has_changed_only(old self, next.route().1)
  } else {
    result is none and every node: Node { @has_left_alone(old self, node) }
  }

  // The reply is sent, and what else was in flight stays there.
  claim @network.sent_since(old @network)
    == if result is some(delivery) { @reply_to(delivery.message) } else { [] }
  claim @network.has_passed_on(old @network)

  // A valve remembers the epoch of each order that reaches it, and an older one doesn't move it.
  claim if result is some(Delivery { message: :order(order), .. }) {
    @valve(order.to).newest.epoch >= order.stamp.epoch
      and if order.stamp.epoch < (old self).valve(order.to).newest.epoch { @valves == old @valves }
  }

  // No other message moves a valve.
  claim result is some(Delivery { message: :order(_), .. }) or @valves == old @valves

  // A new heartbeat from its partner starts a controller's wait again, and nothing else does.
  claim every id: ControllerId {
    before = (old self).controller(id)
    if result?.message is some(:heartbeat(from, stamp))
        and from != id
        and before.is_sign_of_life(stamp) {
      @controller(id).waits_from(stamp, now)
    } else {
      @controller(id).keeps_wait(before)
    }
  }

  // So does a new renewal for the witness's wait, which otherwise only begins with a new epoch.
  claim if result?.message is some(:renewal(_, stamp, _))
      and (old @witness).is_sign_of_life(stamp) {
    @witness.last_renewal == stamp and @witness.protected_until == now + silence_limit
  } else {
    @witness.has_changed_only_record(old @witness) or @witness.term.epoch > old @witness.term.epoch
  }

  // A commander that steps down waits for the usual time, and no longer.
  claim every id: ControllerId {
    if (old self).controller(id).is_in_command() and @controller(id).role is :watching(watch) {
      watch.asks_from == now + silence_limit
    }
  }

  message = try @network.receive()
  (_, recipient) = message.route()
  if not @is_running(recipient) { return none }
  Delivery { message, effect: @handle(message, now) }
}

fn Cluster.handle(edit self, message: Message, now: Time) -> Effect? {
  proved require @network.history.has(message), @is_running(message.route().1)

  match message {
    :request(from, wanted) => @handle_request(from, wanted, now)
    :renewal(from, stamp, proposed) => @handle_renewal(from, stamp, proposed, now)
    :order(order) => @handle_order(order, now)
    :vote(to, epoch, record) => tell(
      edit @controllers[Int(to.id)],
      (edit recipient) => recipient.receive_vote(to, epoch, record, now),
    )
    :denial(to, newest) =>
      tell(edit @controllers[Int(to)], (edit recipient) => recipient.learn_epoch(newest, now))
    :confirmation(to, _, record) =>
      tell(edit @controllers[Int(to)], (edit recipient) => recipient.receive_confirmation(record))
    :heartbeat(from, stamp) => tell(
      edit @controllers[Int(from.partner())],
      (edit recipient) => recipient.receive_heartbeat(stamp, now),
    )
    :receipt(_, to, newest) =>
      tell(edit @controllers[Int(to)], (edit recipient) => recipient.receive_receipt(newest, now))
  }
}

fn Cluster.handle_request(edit self, from: Unit, wanted: Epoch, now: Time) -> Effect? {
  proved require @network.history.has(:request(from, wanted))

  before = @witness.term.epoch
  is_holder = @witness.consider(from, wanted, now)
  epoch = @witness.term.epoch
  @network.send(
    if is_holder { :vote(from, epoch, @witness.record) } else { :denial(from.id, epoch) },
    now,
  )
  if epoch > before { :granted(from.id, epoch) } else { none }
}

fn Cluster.handle_renewal(
  edit self,
  from: ControllerId,
  stamp: Stamp,
  proposed: Target?,
  now: Time,
) -> Effect? {
  proved require @network.history.has(:renewal(from, stamp, proposed))

  if @witness.denies_renewal(from, stamp.epoch) {
    @network.send(:denial(from, @witness.term.epoch), now)
    return none
  }

  @witness.renew(stamp, now)

  // Most renewals carry no target, and get no reply.
  target = proposed else return none
  before = @witness.record
  if not @witness.heed(stamp.epoch, target) { return none }
  @network.send(:confirmation(from, stamp.epoch, @witness.record), now)
  if @witness.record != before { :recorded(@witness.record) } else { none }
}

fn Cluster.handle_order(edit self, order: Order, now: Time) -> Effect {
  proved require @network.history.has(:order(order)), @is_running(:valve(order.to))

  verdict = @valves[Int(order.to)].receive(order.stamp, order.position, now)
  @network.send(:receipt(order.to, order.from, @valves[Int(order.to)].newest), now)
  :judged(order, verdict)
}

// Lets a controller receive a message, and returns what came of it.
fn tell(edit controller: Controller, receive: fn(edit Controller)) -> Effect? {
  before = copy controller
  receive(edit controller)
  change_of_command_or_target(before, controller)
}

fn change_of_command_or_target(before: Controller, after: Controller) -> Effect? {
  if after.steered_target() is some(target) {
    if after.epoch != before.epoch { return :took_command(after.id, after.epoch, target) }
    return if before.steered_target() != target { :steered(after.id, target) } else { none }
  }

  if before.is_in_command() { :stepped_down(after.id, after.epoch) } else { none }
}

// The brewer's panel is wired to both controllers, apart from the network. Returns whether either
// was running to save the target.
pub fn Cluster.give_target(edit self, setpoint: Setpoint) -> Bool {
  claim @setpoints == old @setpoints + [setpoint] and identical(@network, old @network)
  claim result == any id: ControllerId { @is_running(:controller(id)) }

  // Each that's running saves it as the newest of all, and goes on steering as it was.
  claim every id: ControllerId {
    @controller(id).role == (old self).controller(id).role
      and if @is_running(:controller(id)) {
        @controller(id).saved_target == Target { serial: old @setpoints.size, setpoint }
      }
  }

  target = Target { serial: @setpoints.size, setpoint }
  @setpoints.push(setpoint)
  if @is_running(:controller(:primary)) { @controllers[0].save_target(target) }
  if @is_running(:controller(:standby)) { @controllers[1].save_target(target) }
  @is_running(:controller(:primary)) or @is_running(:controller(:standby))
}

// The node loses its memory, and hears nothing until it restarts.
pub fn Cluster.crash(edit self, node: Node, now: Time) {
  claim not @is_running(node) and @has_only_its_disk(old self, node, now)
  claim @has_changed_only(old self, node) and identical(@network, old @network)

  @restart(node, now)
  @down.add(node)
}

// Starts the node afresh from its disk, whether it was down or running.
pub fn Cluster.restart(edit self, node: Node, now: Time) {
  claim @is_running(node) and @has_only_its_disk(old self, node, now)
  claim @has_changed_only(old self, node) and identical(@network, old @network)

  @down.swap_remove(node)
  match node {
    :controller(id) => @controllers[Int(id)].restart(now)
    :witness => @witness.restart(now)
    :valve(id) => @valves[Int(id)].restart()
  }
}

// Swaps the controller for a spare, whether it was down or running.
pub fn Cluster.replace(edit self, id: ControllerId, now: Time) {
  claim @has_new_spare(old self, id, now) and @setpoints == old @setpoints
  claim @has_changed_only(old self, :controller(id)) and identical(@network, old @network)
  claim @fittings[Int(id)] == Fitting { epoch: @witness.term.epoch, next_serial: @setpoints.size }
  claim @fittings[Int(id.partner())] == old @fittings[Int(id.partner())]

  spare = @controller(id).spare(now)
  spec fitting = Fitting { epoch: @witness.term.epoch, next_serial: @setpoints.size }
  @down.swap_remove(:controller(id))
  @controllers[Int(id)] = spare
  @fittings =
    proof_only(if id == :primary { [fitting, @fittings[1]] } else { [@fittings[0], fitting] })
}

pub fn Cluster.cut(edit self, a: Node, b: Node) {
  claim @network.is_cut(a, b) and @network.is_cut(b, a)
  claim @network.has_changed_only_link(old @network, a, b)

  @network.cut(a, b)
}

pub fn Cluster.mend(edit self, a: Node, b: Node) {
  claim not @network.is_cut(a, b) and not @network.is_cut(b, a)
  claim @network.has_changed_only_link(old @network, a, b)

  @network.mend(a, b)
}
