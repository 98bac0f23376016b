// The five nodes and the network between them. The claims here hold after any sequence of beats,
// deliveries, crashes, swaps and cuts, at any times.
//
// A node handles a message in one step, as if it wrote its disk and only then replied. A crash
// between the two is the same as a lost reply and then a crash.
import random
import ./controller { Controller, Watch }
import ./network { Conditions, Network }
import ./protocol {
  ControllerId, Epoch, Message, Node, Order, Setpoint, Stamp, Target, Time, Unit, ValveId,
  silence_limit, starting_target,
}
import ./thermostat { Celsius }
import ./valve { Valve, Verdict }
import ./witness { Term, Witness }

// How things stood when a unit was fitted.
pub data Fitting {
  epoch: Epoch = 0,       // the newest that the witness had granted
  next_serial: Size = 1,  // that of the next target that the brewer would give
}

pub type Cluster {
  pub readonly controllers: [Controller; 2],
  pub readonly witness: Witness,
  pub readonly valves: [Valve; 2],
  pub readonly network: Network,
  // What the brewer has asked for, by serial number. The first is the starting target's.
  pub readonly setpoints: List<Setpoint> = [starting_target.setpoint],
  // One for each controller's present unit. Only the proofs keep this.
  pub readonly fittings: ProofOnly<[Fitting; 2]> = proof_only([Fitting {}; 2]),
  down: Set<Node> = Set(),
}
  claim @controllers[0].id == :primary and @controllers[1].id == :standby

  // A controller is only in command of an epoch that the witness voted to that very unit.
  claim every controller in @controllers {
    if controller.is_in_command() {
      any message in @network.history {
        message is :vote(to, epoch, _) and to == controller.unit() and epoch == controller.epoch
      }
    }
  }

  // Every order that was ever sent is from an epoch that was voted to its sender's name.
  claim every message in @network.history {
    if message is :order(order) { has_vote(@network.history, order.from, order.stamp.epoch) }
  }

  // No epoch was ever voted to both controllers, or to two units with one name.
  claim every a in @network.history {
    every b in @network.history { not is_double_vote(a, b) }
  }

  // The witness's disk accounts for every vote, which is what keeps the next one from clashing.
  claim every message in @network.history {
    if message is :vote(to, epoch, _) {
      epoch < @witness.term.epoch or @witness.term == Term { epoch, holder: to }
    }
  }

  // Nobody gets ahead of the witness, so no valve is ever locked against the next epoch it grants.
  claim every controller in @controllers { controller.epoch <= @witness.term.epoch }
  claim every valve in @valves { valve.newest.epoch <= @witness.term.epoch }
  claim every message in @network.history { epoch_told(message) <= @witness.term.epoch }

  // A commander's next order is news to every valve that hasn't seen a newer epoch. That's so
  // because a valve only knows beats that were sent, and a controller never uses a beat twice.
  claim every valve in @valves {
    valve.newest == Stamp {} or any message in @network.history {
      message is :order(order) and order.stamp == valve.newest
    }
  }

  claim every message in @network.history {
    if message is :order(order) and order.stamp.epoch > @fittings[Int(order.from)].epoch {
      @controllers[Int(order.from)].has_reached(order.stamp)
    }
  }

  // A spare doesn't know which beats were used, so it never commands an epoch from before its time.
  claim every controller in @controllers {
    if controller.is_in_command() { controller.epoch > @fittings[Int(controller.id)].epoch }
  }

  // That's so because nothing names a unit before it's fitted.
  claim every fitting in @fittings {
    fitting.epoch <= @witness.term.epoch and fitting.next_serial <= @setpoints.size
  }

  claim every message in @network.history {
    match message {
      :request(from, _) => from.number <= @controllers[Int(from.id)].number
      :vote(to, epoch, _) => is_in_its_time(to, epoch, @controllers, @fittings)
      else => true
    }
  }

  claim if @witness.term.holder is some(holder) {
    is_in_its_time(holder, @witness.term.epoch, @controllers, @fittings)
  }

  // A spare only ever saves, or offers the witness, a target that was given after it was fitted.
  claim every controller in @controllers {
    controller.saved_target == starting_target
      or controller.saved_target.serial >= @fittings[Int(controller.id)].next_serial
  }

  claim every pub method {
    every message in @network.sent_since(old @network) {
      if message is :renewal(from, _, some(target)) {
        target.serial >= @fittings[Int(from)].next_serial
      }
    }
  }

  // Only a swap fits a unit.
  claim every pub method except [replace] {
    @fittings == old @fittings
      and every id: ControllerId { @controller(id).unit() == (old self).controller(id).unit() }
  }

  // Every target that a node holds, or that was ever sent, is the starting one or the brewer's.
  claim @setpoints.first() == starting_target.setpoint and is_given(@setpoints, @witness.record)
  claim every controller in @controllers { is_given(@setpoints, controller.saved_target) }
  claim every message in @network.history {
    if message is :renewal(_, _, some(target)) { is_given(@setpoints, target) }
  }

  claim every message in @network.history {
    if target_told(message) is some(target) {
      is_given(@setpoints, target) and target.serial <= @witness.record.serial
    }
  }

  // A commander only steers to a record that the witness sent it for its epoch.
  claim every controller in @controllers {
    if controller.steered_target() is some(target) {
      @network.history.has(:vote(controller.unit(), controller.epoch, target))
        or @network.history.has(:confirmation(controller.id, controller.epoch, target))
    }
  }

  // No vote, confirmation or order has an older target than one from an earlier epoch.
  claim every a in @network.history {
    every b in @network.history { not undoes_target(a, b) }
  }

  // Nor does an order have an older target than an earlier one of its own epoch.
  claim every a in @network.history {
    every b in @network.history { not is_step_back(a, b) }
  }

  claim every message in @network.history {
    if message is :order(order) { @controllers[Int(order.from)].has_kept_up_with(order) }
  }

  // A confirmation never comes from a later epoch than its recipient commands, or next will.
  claim every message in @network.history {
    match message {
      :renewal(id, Stamp { epoch, .. }, _) | :confirmation(id, epoch, _) =>
        epoch <= max(@controllers[Int(id)].epoch, @fittings[Int(id)].epoch)
      else => true
    }
  }

  // Only the brewer's panel gives a target, or changes the one that a unit has saved.
  claim every pub method except [give_target, replace] {
    @setpoints == old @setpoints and every id: ControllerId {
      @controller(id).saved_target == (old self).controller(id).saved_target
    }
  }

  // Nothing sets the record back, and a later moment's history has all of an earlier one's.
  claim every pub method { @witness.record.serial >= old @witness.record.serial }
  claim every pub method {
    every message in old @network.history { @network.history.has(message) }
  }

  // Nobody has asked for more than the next epoch, so a grant makes every earlier request stale.
  claim every message in @network.history {
    if message is :request(_, wanted) { wanted <= @witness.term.epoch + 1 }
  }

  // A superseded commander's name never has the newest epoch, so the witness always tells it.
  // That's so because nobody asks for an epoch under a commander's name.
  claim if @witness.term.holder is some(Unit { id, .. }) {
    could_have_asked(@controllers[Int(id)], @fittings[Int(id)], @witness.term.epoch)
  }

  claim every message in @network.history {
    if message is :request(Unit { id, .. }, wanted) {
      could_have_asked(@controllers[Int(id)], @fittings[Int(id)], wanted)
    }
  }

  // A commander never counts a beat as answered unless a valve has got at least that far.
  claim every controller in @controllers {
    if controller.role is :commanding(command) and command.answered_beat > 0 {
      any valve in @valves {
        not Stamp { epoch: controller.epoch, beat: command.answered_beat }.is_after(valve.newest)
      }
    }
  }

  claim every message in @network.history {
    if message is :receipt(from, _, stamp) { not stamp.is_after(@valves[Int(from)].newest) }
  }

  // Nothing, not even a crash, sets the witness or a valve back to an older epoch.
  claim every method {
    @witness.term.epoch >= old @witness.term.epoch
      and @valves[0].newest.epoch >= old @valves[0].newest.epoch
      and @valves[1].newest.epoch >= old @valves[1].newest.epoch
  }

  // A controller that's down isn't in command, and a valve that's down is shut.
  claim every id: ControllerId {
    if @down.has(:controller(id)) { not @controllers[Int(id)].is_in_command() }
  }

  claim every id: ValveId {
    if @down.has(:valve(id)) { @valves[Int(id)].position == :shut }
  }

  // A node that's down stays as its crash left it, and sends nothing.
  claim every pub method except [crash, restart, replace] {
    every node: Node {
      if (old self).is_running(node) { @is_running(node) } else { @has_left_alone(old self, node) }
    }
  }

  claim every pub method {
    every message in @network.sent_since(old @network) { @is_running(message.route().0) }
  }

  // A commander that stays up only gives up its epoch once the witness has granted a newer one.
  claim every pub method except [crash, restart, replace] {
    every id: ControllerId {
      before = (old self).controller(id)
      if before.is_in_command() and before.epoch == old @witness.term.epoch {
        @controller(id).is_in_command() and @controller(id).epoch == before.epoch
      }
    }
  }

  // Only a message, or its own restart or swap, can put off a node's wait. `deliver` says which
  // messages do.
  claim every pub method except [crash, restart, replace, deliver] {
    @witness == old @witness
      and every id: ControllerId { @controller(id).keeps_wait((old self).controller(id)) }
  }

spec fn has_vote(history: [Message], id: ControllerId, epoch: Epoch) -> Bool {
  any message in history {
    message is :vote(to, voted, _) and to.id == id and voted == epoch
  }
}

spec fn is_double_vote(a: Message, b: Message) -> Bool {
  a is :vote(one, first, _) and b is :vote(other, second, _) and first == second and one != other
}

// The unit is an earlier one, or it's the present one and the epoch was granted since it was
// fitted.
spec fn is_in_its_time(
  unit: Unit,
  epoch: Epoch,
  controllers: [Controller; 2],
  fittings: [Fitting; 2],
) -> Bool {
  present = controllers[Int(unit.id)].number
  unit.number < present or (unit.number == present and epoch > fittings[Int(unit.id)].epoch)
}

// The controller, or an earlier unit with its name, could have asked for the epoch by now.
spec fn could_have_asked(controller: Controller, fitting: Fitting, epoch: Epoch) -> Bool {
  if controller.is_in_command() {
    epoch <= controller.epoch
  } else {
    epoch <= max(controller.epoch, fitting.epoch) + 1
  }
}

// The epoch that a message says has been granted.
spec fn epoch_told(message: Message) -> Int {
  match message {
    :request(_, _) => 0
    :vote(_, epoch, _) | :denial(_, epoch) | :confirmation(_, epoch, _) => epoch
    :heartbeat(_, stamp) | :renewal(_, stamp, _) | :receipt(_, _, stamp) => stamp.epoch
    :order(order) => order.stamp.epoch
  }
}

spec fn is_given(setpoints: [Setpoint], target: Target) -> Bool {
  setpoints.get(target.serial) == target.setpoint
}

// The target that a message says has been recorded.
spec fn target_told(message: Message) -> Target? {
  match message {
    :vote(_, _, record) | :confirmation(_, _, record) => record
    :order(order) => order.target
    else => none
  }
}

spec fn undoes_target(a: Message, b: Message) -> Bool {
  target_told(a) is some(earlier)
    and target_told(b) is some(later)
    and epoch_told(a) < epoch_told(b)
    and later.serial < earlier.serial
}

spec fn is_step_back(a: Message, b: Message) -> Bool {
  a is :order(earlier)
    and b is :order(later)
    and earlier.stamp.epoch == later.stamp.epoch
    and earlier.stamp.beat < later.stamp.beat
    and later.target.serial < earlier.target.serial
}

// What came of a message, if it was anything that an onlooker would notice.
pub type Effect =
  | granted(to: ControllerId, epoch: Epoch)
  | took_command(ControllerId, epoch: Epoch, Target)
  | stepped_down(ControllerId, newer: Epoch)
  | recorded(Target)
  | steered(ControllerId, Target)  // by a confirmation
  | judged(Order, Verdict)

pub data Delivery { message: Message, effect: Effect? }

pub fn Cluster.new(conditions: Conditions, take rng: random.Rng) -> Cluster {
  claim result.waits_end_by(silence_limit)

  Cluster {
    controllers: [Controller.new(:primary), Controller.new(:standby)],
    witness: Witness.new(),
    valves: [Valve.new(), Valve.new()],
    network: Network.new(conditions, rng),
  }
}

pub fn Cluster.controller(self, id: ControllerId) -> Controller { @controllers[Int(id)] }
pub fn Cluster.valve(self, id: ValveId) -> Valve { @valves[Int(id)] }
pub fn Cluster.is_running(self, node: Node) -> Bool { not @down.has(node) }

// Runs one beat of every node that has one.
pub fn Cluster.tick(edit self, temperature: Celsius, now: Time) {
  claim every id: ControllerId {
    if @is_running(:controller(id)) {
      @controller(id).has_ticked((old self).controller(id), temperature)
    }
  }

  claim every id: ValveId { @valve(id).has_ticked((old self).valve(id), now) }

  // What the controllers owe joins what's in flight, unless it's lost, and nothing else does.
  claim every message: Message {
    is_due = (old @network).is_in_flight(message) or @is_owed(message, now)
    if @network.is_in_flight(message) { is_due } else { not (is_due and @network.is_lossless()) }
  }

  @tick_controller(:primary, temperature, now)
  @tick_controller(:standby, temperature, now)
  for edit valve in @valves { valve.tick(now) }
}

pub spec fn Cluster.is_owed(self, message: Message, now: Time) -> Bool {
  any id: ControllerId {
    @is_running(:controller(id)) and @controller(id).owes(message, now)
  }
}

// Runs one beat of a controller, which reads the temperature from a probe of its own.
pub fn Cluster.tick_controller(edit self, id: ControllerId, temperature: Celsius, now: Time) {
  claim @has_changed_only(old self, :controller(id))

  claim if @is_running(:controller(id)) {
    @controller(id).has_ticked((old self).controller(id), temperature)
  }

  // The network is given just the messages that it owes.
  claim @network.has_launched(old @network, @network.sent_since(old @network))
  claim every message: Message {
    @network.sent_since(old @network).has(message)
      == (@is_running(:controller(id)) and @controller(id).owes(message, now))
  }

  if not @is_running(:controller(id)) { return }
  messages = @controllers[Int(id)].tick(temperature, now)
  @network.send_all(messages, now)
}

// Hands the next message to its recipient. Returns none if it doesn't get there.
pub fn Cluster.deliver(edit self, now: Time) -> Delivery? {
  // It gets there unless its link is cut or its recipient is down, and nobody else hears it.
  claim if (old @network).next_message() is some(next)
      and (old self).can_pass(next.route().0, next.route().1) {
    result?.message == next
      and @has_acted_on(old self, next, now)
      and @has_changed_only(old self, next.route().1)
  } else {
    result is none and every node: Node { @has_left_alone(old self, node) }
  }

  // The reply is sent, and what else was in flight stays there.
  claim @network.sent_since(old @network)
    == if result is some(delivery) { @reply_to(delivery.message) } else { [] }
  claim @network.has_passed_on(old @network)

  // A valve remembers the epoch of each order that reaches it, and an older one doesn't move it.
  claim if result is some(Delivery { message: :order(order), .. }) {
    @valve(order.to).newest.epoch >= order.stamp.epoch
      and if order.stamp.epoch < (old self).valve(order.to).newest.epoch { @valves == old @valves }
  }

  // No other message moves a valve.
  claim result is some(Delivery { message: :order(_), .. }) or @valves == old @valves

  // A new heartbeat from its partner starts a controller's wait again, and nothing else does.
  claim every id: ControllerId {
    before = (old self).controller(id)
    if result?.message is some(:heartbeat(from, stamp))
        and from != id
        and before.is_sign_of_life(stamp) {
      @controller(id).waits_from(stamp, now)
    } else {
      @controller(id).keeps_wait(before)
    }
  }

  // So does a new renewal for the witness's wait, which otherwise only begins with a new epoch.
  claim if result?.message is some(:renewal(_, stamp, _))
      and (old @witness).is_sign_of_life(stamp) {
    @witness.last_renewal == stamp and @witness.protected_until == now + silence_limit
  } else {
    @witness.has_changed_only_record(old @witness) or @witness.term.epoch > old @witness.term.epoch
  }

  // A commander that steps down waits for the usual time, and no longer.
  claim every id: ControllerId {
    if (old self).controller(id).is_in_command() and @controller(id).role is :watching(watch) {
      watch.asks_from == now + silence_limit
    }
  }

  message = try @network.receive()
  (_, recipient) = message.route()
  if not @is_running(recipient) { return none }
  Delivery { message, effect: @handle(message, now) }
}

pub spec fn Cluster.waits_end_by(self, time: Time) -> Bool {
  @witness.protected_until <= time and every id: ControllerId {
    if @controller(id).role is :watching(watch) { watch.asks_from <= time }
  }
}

pub spec fn Cluster.can_pass(self, from: Node, to: Node) -> Bool {
  @is_running(to) and not @network.is_cut(from, to)
}

pub spec fn Cluster.are_in_touch(self, a: Node, b: Node) -> Bool {
  @can_pass(a, b) and @can_pass(b, a)
}

// The message's recipient has done its part. `deliver` says what a sign of life does to its wait.
pub spec fn Cluster.has_acted_on(self, before: Cluster, message: Message, now: Time) -> Bool {
  match message {
    :request(from, wanted) => {
      is_due = wanted > before.witness.term.epoch and now >= before.witness.protected_until
      if is_due {
        @witness.term == Term { epoch: wanted, holder: from }
          and @witness.record == before.witness.record
          and @witness.protected_until == now + silence_limit
      } else {
        @witness == before.witness
      }
    }
    :renewal(_, stamp, proposed) => @witness.term == before.witness.term
      and @witness.record == before.witness.record_after(stamp.epoch, proposed)
      and (before.witness.is_sign_of_life(stamp)
        or @witness.has_changed_only_record(before.witness))
    :confirmation(to, _, record) =>
      @controller(to).has_noted_confirmation(before.controller(to), record)
    :vote(to, epoch, record) => if to != before.controller(to.id).unit() {
      @controller(to.id).has_learned(before.controller(to.id), epoch)
    } else if epoch > before.controller(to.id).epoch {
      @controller(to.id).latest_stamp() == Stamp { epoch, beat: 0 }
        and @controller(to.id).steered_target() == record
    } else {
      @controller(to.id) == before.controller(to.id)
    }
    :denial(to, newest) => @controller(to).has_learned(before.controller(to), newest)
    :heartbeat(from, stamp) =>
      @controller(from.partner()).has_learned(before.controller(from.partner()), stamp.epoch)
    :order(order) => if order.stamp.is_after(before.valve(order.to).newest) {
      @valve(order.to).newest == order.stamp and @valve(order.to).position == order.position
    } else {
      @valve(order.to) == before.valve(order.to)
    }
    :receipt(_, to, newest) => @controller(to).has_noted_receipt(before.controller(to), newest)
  }
}

// The reply that's owed for a message that has just been acted on.
pub spec fn Cluster.reply_to(self, message: Message) -> [Message] {
  Term { epoch, holder } = @witness.term
  match message {
    :request(from, _) => if holder == from {
      [:vote(from, epoch, @witness.record)]
    } else {
      [:denial(from.id, epoch)]
    }
    :renewal(from, stamp, _) if stamp.epoch < epoch and holder?.id != from => [:denial(from, epoch)]
    :renewal(from, stamp, some(_)) if stamp.epoch == epoch => [
      :confirmation(from, epoch, @witness.record),
    ]
    :order(order) => [:receipt(order.to, order.from, @valve(order.to).newest)]
    else => []
  }
}

fn Cluster.handle(edit self, message: Message, now: Time) -> Effect? {
  proved require @network.history.has(message), @is_running(message.route().1)

  match message {
    :request(from, wanted) => @handle_request(from, wanted, now)
    :renewal(from, stamp, proposed) => @handle_renewal(from, stamp, proposed, now)
    :order(order) => @handle_order(order, now)
    :vote(to, epoch, record) => tell(
      edit @controllers[Int(to.id)],
      (edit recipient) => recipient.receive_vote(to, epoch, record, now),
    )
    :denial(to, newest) =>
      tell(edit @controllers[Int(to)], (edit recipient) => recipient.learn_epoch(newest, now))
    :confirmation(to, _, record) =>
      tell(edit @controllers[Int(to)], (edit recipient) => recipient.receive_confirmation(record))
    :heartbeat(from, stamp) => tell(
      edit @controllers[Int(from.partner())],
      (edit recipient) => recipient.receive_heartbeat(stamp, now),
    )
    :receipt(_, to, newest) =>
      tell(edit @controllers[Int(to)], (edit recipient) => recipient.receive_receipt(newest, now))
  }
}

fn Cluster.handle_request(edit self, from: Unit, wanted: Epoch, now: Time) -> Effect? {
  proved require @network.history.has(:request(from, wanted))

  before = @witness.term.epoch
  is_holder = @witness.consider(from, wanted, now)
  epoch = @witness.term.epoch
  @network.send(
    if is_holder { :vote(from, epoch, @witness.record) } else { :denial(from.id, epoch) },
    now,
  )
  if epoch > before { :granted(from.id, epoch) } else { none }
}

fn Cluster.handle_renewal(
  edit self,
  from: ControllerId,
  stamp: Stamp,
  proposed: Target?,
  now: Time,
) -> Effect? {
  proved require @network.history.has(:renewal(from, stamp, proposed))

  if @witness.denies_renewal(from, stamp.epoch) {
    @network.send(:denial(from, @witness.term.epoch), now)
    return none
  }

  @witness.renew(stamp, now)

  // Most renewals carry no target, and get no reply.
  target = proposed else return none
  before = @witness.record
  if not @witness.heed(stamp.epoch, target) { return none }
  @network.send(:confirmation(from, stamp.epoch, @witness.record), now)
  if @witness.record != before { :recorded(@witness.record) } else { none }
}

fn Cluster.handle_order(edit self, order: Order, now: Time) -> Effect {
  proved require @network.history.has(:order(order)), @is_running(:valve(order.to))

  verdict = @valves[Int(order.to)].receive(order.stamp, order.position, now)
  @network.send(:receipt(order.to, order.from, @valves[Int(order.to)].newest), now)
  :judged(order, verdict)
}

// Lets a controller receive a message, and returns what came of it.
fn tell(edit controller: Controller, receive: fn(edit Controller)) -> Effect? {
  before = copy controller
  receive(edit controller)
  change_of_command_or_target(before, controller)
}

fn change_of_command_or_target(before: Controller, after: Controller) -> Effect? {
  if after.steered_target() is some(target) {
    if after.epoch != before.epoch { return :took_command(after.id, after.epoch, target) }
    return if before.steered_target() != target { :steered(after.id, target) } else { none }
  }

  if before.is_in_command() { :stepped_down(after.id, after.epoch) } else { none }
}

// The brewer's panel is wired to both controllers, apart from the network. Returns whether either
// was running to save the target.
pub fn Cluster.give_target(edit self, setpoint: Setpoint) -> Bool {
  claim @setpoints == old @setpoints + [setpoint] and identical(@network, old @network)
  claim result == any id: ControllerId { @is_running(:controller(id)) }

  // Each that's running saves it as the newest of all, and goes on steering as it was.
  claim every id: ControllerId {
    @controller(id).role == (old self).controller(id).role
      and if @is_running(:controller(id)) {
        @controller(id).saved_target == Target { serial: old @setpoints.size, setpoint }
      }
  }

  target = Target { serial: @setpoints.size, setpoint }
  @setpoints.push(setpoint)
  if @is_running(:controller(:primary)) { @controllers[0].save_target(target) }
  if @is_running(:controller(:standby)) { @controllers[1].save_target(target) }
  @is_running(:controller(:primary)) or @is_running(:controller(:standby))
}

// The node loses its memory, and hears nothing until it restarts.
pub fn Cluster.crash(edit self, node: Node, now: Time) {
  claim not @is_running(node) and @has_only_its_disk(old self, node, now)
  claim @has_changed_only(old self, node) and identical(@network, old @network)

  @restart(node, now)
  @down.add(node)
}

// Starts the node afresh from its disk, whether it was down or running.
pub fn Cluster.restart(edit self, node: Node, now: Time) {
  claim @is_running(node) and @has_only_its_disk(old self, node, now)
  claim @has_changed_only(old self, node) and identical(@network, old @network)

  @down.swap_remove(node)
  match node {
    :controller(id) => @controllers[Int(id)].restart(now)
    :witness => @witness.restart(now)
    :valve(id) => @valves[Int(id)].restart()
  }
}

// The node has kept what's on its disk and forgotten the rest. A controller or the witness begins a
// full wait, and a valve is shut.
pub spec fn Cluster.has_only_its_disk(self, before: Cluster, node: Node, now: Time) -> Bool {
  match node {
    :controller(id) => @controller(id).epoch == before.controller(id).epoch
      and @controller(id).saved_target == before.controller(id).saved_target
      and @controller(id).role == :watching(Watch { asks_from: now + silence_limit })
    :witness => @witness.term == before.witness.term
      and @witness.record == before.witness.record
      and @witness.last_renewal == Stamp {}
      and @witness.protected_until == now + silence_limit
    :valve(id) => @valve(id).newest == before.valve(id).newest and @valve(id).position == :shut
  }
}

// Swaps the controller for a spare, whether it was down or running.
pub fn Cluster.replace(edit self, id: ControllerId, now: Time) {
  claim @has_new_spare(old self, id, now) and @setpoints == old @setpoints
  claim @has_changed_only(old self, :controller(id)) and identical(@network, old @network)
  claim @fittings[Int(id)] == Fitting { epoch: @witness.term.epoch, next_serial: @setpoints.size }
  claim @fittings[Int(id.partner())] == old @fittings[Int(id.partner())]

  spare = @controller(id).spare(now)
  spec fitting = Fitting { epoch: @witness.term.epoch, next_serial: @setpoints.size }
  @down.swap_remove(:controller(id))
  @controllers[Int(id)] = spare
  @fittings =
    proof_only(if id == :primary { [fitting, @fittings[1]] } else { [@fittings[0], fitting] })
}

// Another unit is running under the name. Its disk is blank, and it has begun a full wait.
pub spec fn Cluster.has_new_spare(self, before: Cluster, id: ControllerId, now: Time) -> Bool {
  spare = @controller(id)
  @is_running(:controller(id))
    and spare.number > before.controller(id).number
    and spare.epoch == 0
    and spare.saved_target == starting_target
    and spare.role == :watching(Watch { asks_from: now + silence_limit })
}

pub spec fn Cluster.has_left_alone(self, before: Cluster, node: Node) -> Bool {
  @is_running(node) == before.is_running(node) and match node {
    :controller(id) => @controller(id) == before.controller(id)
    :witness => @witness == before.witness
    :valve(id) => @valve(id) == before.valve(id)
  }
}

pub spec fn Cluster.has_changed_only(self, before: Cluster, node: Node) -> Bool {
  every other: Node { other == node or @has_left_alone(before, other) }
}

pub fn Cluster.cut(edit self, a: Node, b: Node) {
  claim @network.is_cut(a, b) and @network.is_cut(b, a)
  claim @network.has_changed_only_link(old @network, a, b)

  @network.cut(a, b)
}

pub fn Cluster.mend(edit self, a: Node, b: Node) {
  claim not @network.is_cut(a, b) and not @network.is_cut(b, a)
  claim @network.has_changed_only_link(old @network, a, b)

  @network.mend(a, b)
}

// The harm that all this prevents: the two controllers never share an epoch, so a valve can always
// tell which of them has been superseded.
pub proof fn no_epoch_has_two_commanders(cluster: Cluster, a: Order, b: Order) {
  require cluster.network.history.has(:order(a)), cluster.network.history.has(:order(b))

  claim if a.stamp.epoch == b.stamp.epoch { a.from == b.from }
}

// A takeover is no use if the valves take the new commander's orders for repeats. They never do.
pub proof fn no_valve_is_ahead_of_its_commander(cluster: Cluster, id: ControllerId, to: ValveId) {
  claim if cluster.controller(id).latest_stamp() is some(latest) {
    newest = cluster.valve(to).newest
    newest.epoch > latest.epoch or not newest.is_after(latest)
  }

  commander = cluster.controllers[Int(id)]
  if not commander.is_in_command() { return }
  prove has_vote(cluster.network.history, id, commander.epoch)
}

// No failover undoes a target. `later` is the same run as `earlier`, at that moment or any after
// it.
pub proof fn no_later_epoch_steers_to_an_older_target(
  earlier: Cluster,
  later: Cluster,
  a: ControllerId,
  b: ControllerId,
) {
  require every message in earlier.network.history { later.network.history.has(message) }
  require earlier.controller(a).epoch < later.controller(b).epoch

  claim if earlier.controller(a).steered_target() is some(first)
      and later.controller(b).steered_target() is some(second) {
    second == first or second.serial > first.serial
  }
}

// A valve has got at least as far as each order that it has obeyed, and only obeys one that's news.
pub proof fn no_valve_goes_back_to_an_older_target(cluster: Cluster, obeyed: Order, next: Order) {
  require cluster.network.history.has(:order(obeyed)), cluster.network.history.has(:order(next))
  require not obeyed.stamp.is_after(cluster.valve(next.to).newest)
  require next.stamp.is_after(cluster.valve(next.to).newest)

  claim next.target == obeyed.target or next.target.serial > obeyed.target.serial
}

pub proof fn no_commander_makes_up_a_target(cluster: Cluster, id: ControllerId) {
  claim if cluster.controller(id).steered_target() is some(target) {
    target == starting_target
      or (target.serial >= 1 and cluster.setpoints.get(target.serial) == target.setpoint)
  }
}
