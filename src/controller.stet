// A temperature controller. The primary and the standby follow the same rules, except that the
// primary asks for the very first epoch without waiting.
import ./protocol {
  ControllerId, Epoch, Message, Order, Position, Stamp, Target, Time, Unit, ValveId, beat_interval,
  silence_limit, starting_target,
}
import ./thermostat { Celsius }

// How many beats in a row may go unanswered before the valves count as out of reach.
const max_unanswered_beats = silence_limit / beat_interval

pub data Watch {
  asks_from: Time,  // when to start asking for a vote, unless the partner is heard first
  last_heartbeat: Stamp = Stamp {},
}

pub data Command {
  target: Target,  // what it steers to
  beat: Size = 0,
  answered_beat: Size = 0,  // the latest that any valve has obeyed
  position: Position = :shut,
}

pub type Role = watching(Watch) | commanding(Command)

pub type Controller {
  pub readonly id: ControllerId,
  pub readonly number: Size = 0,  // tells it from other units that have had its name
  // A controller keeps just two things on disk: the newest epoch that it knows of, which is its own
  // while it's in command, and the newest target that it has had from the brewer's panel.
  pub readonly epoch: Epoch,
  pub readonly saved_target: Target = starting_target,
  pub readonly role: Role,
}
  claim if @role is :watching(watch) { watch.last_heartbeat.epoch <= @epoch }
  claim every method {
    @id == old @id and @number == old @number and @epoch >= old @epoch
  }
  claim every method except [save_target] { @saved_target == old @saved_target }

  // While it keeps an epoch, only a confirmation changes what it steers to.
  claim every method except [receive_vote, receive_confirmation] {
    not @is_in_command() or @steered_target() == (old self).steered_target()
  }

  // Only a restart or a heartbeat puts off its wait. A denial doesn't, and nor does asking.
  claim every method except [restart, receive_heartbeat] { @keeps_wait(old self) }

pub fn Controller.new(id: ControllerId) -> Controller {
  claim result.unit() == Unit { id } and result.epoch == 0 and not result.is_in_command()
  claim result.saved_target == starting_target

  asks_from = if id == :primary { 0s } else { silence_limit }
  Controller { id, epoch: 0, role: :watching(Watch { asks_from }) }
}

pub fn Controller.unit(self) -> Unit { Unit { id: @id, number: @number } }
pub fn Controller.is_in_command(self) -> Bool { @role is :commanding(_) }

pub fn Controller.steered_target(self) -> Target? {
  if @role is :commanding(command) { command.target } else { none }
}

pub spec fn Controller.keeps_wait(self, before: Controller) -> Bool {
  before.is_in_command() or @is_in_command() or @role == before.role
}

fn watching_from(now: Time) -> Role { :watching(Watch { asks_from: now + silence_limit }) }

// It never resumes an epoch, since it has forgotten which beats it used.
pub fn Controller.restart(edit self, now: Time) {
  claim @epoch == old @epoch and not @is_in_command()

  @role = watching_from(now)
}

// The next unit to have its name. That gets nothing from its disk, and begins with a full wait.
pub fn Controller.spare(self, now: Time) -> Controller {
  Controller { id: @id, number: @number + 1, epoch: 0, role: watching_from(now) }
}

// Runs once every beat, and returns the messages to send.
pub fn Controller.tick(edit self, temperature: Celsius, now: Time) -> List<Message> {
  // These two are its contract: how it changes, and just which messages it sends.
  claim @has_ticked(old self, temperature)
  claim every message: Message { result.has(message) == @owes(message, now) }

  // They don't count the messages. Once its wait is over, it sends exactly one request a beat.
  claim if @role is :watching(watch) and now >= watch.asks_from {
    result is [:request(_, wanted)] and wanted == @epoch + 1
  }

  match edit @role {
    :watching(watch) => if now >= watch.asks_from { [:request(@unit(), @epoch + 1)] } else { [] }
    :commanding(command) => {
      command.beat += 1
      command.position =
        thermostat.next_position(command.position, temperature, command.target.setpoint)
      command.messages(@id, @epoch, @saved_target)
    }
  }
}

// In command, it has counted a beat and chosen a position that suits the beer. Nothing else
// changed, so the passing of time never puts it in command.
pub spec fn Controller.has_ticked(self, before: Controller, temperature: Celsius) -> Bool {
  :commanding(earlier) = before.role else return self == before
  :commanding(command) = @role else return false
  @epoch == before.epoch
    and command.beat == earlier.beat + 1
    and command.answered_beat == earlier.answered_beat
    and command.target == earlier.target
    and thermostat.suits(command.position, temperature, command.target.setpoint)
}

// Whether the beat that it has just run calls for this message. It only shows signs of life while a
// valve has obeyed one of its last few beats.
pub spec fn Controller.owes(self, message: Message, now: Time) -> Bool {
  match @role {
    :watching(watch) => now >= watch.asks_from
      and message is :request(from, wanted)
      and from == @unit()
      and wanted == @epoch + 1
    :commanding(command) => @may_send(message) and match message {
      :order(order) => order.position == command.position and order.target == command.target
      :heartbeat(_, _) | :renewal(_, _, _) =>
        command.beat - command.answered_beat <= max_unanswered_beats
      else => false
    }
  }
}

// Only a controller in command gives orders, and they carry its name, its epoch and its beat.
pub spec fn Controller.may_send(self, message: Message) -> Bool {
  match message {
    :request(from, _) => from == @unit()
    :order(Order { from, stamp, .. }) | :heartbeat(from, stamp) =>
      from == @id and @latest_stamp() == stamp
    :renewal(from, stamp, proposed) =>
      from == @id and @latest_stamp() == stamp and proposed == @unconfirmed_target()
    :vote(_, _, _) | :denial(_, _) | :confirmation(_, _, _) | :receipt(_, _, _) => false
  }
}

// Its saved target, while that's newer than the one that it steers to.
pub spec fn Controller.unconfirmed_target(self) -> Target? {
  steered = try @steered_target()
  if @saved_target.serial > steered.serial { @saved_target } else { none }
}

pub spec fn Controller.latest_stamp(self) -> Stamp? {
  if @role is :commanding(command) { Stamp { epoch: @epoch, beat: command.beat } } else { none }
}

// A valve has answered its latest beat, so its next will send a renewal.
pub spec fn Controller.is_answered(self) -> Bool {
  @role is :commanding(command) and command.answered_beat >= command.beat
}

// It will never send this stamp again, or an earlier one.
pub spec fn Controller.has_reached(self, stamp: Stamp) -> Bool {
  if @latest_stamp() is some(latest) { not stamp.is_after(latest) } else { stamp.epoch <= @epoch }
}

// While it commands the order's epoch, it steers to that order's target or a newer one.
pub spec fn Controller.has_kept_up_with(self, order: Order) -> Bool {
  target = @steered_target() else return true
  @epoch != order.stamp.epoch or target.serial >= order.target.serial
}

// Orders go out on every beat, so none has to be retried. A controller that no valve answers keeps
// trying them, but falls silent toward the others, so that its partner can have a turn.
fn Command.messages(self, from: ControllerId, epoch: Epoch, saved: Target) -> List<Message> {
  stamp = Stamp { epoch, beat: @beat }
  var messages: List<Message> = [
    :order(Order { from, to: :upper, stamp, position: @position, target: @target }),
    :order(Order { from, to: :lower, stamp, position: @position, target: @target }),
  ]

  if @beat - @answered_beat <= max_unanswered_beats {
    messages.push(:heartbeat(from, stamp))
    messages.push(:renewal(from, stamp, if saved.is_newer_than(@target) { saved } else { none }))
  }

  messages
}

// This is the only way into command. Another unit's vote is just news of an epoch, since that unit
// may already have given orders in it.
pub fn Controller.receive_vote(edit self, to: Unit, epoch: Epoch, record: Target, now: Time) {
  claim if to != @unit() {
    @has_learned(old self, epoch)
  } else if epoch > old @epoch {
    @epoch == epoch and @role == :commanding(Command { target: record })
  } else {
    self == old self
  }

  if to != @unit() {
    @learn_epoch(epoch, now)
  } else if epoch > @epoch {
    @epoch = epoch
    @role = :commanding(Command { target: record })
  }
}

// It doesn't steer to the target yet, or a failover could undo what the witness hadn't recorded.
pub fn Controller.save_target(edit self, target: Target) {
  claim @saved_target == target and @epoch == old @epoch and @role == old @role

  @saved_target = target
}

// One from an earlier epoch does no harm, since the vote for this epoch carried as new a record.
pub fn Controller.receive_confirmation(edit self, record: Target) {
  claim @has_noted_confirmation(old self, record)

  if edit @role is :commanding(command) and record.is_newer_than(command.target) {
    command.target = record
  }
}

pub spec fn Controller.has_noted_confirmation(self, before: Controller, record: Target) -> Bool {
  :commanding(command) = before.role else return self == before
  if record.serial <= command.target.serial { return self == before }
  @epoch == before.epoch and @role == :commanding(Command { ..command, target: record })
}

// Learns of an epoch, from a denial or any other message. A newer one ends its command.
pub fn Controller.learn_epoch(edit self, epoch: Epoch, now: Time) {
  claim @has_learned(old self, epoch)
  claim if (old self).is_in_command() and @role is :watching(watch) {
    watch.asks_from == now + silence_limit
  }

  if epoch <= @epoch { return }
  @epoch = epoch
  if @is_in_command() { @role = watching_from(now) }
}

pub spec fn Controller.has_learned(self, before: Controller, epoch: Epoch) -> Bool {
  @epoch == max(before.epoch, epoch)
    and @is_in_command() == (before.is_in_command() and epoch <= before.epoch)
    and (not @is_in_command() or @role == before.role)
}

// Only a beat that's new counts, or else echoes of a dead partner could put off the takeover.
pub fn Controller.receive_heartbeat(edit self, stamp: Stamp, now: Time) {
  claim @has_learned(old self, stamp.epoch)
  claim if (old self).is_sign_of_life(stamp) { @waits_from(stamp, now) } else { self == old self }

  @learn_epoch(stamp.epoch, now)
  if @role is :watching(watch) and stamp.epoch == @epoch and stamp.is_after(watch.last_heartbeat) {
    @role = :watching(Watch { asks_from: now + silence_limit, last_heartbeat: stamp })
  }
}

// A heartbeat is news if it's from a newer epoch, or later than the last one heard from this epoch.
pub spec fn Controller.is_sign_of_life(self, stamp: Stamp) -> Bool {
  stamp.epoch > @epoch
    or (stamp.epoch == @epoch
      and @role is :watching(watch)
      and stamp.is_after(watch.last_heartbeat))
}

pub spec fn Controller.waits_from(self, stamp: Stamp, now: Time) -> Bool {
  @role == :watching(Watch { asks_from: now + silence_limit, last_heartbeat: stamp })
}

// Only a receipt from its own epoch is an answer. An older epoch's beats are numbered apart, and a
// late one with a high number could keep a controller that reaches no valve from making way.
pub fn Controller.receive_receipt(edit self, newest: Stamp, now: Time) {
  claim @has_noted_receipt(old self, newest)

  @learn_epoch(newest.epoch, now)
  if newest.epoch == @epoch and edit @role is :commanding(command) {
    command.answered_beat = max(command.answered_beat, newest.beat)
  }
}

pub spec fn Controller.has_noted_receipt(self, before: Controller, newest: Stamp) -> Bool {
  if newest.epoch > before.epoch { return @has_learned(before, newest.epoch) }
  :commanding(command) = before.role else return self == before
  if newest.epoch < before.epoch { return self == before }
  answered_beat = max(command.answered_beat, newest.beat)
  @epoch == before.epoch and @role == :commanding(Command { ..command, answered_beat })
}
