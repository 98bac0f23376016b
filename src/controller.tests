const warm = 19.0
const cold = 17.0
const cold_spell = Target { serial: 2, setpoint: 12.5 }
const first_primary = Unit { id: :primary }
const first_standby = Unit { id: :standby }

fn primary_in_epoch_1() -> Controller {
  var controller = Controller.new(:primary)
  controller.receive_vote(first_primary, 1, starting_target, 0s)
  controller
}

fn orders(beat: Size, position: Position, target: Target = starting_target) -> List<Message> {
  stamp = Stamp { epoch: 1, beat }
  [
    :order(Order { from: :primary, to: :upper, stamp, position, target }),
    :order(Order { from: :primary, to: :lower, stamp, position, target }),
  ]
}

fn full_beat(beat: Size, position: Position, target: Target = starting_target) -> List<Message> {
  stamp = Stamp { epoch: 1, beat }
  signs_of_life: List<Message> = [:heartbeat(:primary, stamp), :renewal(:primary, stamp, none)]
  orders(beat, position, target) + signs_of_life
}

test "at first, the primary asks at once and the standby waits" {
  var primary = Controller.new(:primary), standby = Controller.new(:standby)
  expect primary.tick(warm, 0s) == [:request(first_primary, 1)]
  expect standby.tick(warm, 4s) == []
  expect standby.tick(warm, 5s) == [:request(first_standby, 1)]
}

test "however long its partner is silent, it only asks" {
  var standby = Controller.new(:standby)
  standby.receive_heartbeat(Stamp { epoch: 1, beat: 1 }, 10s)
  expect standby.tick(warm, 14s) == []
  for hours in 0..100 {
    expect standby.tick(warm, 15s + 1h * hours) == [:request(first_standby, 2)]
  }
}

test "a late, repeated or superseded partner's heartbeat doesn't put off its request" {
  var standby = Controller.new(:standby)
  standby.receive_heartbeat(Stamp { epoch: 2, beat: 7 }, 10s)
  (epoch, beat) = each((2, 7), (2, 6), (1, 99))
  standby.receive_heartbeat(Stamp { epoch, beat }, 14s)
  expect standby.tick(warm, 15s) == [:request(first_standby, 3)]
}

test "after a denial, it asks for the epoch after the newest" {
  var standby = Controller.new(:standby)
  standby.learn_epoch(7, 5s)
  expect standby.tick(warm, 6s) == [:request(first_standby, 8)]
}

test "in command, it orders both valves by the temperature" {
  var primary = primary_in_epoch_1()
  expect primary.tick(warm, 1s) == full_beat(1, :open)
  expect primary.tick(18.0, 2s) == full_beat(2, :open)
  expect primary.tick(cold, 3s) == full_beat(3, :shut)
}

test "a repeated vote doesn't start the beats again" {
  var primary = primary_in_epoch_1()
  _ = primary.tick(warm, 1s)
  primary.receive_vote(first_primary, 1, starting_target, 0s)
  expect primary.tick(warm, 2s) == full_beat(2, :open)
}

test "another unit's vote doesn't put it in command, but tells it of the epoch" {
  var primary = Controller.new(:primary)
  primary.receive_vote(Unit { id: :primary, number: 1 }, 3, cold_spell, 0s)
  expect primary.tick(warm, 0s) == [:request(first_primary, 4)]
}

test "word of a newer epoch ends its command, wherever it comes from" {
  var primary = primary_in_epoch_1()
  match each(0..4) {
    0 => primary.learn_epoch(2, 10s)
    1 => primary.receive_heartbeat(Stamp { epoch: 2, beat: 1 }, 10s)
    2 => primary.receive_vote(Unit { id: :primary, number: 1 }, 2, starting_target, 10s)
    else => primary.receive_receipt(Stamp { epoch: 2, beat: 1 }, 10s)
  }

  expect not primary.is_in_command()
  expect primary.tick(warm, 14s) == []
}

test "after a restart, it needs a vote for a new epoch" {
  var primary = primary_in_epoch_1()
  primary.restart(10s)
  primary.receive_vote(first_primary, 1, starting_target, 0s)
  expect primary.tick(warm, 14s) == []
  expect primary.tick(warm, 15s) == [:request(first_primary, 2)]
}

test "it stops its heartbeats while no valve answers" {
  var primary = primary_in_epoch_1()
  for beat in 1..=5 {
    expect primary.tick(warm, 1s * beat) == full_beat(beat, :open)
  }

  expect primary.tick(warm, 6s) == orders(6, :open)
  primary.receive_receipt(Stamp { epoch: 1, beat: 6 }, 6s)
  expect primary.tick(warm, 7s) == full_beat(7, :open)
}

test "a late receipt from an older epoch is no answer, however high its beat" {
  var primary = Controller.new(:primary)
  primary.receive_vote(first_primary, 2, starting_target, 0s)
  for beat in 1..=5 { _ = primary.tick(warm, 1s * beat) }
  primary.receive_receipt(Stamp { epoch: 1, beat: each(1, 5, 1000) }, 5s)
  expect primary.tick(warm, 6s).all(message => message is :order(_))
}

test "a late receipt from its own epoch doesn't undo a later answer" {
  var primary = primary_in_epoch_1()
  for beat in 1..=9 { _ = primary.tick(warm, 1s * beat) }
  primary.receive_receipt(Stamp { epoch: 1, beat: 9 }, 9s)
  primary.receive_receipt(Stamp { epoch: 1, beat: 1 }, 9s)
  expect primary.tick(warm, 10s) == full_beat(10, :open)
}

test "a denial or a stray receipt doesn't put off its request" {
  var standby = Controller.new(:standby)
  standby.receive_heartbeat(Stamp { epoch: 2, beat: 7 }, 10s)
  epoch = each(1, 2, 3)
  standby.learn_epoch(epoch, 14s)
  standby.receive_receipt(Stamp { epoch: epoch + 1, beat: 9 }, 14s)
  expect standby.tick(warm, 15s) == [:request(first_standby, epoch + 2)]
}

test "it steers to the target in the vote that gave it command, and not a repeat's" {
  var primary = Controller.new(:primary)
  primary.receive_vote(first_primary, 1, cold_spell, 0s)
  expect primary.tick(cold, 1s) == full_beat(1, :open, cold_spell)
  primary.receive_vote(
    first_primary,
    1,
    each(starting_target, Target { serial: 3, setpoint: 20.0 }),
    0s,
  )
  expect primary.tick(12.1, 2s) == full_beat(2, :shut, cold_spell)
}

test "its renewals carry a saved target, which it only steers to once that's confirmed" {
  var primary = primary_in_epoch_1()
  primary.save_target(cold_spell)
  for beat in 1..=2 {
    stamp = Stamp { epoch: 1, beat }
    signs_of_life: List<Message> = [
      :heartbeat(:primary, stamp),
      :renewal(:primary, stamp, cold_spell),
    ]
    expect primary.tick(cold, 1s * beat) == orders(beat, :shut) + signs_of_life
  }

  primary.receive_confirmation(cold_spell)
  expect primary.tick(cold, 3s) == full_beat(3, :open, cold_spell)
}

test "a late confirmation doesn't undo a newer target" {
  var primary = primary_in_epoch_1()
  primary.receive_confirmation(cold_spell)
  primary.receive_confirmation(Target { serial: 1, setpoint: 20.0 })
  expect primary.steered_target() == cold_spell
}

test "one that isn't in command ignores a confirmation" {
  var standby = Controller.new(:standby)
  standby.receive_confirmation(cold_spell)
  expect standby == Controller.new(:standby)
}
