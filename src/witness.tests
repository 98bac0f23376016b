const primary = Unit { id: :primary }
const standby = Unit { id: :standby }

fn with_primary_elected() -> Witness {
  var witness = Witness.new()
  expect witness.consider(primary, 1, 0s)
  witness
}

test "the first to ask gets the first epoch, and the other is turned down" {
  var witness = with_primary_elected()
  expect not witness.consider(standby, each(1, 2), 0s)
  expect witness.term == Term { epoch: 1, holder: primary }
}

test "a repeated request gets the same vote, and doesn't extend the term" {
  var witness = with_primary_elected()
  expect witness.consider(primary, 1, 4s)
  expect witness.term.epoch == 1
  expect witness.consider(standby, 2, 5s)
}

test "another unit with the holder's name doesn't get its epoch, and waits for the next" {
  var witness = with_primary_elected()
  spare = Unit { id: :primary, number: 1 }
  expect not witness.consider(spare, each(1, 2), 4s) and not witness.consider(spare, 1, 5s)
  expect witness.consider(spare, 2, 5s) and not witness.consider(primary, 2, 1m)
  expect witness.term == Term { epoch: 2, holder: spare }
}

test "the holder is superseded after five seconds of silence, and no sooner" {
  var witness = with_primary_elected()
  witness.renew(Stamp { epoch: 1, beat: 1 }, 3s)
  expect not witness.consider(standby, 2, 7999ms)
  expect witness.consider(standby, 2, 8s)
  expect witness.term == Term { epoch: 2, holder: standby }
}

test "a late or repeated renewal doesn't protect the holder" {
  var witness = with_primary_elected()
  witness.renew(Stamp { epoch: 1, beat: 2 }, 2s)
  witness.renew(Stamp { epoch: 1, beat: each(1, 2) }, 6s)
  expect witness.consider(standby, 2, 7s)
}

test "a superseded controller's renewal doesn't protect its successor" {
  var witness = with_primary_elected()
  expect witness.consider(standby, 2, 5s)
  witness.renew(Stamp { epoch: 1, beat: 9 }, 9s)
  expect witness.consider(primary, 3, 10s)
}

test "after a restart, it waits for the holder, and never gives its epoch away" {
  var witness = with_primary_elected()
  witness.restart(1m)
  expect not witness.consider(standby, 2, 64s)
  expect not witness.consider(standby, 1, 1h)
  expect witness.consider(standby, 2, 1h)
}

const warm_rest = Target { serial: 1, setpoint: 20.0 }
const cold_spell = Target { serial: 2, setpoint: 12.5 }

test "it records only a newer target, confirms either way, and keeps the record on disk" {
  var witness = with_primary_elected()
  expect witness.heed(1, cold_spell) and witness.record == cold_spell
  witness.restart(1m)
  expect witness.heed(1, each(warm_rest, cold_spell)) and witness.record == cold_spell
}

test "a superseded commander's target is neither recorded nor confirmed" {
  var witness = with_primary_elected()
  expect witness.consider(standby, 2, 5s)
  expect not witness.heed(1, cold_spell) and witness.record == starting_target
}
