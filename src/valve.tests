fn opened_in_epoch_2() -> Valve {
  var valve = Valve.new()
  expect valve.receive(Stamp { epoch: 2, beat: 5 }, :open) == :obeyed
  valve
}

test "an older epoch is refused, however high its beat" {
  var valve = opened_in_epoch_2()
  expect valve.receive(Stamp { epoch: 1, beat: each(1, 5, 1000) }, :shut) == :refused
  expect valve.position == :open
}

test "a late or repeated order doesn't undo a later one" {
  var valve = opened_in_epoch_2()
  expect valve.receive(Stamp { epoch: 2, beat: each(4, 5) }, :shut) == :ignored
  expect valve.position == :open
}

test "a newer epoch is obeyed from its first beat" {
  var valve = opened_in_epoch_2()
  expect valve.receive(Stamp { epoch: 3, beat: 1 }, :shut) == :obeyed
  expect valve.position == :shut
}

test "a restart shuts the valve, and it still refuses an older epoch" {
  var valve = opened_in_epoch_2()
  valve.restart()
  expect valve.receive(Stamp { epoch: 1, beat: 9 }, :open) == :refused
  expect valve.position == :shut
  expect valve.receive(Stamp { epoch: 2, beat: 6 }, :open) == :obeyed
}
