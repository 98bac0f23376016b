fn opened_in_epoch_2() -> Valve {
  var valve = Valve.new()
  expect valve.receive(Stamp { epoch: 2, beat: 5 }, :open, 0s) == :obeyed
  valve
}

test "an older epoch is refused, however high its beat" {
  var valve = opened_in_epoch_2()
  expect valve.receive(Stamp { epoch: 1, beat: each(1, 5, 1000) }, :shut, 0s) == :refused
  expect valve.position == :open
}

test "a late or repeated order doesn't undo a later one" {
  var valve = opened_in_epoch_2()
  expect valve.receive(Stamp { epoch: 2, beat: each(4, 5) }, :shut, 0s) == :ignored
  expect valve.position == :open
}

test "a newer epoch is obeyed from its first beat" {
  var valve = opened_in_epoch_2()
  expect valve.receive(Stamp { epoch: 3, beat: 1 }, :shut, 0s) == :obeyed
  expect valve.position == :shut
}

test "a restart shuts the valve, and it still refuses an older epoch" {
  var valve = opened_in_epoch_2()
  valve.restart()
  expect valve.receive(Stamp { epoch: 1, beat: 9 }, :open, 0s) == :refused
  expect valve.position == :shut
  expect valve.receive(Stamp { epoch: 2, beat: 6 }, :open, 0s) == :obeyed
}

test "it shuts 30 seconds after the last order that it obeyed" {
  var valve = opened_in_epoch_2()
  expect valve.receive(Stamp { epoch: each(1, 2), beat: 5 }, :open, 20s) != :obeyed
  valve.tick(29s)
  expect valve.position == :open
  valve.tick(30s)
  expect valve.position == :shut
}
