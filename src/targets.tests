test "an overtaken target stays so, even if a superseded controller then steers to it" {
  var targets = Targets.new()
  for at in [1s, 10s, 20s] { targets.note_given(at) }
  second = Target { serial: 2, setpoint: 12.5 }
  targets.note_steered(second, 13s)
  targets.note_steered(each(starting_target, Target { serial: 1, setpoint: 20.0 }, second), 1m)
  expect targets.in_effect == second and targets.longest_wait == 3s
  expect (targets.given(), targets.took_effect, targets.overtaken(), targets.unmet())
    == (3, 1, 1, 1)
}
