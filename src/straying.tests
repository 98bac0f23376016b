test "the beer is astray just beyond 1 °C from any target" {
  tenths = each(100..=210)
  setpoint = Setpoint.units(tenths)
  low = "{tenths - 10}e-1".to_float() else panic("that's a number")
  high = "{tenths + 10}e-1".to_float() else panic("that's a number")
  expect not is_astray(low, setpoint) and is_astray(low - 1e-9, setpoint)
  expect not is_astray(high, setpoint) and is_astray(high + 1e-9, setpoint)
}

test "the earliest of two equal stretches is reported, even while the later one goes on" {
  var straying = Straying.new()
  for second in 0..=1800 { straying.note_beat(1s * second, 15.0, 10.0) }
  for second in 1801..=3601 { straying.note_beat(1s * second, 15.0, 20.0) }
  expect straying.worth_reporting() == Stretch { setpoint: 10.0, first: 0s, last: 30m }
  straying.note_beat(3602s, 15.0, 20.0)
  expect straying.worth_reporting() == Stretch { setpoint: 20.0, first: 1801s, last: 3602s }
}
