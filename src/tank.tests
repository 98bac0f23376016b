fn left_alone(open_valves: Int, time: Duration) -> Celsius {
  var temperature = starting_temperature
  for _ in 0..time.seconds() { temperature = after(temperature, open_valves, 1s) }
  temperature
}

test "with no cooling, the beer overheats in about seven minutes" {
  expect left_alone(0, 6m) < overheats_above < left_alone(0, 7m)
}

test "either valve is enough to cool it, and both are quicker" {
  expect left_alone(2, 1m) < left_alone(1, 1m) < starting_temperature
}

test "it stays between the coolant's temperature and 40 °C" {
  expect coolant_temperature < left_alone(each(0..=2), 24h) <= 40.0
}

test "one valve alone can get the beer down to about 12.9 °C, and both to about 8.3 °C" {
  expect left_alone(1, 24h).to_fixed(2) == "12.86" and left_alone(2, 24h).to_fixed(2) == "8.33"
}
