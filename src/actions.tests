expect parse("2m30s crash primary")
  == Scheduled { at: 150s, action: :fault(:crash(:controller(:primary))) }

expect parse(" 0s  cut witness lower-valve ")
  == Scheduled { at: 0s, action: :fault(:cut(:witness, :valve(:lower))) }

expect parse(each("", "crash primary", "5 crash primary", "-5s crash primary")) fails :no_time
expect parse("5s crash brewer") fails :unknown_node("brewer")
expect parse("5s cut witness witness") fails :same_node

expect parse("3m replace standby") == Scheduled { at: 3m, action: :fault(:replace(:standby)) }
expect parse("5s replace {each("witness", "upper-valve", "lower-valve")}") fails :no_spare
expect parse("5s replace brewer") fails :unknown_node("brewer")
expect parse(each("5s replace", "5s replace primary standby")) fails :unknown_action

expect parse(
  each("5s", "5s crash", "5s cut witness", "5s crash primary standby", "5s kick primary")
) fails :unknown_action

test "a fault reads back as it prints" (ms: u32, fault: Fault) {
  line = "{ms}ms {fault}"
  if fault is :cut(a, b) | :mend(a, b) and a == b {
    expect parse(line) fails :same_node
  } else {
    expect parse(line) == Scheduled { at: 1ms * Int(ms), action: :fault(fault) }
  }
}

expect parse(each("1m target 12", "1m target 012.0")) == Scheduled { at: 1m, action: :target(12.0) }
expect parse(each("1m target", "1m target 12 13", "1m target 12 °C")) fails :bad_target

test "a target is any number of tenths from 10 to 21" {
  tenths = each(0..=300)
  line = "1m target {tenths / 10}.{tenths % 10}"
  if 100 <= tenths <= 210 {
    expect parse(line) == Scheduled { at: 1m, action: :target(Setpoint.units(tenths)) }
  } else {
    expect parse(line) fails :bad_target
  }
}

test "a target is written in digits, with at most one decimal" {
  for number in [
    "12.25", "12.50", "12.", ".5", "+12", "-12", "1e1", "1.2e1", "12,5", "1_2", "12.5.", "12.x",
    "warm", "١٢", "18446744073709551628",
  ] {
    expect parse("1m target {number}") fails :bad_target
  }
}

test "chaos crashes every node and cuts links, and undoes each trouble in time" {
  schedule = chaos(1, 2h)
  expect protocol.nodes.all(
    node => schedule.any(scheduled => scheduled.action == :fault(:crash(node)))
  )
  expect schedule.any(scheduled => scheduled.action is :fault(:cut(_, _)))
  expect schedule.any(scheduled => scheduled.action is :fault(:isolate(_)))

  for pair in schedule.chunks(2) {
    expect pair[0].at < 2h and 0s < pair[1].at - pair[0].at <= 45s
    expect match pair[0].action {
      :fault(:crash(node)) => pair[1].action == :fault(:restart(node))
      :fault(:isolate(node)) => pair[1].action == :fault(:rejoin(node))
      :fault(:cut(a, b)) => a != b and pair[1].action == :fault(:mend(a, b))
      else => false
    }
  }
}
