expect parse("2m30s crash primary") == Scheduled { at: 150s, fault: :crash(:controller(:primary)) }

expect parse(" 0s  cut witness lower-valve ")
  == Scheduled { at: 0s, fault: :cut(:witness, :valve(:lower)) }

expect parse(each("", "crash primary", "5 crash primary", "-5s crash primary")) fails :no_time
expect parse("5s crash brewer") fails :unknown_node("brewer")
expect parse("5s cut witness witness") fails :same_node

expect parse(
  each("5s", "5s crash", "5s cut witness", "5s crash primary standby", "5s kick primary")
) fails :unknown_action

test "a fault reads back as it prints" (ms: u32, fault: Fault) {
  line = "{ms}ms {fault}"
  if fault is :cut(a, b) | :mend(a, b) and a == b {
    expect parse(line) fails :same_node
  } else {
    expect parse(line) == Scheduled { at: 1ms * Int(ms), fault }
  }
}

test "chaos crashes every node and cuts links, and undoes each trouble in time" {
  schedule = chaos(1, 2h)
  expect protocol.nodes.all(node => schedule.any(scheduled => scheduled.fault == :crash(node)))
  expect schedule.any(scheduled => scheduled.fault is :cut(_, _))
  expect schedule.any(scheduled => scheduled.fault is :isolate(_))

  for pair in schedule.chunks(2) {
    expect pair[0].at < 2h and 0s < pair[1].at - pair[0].at <= 45s
    expect match pair[0].fault {
      :crash(node) => pair[1].fault == :restart(node)
      :isolate(node) => pair[1].fault == :rejoin(node)
      :cut(a, b) => a != b and pair[1].fault == :mend(a, b)
      else => false
    }
  }
}
