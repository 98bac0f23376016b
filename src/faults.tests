expect parse("2m30s crash primary") == Scheduled { at: 150s, fault: :crash(:controller(:primary)) }

expect parse(" 0s  cut witness lower-valve ")
  == Scheduled { at: 0s, fault: :cut(:witness, :valve(:lower)) }

expect parse(each("", "crash primary", "5 crash primary", "-5s crash primary")) fails :no_time
expect parse("5s crash brewer") fails :unknown_node("brewer")
expect parse("5s cut witness witness") fails :same_node

expect parse(
  each("5s", "5s crash", "5s cut witness", "5s crash primary standby", "5s kick primary")
) fails :unknown_action

test "a fault reads back as it prints" (ms: u32, fault: Fault) {
  line = "{ms}ms {fault}"
  if fault is :cut(a, b) | :mend(a, b) and a == b {
    expect parse(line) fails :same_node
  } else {
    expect parse(line) == Scheduled { at: 1ms * Int(ms), fault }
  }
}
