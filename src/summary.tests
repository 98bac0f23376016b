import ./cluster { Delivery }
import ./protocol { Order, Stamp, starting_target }
import ./simulation { Reading }
import ./valve { Verdict }

fn reading(temperature: Celsius) -> Event {
  :reading(Reading { temperature, open_valves: 0, in_command: [] })
}

fn judged(verdict: Verdict) -> Event {
  order = Order {
    from: :primary,
    to: :upper,
    stamp: Stamp {},
    position: :open,
    target: starting_target,
  }

  :delivery(Delivery { message: :order(order), effect: :judged(order, verdict) })
}

test "one reading above 22 °C is an overheating, even if the beer cools again" {
  (peak, overheated) = each((22.0, false), (22.01, true))
  var summary = Summary {}
  summary.add(0s, reading(peak))
  summary.add(1s, reading(18.0))
  expect summary.overheated() == overheated
}

test "only an order that's obeyed ends a gap" {
  var summary = Summary {}
  summary.add(1s, judged(:obeyed))
  summary.add(5s, judged(each(:ignored, :refused)))
  summary.add(9s, judged(:obeyed))
  summary.add(10s, reading(18.0))
  expect summary.longest_unattended == 8s
}
