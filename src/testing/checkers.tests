// Checks a run against the rules that must always hold. These share no logic with the nodes.
import ../cluster { Delivery }
import ../protocol { ControllerId, Epoch, Target, Time, Unit, ValveId, starting_target }
import ./traces { Trace }

// Checks the spec's three rules from the messages alone, without looking inside any node, and that
// time never runs backward.
pub fn expect_safe(trace: Trace) {
  expect trace.events.map(((at, _)) => at).is_sorted()

  var voted = Map<Epoch, Unit>(), newest_seen = Map<ValveId, Epoch>(), last_granted = 0
  for (_, event) in trace.events {
    :delivery(Delivery { message, effect }) = event else continue
    if effect is some(:granted(_, epoch)) {
      expect epoch > last_granted
      last_granted = epoch
    }

    if message is :vote(to, epoch, _) { expect voted.get_or_insert(epoch, to) == to }
    if effect is some(:took_command(id, epoch, _)) { expect voted.get(epoch)?.id == id }
    if message is :order(order) {
      expect voted.get(order.stamp.epoch)?.id == order.from
      edit seen = newest_seen.get_or_insert(order.to, 0)
      expect (effect == :judged(order, :refused)) == (order.stamp.epoch < seen)
      seen = max(seen, order.stamp.epoch)
    }
  }
}

// Checks that no target is made up or undone, without looking inside any node.
pub fn expect_targets_kept(trace: Trace) {
  var given = List<Target>(), recorded: List<Target> = [starting_target]
  var epochs = Map<ControllerId, Epoch>(), steered = Map<Epoch, List<Target>>()
  var last_obeyed = Map<ValveId, Int>()
  for (_, event) in trace.events {
    if event is :target(setpoint, _) { given.push(Target { serial: given.size + 1, setpoint }) }
    :delivery(Delivery { effect: some(effect), .. }) = event else continue
    if effect is :took_command(id, epoch, _) { epochs[id] = epoch }
    match effect {
      :recorded(target) => {
        expect given.has(target) and recorded.all(earlier => earlier.serial < target.serial)
        recorded.push(target)
      }
      :took_command(id, _, target) | :steered(id, target) => {
        expect recorded.has(target)
        epoch = epochs.get(id) else panic("it steers without having taken command")
        for other, targets in steered {
          if other <= epoch {
            expect targets.all(earlier => earlier.serial <= target.serial)
          }

          if other > epoch { expect targets.all(later => later.serial >= target.serial) }
        }

        steered.get_or_insert(epoch, []).push(target)
      }
      :judged(order, :obeyed) => {
        expect steered.get(order.stamp.epoch) is some(targets) and targets.has(order.target)
        expect order.target.serial >= (last_obeyed.get(order.to) else 0)
        last_obeyed[order.to] = order.target.serial
      }
      else => {}
    }
  }
}

// When a unit was fitted: how many targets had been given, and the newest epoch.
data Fitted { targets: Int = 0, epoch: Epoch = 0 }

// Checks that no spare commands an epoch from before its time, or offers a target from then,
// without looking inside any node.
pub fn expect_spares_start_afresh(trace: Trace) {
  var so_far = Fitted {}, fitted = [Fitted {}; 2], commanders = Map<Epoch, Fitted>()
  for (_, event) in trace.events {
    if event is :target(_, _) { so_far.targets += 1 }
    if event is :fault(:replace(id)) { fitted[Int(id)] = so_far }
    :delivery(Delivery { message, effect }) = event else continue
    if effect is some(:granted(_, epoch)) { so_far.epoch = epoch }
    if effect is some(:took_command(id, epoch, _)) {
      expect epoch > fitted[Int(id)].epoch and not commanders.has(epoch)
      commanders[epoch] = fitted[Int(id)]
    }

    // A late renewal may be from an earlier unit, which its epoch tells.
    if message is :renewal(_, stamp, some(target)) {
      expect commanders.get(stamp.epoch) is some(sender) and target.serial > sender.targets
    }
  }
}

// The controller is alone in command throughout, in one epoch.
pub fn expect_reign_of(trace: Trace, id: ControllerId) {
  expect trace.readings().size >= 60 and trace.readings().all(reading => reading.in_command == [id])
  expect trace.effects().all(((_, effect)) => effect is :judged(_, _))
}

// The survivor has taken over for good by `settled`, on a network that then loses nothing.
pub fn expect_takeover(trace: Trace, survivor: ControllerId, dies: Time, settled: Time) {
  reign = trace.since(settled.round_up(1s))
  expect_reign_of(reign, survivor)

  // Both valves obey every beat. The run ends before the last one's orders arrive.
  for to in ValveId.all {
    expect reign.readings().size - 1 == reign.effects().count(((_, effect)) => {
      effect is :judged(order, :obeyed) and order.from == survivor and order.to == to
    })
  }

  // The beer warms by no more than 0.012 °C for each second that the takeover may need.
  at_death = max(trace.since(dies).readings()[0].temperature, 18.4)
  expect trace.since(dies).warmest() <= at_death + 0.012 * (settled - dies).float_seconds()

  // However far it had strayed, it comes back and stays.
  expect trace.since(settled + 8m).readings().size >= 60
  expect trace.since(settled + 8m).readings().all(reading => 17.6 <= reading.temperature <= 18.4)
}
