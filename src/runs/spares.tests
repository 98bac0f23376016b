// Who takes command after a swap, and when.
import ../actions { Scheduled }
import ../network { Conditions }
import ../protocol { ControllerId }
import ../simulation { Plan }
import ../testing/checkers { expect_takeover }
import ../testing/schedules { primary, standby }
import ../testing/traces { ten_minutes_with, trace_of }

test "a spare listens for 5 seconds from the moment it's fitted, even as the first primary" {
  (fitted, granted) = each((0s, 5), (1ms, 6))
  trace =
    ten_minutes_with([(0s, :crash(standby)), (0s, :crash(primary)), (fitted, :replace(:primary))])
  expect trace.terms() == [(:primary, 1)] and trace.grant_seconds() == [granted]
}

test "when a commander is swapped, its partner takes over" {
  trace = ten_minutes_with([(1m + 250ms * each(0..4), :replace(:primary))])
  expect trace.terms() == [(:primary, 1), (:standby, 2)] and trace.holds_temperature()
}

// If the spare resumed epoch 1, the valves would ignore it for as long as the old unit had run.
test "a spare for a lone commander takes over in a new epoch, and the beer stays cool" {
  schedule = [
    Scheduled { at: 1m, action: :fault(:crash(standby)) },
    Scheduled { at: 20m, action: :fault(:replace(:primary)) },
  ]
  trace = trace_of(Plan { seed: each(1..=5), duration: 30m, schedule })
  expect trace.terms() == [(:primary, 1), (:primary, 2)] and trace.grant_seconds() == [0, 1206]
  expect_takeover(trace, :primary, dies: 20m, settled: 20m + 8s)
}

test "when both are swapped at once, just one takes over, at the recorded target" (seed: Int) {
  swaps = ControllerId.all.map(id => Scheduled { at: 1m, action: :fault(:replace(id)) })
  schedule = swaps + [Scheduled { at: 30s, action: :target(16.0) }]
  trace =
    trace_of(Plan { seed, duration: 3m, conditions: Conditions { repeat: 50 }, schedule }).since(1m)

  [(_, id, target)] = trace.steerings() else panic("one should take command")
  expect trace.terms() == [(id, 2)] and target.setpoint == 16.0
  expect trace.until(70s).both_valves_obey(id, since: 1m)
}
