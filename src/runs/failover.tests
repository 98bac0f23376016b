// Who is in command after each kind of fault, and when.
import ../actions { Fault }
import ../tank
import ../testing/schedules { primary, standby }
import ../testing/traces { ten_minutes_with }

test "with no faults, the primary holds the temperature in a single epoch" {
  trace = ten_minutes_with([])
  expect trace.terms() == [(:primary, 1)] and trace.holds_temperature()
  expect trace.readings().size == 601
}

test "the standby takes over whenever the primary dies, and keeps command when it returns" {
  dies = 1m + 7s * each(0..12)
  trace = ten_minutes_with([(5m, :restart(primary)), (dies, :crash(primary))])
  expect trace.terms() == [(:primary, 1), (:standby, 2)] and trace.holds_temperature()
}

test "the standby takes over from a primary that never started" {
  trace = ten_minutes_with([(0s, :crash(primary))])
  expect trace.terms() == [(:standby, 1)] and trace.holds_temperature()
}

test "the primary takes over in turn when the standby dies" {
  trace = ten_minutes_with([(1m, :crash(primary)), (2m, :restart(primary)), (3m, :crash(standby))])
  expect trace.terms() == [(:primary, 1), (:standby, 2), (:primary, 3)]
  expect trace.holds_temperature()
}

test "the primary keeps command through the loss of any one link or other node" {
  fault: Fault = each(
    :cut(primary, standby),
    :cut(primary, :witness),
    :cut(primary, :valve(:upper)),
    :crash(standby),
    :crash(:witness),
    :restart(:witness),
    :crash(:valve(:lower)),
  )

  trace = ten_minutes_with([(2m, fault)])
  expect trace.terms() == [(:primary, 1)] and trace.holds_temperature()
}

test "a primary that can't reach the valves makes way for the standby" {
  trace =
    ten_minutes_with([(1m, :cut(primary, :valve(:upper))), (1m, :cut(primary, :valve(:lower)))])
  expect trace.terms() == [(:primary, 1), (:standby, 2)] and trace.holds_temperature()
}

test "with the witness down, the primary carries on when the valves come back" {
  trace =
    ten_minutes_with([(1m, :crash(:witness)), (2m, :isolate(primary)), (3m, :rejoin(primary))])
  expect trace.terms() == [(:primary, 1)]
  expect trace.readings().last_items(300).all(reading => 17.2 <= reading.temperature <= 18.8)
}

test "an isolated primary still thinks it's in command, until it rejoins" {
  trace = ten_minutes_with([(1m, :isolate(primary)), (2m, :rejoin(primary))])
  expect trace.readings()[119].in_command == [:primary, :standby]
  expect trace.readings()[121].in_command == [:standby]
  expect trace.holds_temperature()
}

test "without the witness, the standby lets the beer overheat" {
  trace = ten_minutes_with([(30s, :crash(:witness)), (30s, :crash(primary))])
  expect trace.terms() == [(:primary, 1)]
  expect trace.readings().any(reading => reading.temperature > tank.overheats_above)
}

test "a witness that restarts puts off a takeover until it has listened for 5 seconds" {
  dies = (1m, Fault.crash(primary))
  expect ten_minutes_with([dies]).grant_seconds() == [0, 65]
  expect ten_minutes_with([dies, (63s, :restart(:witness))]).grant_seconds() == [0, 68]
  expect ten_minutes_with([dies, (1m, :crash(:witness)), (90s, :restart(:witness))]).grant_seconds()
    == [0, 95]
}

test "a controller that restarts listens for 5 seconds, and then needs a new epoch" {
  trace = ten_minutes_with([(0s, :crash(standby)), (1m, :restart(primary))])
  expect trace.terms() == [(:primary, 1), (:primary, 2)] and trace.grant_seconds() == [0, 65]
}

test "a wait counts from the very moment of a restart, even between two beats" {
  trace = ten_minutes_with([(0s, :crash(standby)), (60500ms, :restart(primary))])
  expect trace.grant_seconds() == [0, 66]
  expect ten_minutes_with([(1m, :crash(primary)), (63500ms, :restart(:witness))]).grant_seconds()
    == [0, 69]
}
