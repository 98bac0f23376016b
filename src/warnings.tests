// Tries the dangers that README.md warns the brewer of, and the cures that it gives.
import server/scenarios { run_command }
import ./main { calm, with_tool }

test "with the witness down, swapping or restarting the commander overheats the beer"
    with scenarios {
  options = "{calm} --duration 20m '1m crash witness'"
  action = each("replace", "restart")
  with_tool(() => {
    outcome = run_command("{options} '2m {action} primary'")
    expect outcome.exit_code == 1 and outcome.stdout.ends_with("to 26.53 °C, OVERHEATED\n")
    expect run_command("{options} '2m restart witness' '2m {action} primary'").exit_code == 0
    expect run_command("{options} '2m {action} standby'").exit_code == 0
  })
}

const blocked_target = "{calm} --duration 20m '1m cut primary witness' '2m target 12'"

test "a commander that's cut off from the witness blocks every target" with scenarios {
  with_tool(() => {
    output = run_command("{blocked_target} '5m target 12'").stdout
    expect output.contains("2 given, 0 took effect, 0 overtaken, 2 unmet")
    expect output.ends_with("17.64 to 18.32 °C, never overheated\n")
  })
}

test "a blocked target gets through once the link is mended or the commander restarts"
    with scenarios {
  remedy = each("'5m mend primary witness'", "'5m restart primary'")
  with_tool(() => {
    output = run_command("{blocked_target} {remedy}").stdout
    expect output.contains("1 given, 1 took effect")
    expect output.ends_with("11.68 to 18.32 °C, never overheated\n")
  })
}

test "restarting a cut-off commander overheats the beer if its partner can't take over"
    with scenarios {
  trouble = each(
    "'3m crash standby'",
    "'3m crash witness'",
    "'3m cut standby witness'",
    "'3m cut standby upper-valve' '3m cut standby lower-valve'",
  )

  with_tool(() => {
    expect run_command("{blocked_target} {trouble} '5m restart primary'").exit_code == 1
    expect run_command("{blocked_target} {trouble} '5m mend primary witness'").exit_code == 0
  })
}

test "a witness that keeps rebooting within 5 seconds blocks a takeover" with scenarios {
  reboots = List.filled_by(135, i => "'{60 + 4 * i}s restart witness'").join(" ")
  with_tool(() => {
    outcome = run_command("{calm} '1m crash primary' {reboots}")
    expect outcome.exit_code == 1 and not outcome.stdout.contains("standby takes command")
  })
}

test "a swap sets off an old unmet target, unless a newer one was given first" with scenarios {
  options = "{calm} --duration 20m '1m crash primary' '61s target 10' '61s crash standby' "
    + "'62s restart primary' '2m restart standby' '10m replace primary'"
  with_tool(() => {
    expect run_command(options).stdout.contains("steers to 10.0 °C")
    expect not run_command("{options} '9m target 18'").stdout.contains("steers to 10.0 °C")
  })
}
