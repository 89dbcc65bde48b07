// These tests run the real main on a simulated machine.
import server/scenarios { CommandResult, run_command }

fn with_tool(scene: fn()) {
  scenarios.run(
    main,
    autostart: false,
    files: [("few", "100\n5000\n7300\n"), ("spans", "0,3600\n7200,10800\n"), ("empty", "")],
    scene,
  )
}

fn refusal(exit_code: u8, message: Str) -> CommandResult {
  CommandResult { exit_code, stderr: "spiral: {message}\n" }
}

test "the summary describes the record" with scenarios {
  with_tool(() => {
    expect run_command("few spans").stderr
      == "3 dropouts, with 2h monitored out of 3h.\nNot scored: 1 outside the monitored spans.\n"
  })
}

test "input that can't be used is refused" with scenarios {
  with_tool(() => {
    expect run_command("x spans") == refusal(2, "\"x\": no such file or folder")
    expect run_command("few few") == refusal(1, "few:1: expected a start time and an end time")
    expect run_command("few empty") == refusal(1, "there are no monitored spans")
  })
}
