// These run the real main on a simulated machine. The scripts in test/ hunt on a real one.
import server/scenarios { CommandResult, run_command }

fn with_tool(scene: fn()) {
  scenarios.run(main, autostart: false, files: [("order", "a\nb\n"), ("empty", "")], scene)
}

fn trouble(message: Str) -> CommandResult {
  CommandResult { exit_code: 2, stderr: "pollution-hunter: {message}\n" }
}

test "a bad order is refused" with scenarios {
  with_tool(() => {
    expect run_command("app empty -- sh") == trouble("the order lists no tests")
    expect run_command("app gone -- sh") == trouble("\"gone\": no such file or folder")
    expect run_command("--victim c app order -- sh")
      == trouble("the order doesn't list the test that --victim names")
  })
}

test "a command is needed" with scenarios {
  with_tool(() => {
    expect run_command("app order").exit_code == 2
    expect run_command("--help").stdout.contains("PROJECT ORDER COMMAND")
  })
}

test "a time limit has to be more than 0s" with scenarios {
  with_tool(() => {
    refusal = run_command("--max-time={each("0s", "0ms", "-1s", "soon")} app gone -- sh")
    expect refusal.exit_code == 2 and refusal.stdout == ""
    expect refusal.stderr.lines()[0].contains("--max-time")
    expect run_command("--help").stdout.contains("--max-time TIME")
  })
}
