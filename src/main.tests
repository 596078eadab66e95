// These tests run the real main on a simulated computer.
import server/scenarios { CommandResult, run_command, write_file }

const washer: Str = embed "../examples/washer/update.txt"

fn with_tool(scene: fn()) {
  scenarios.run(main, autostart: false, files: [("washer/update.txt", washer)], scene)
}

fn refusal(message: Str) -> CommandResult {
  CommandResult { exit_code: 2, stderr: "fourboards: {message}\n" }
}

test "says what the update changes" with scenarios {
  with_tool(() => {
    expect run_command("washer").stdout.starts_with("motor 1.4 -> 2.0\ndisplay 5.0 -> 5.1\n")
  })
}

test "bad input exits with 2" with scenarios {
  with_tool(() => {
    expect run_command("dryer") == refusal("\"dryer/update.txt\": no such file or folder")
    write_file("washer/update.txt", "board motor")
    expect run_command("washer") == refusal(
      "update.txt: line 1: expected board NAME VERSION, and then -> VERSION FILE or nothing"
    )
  })
}
