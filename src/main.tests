// These tests run the real main on a simulated computer.
import server/scenarios { CommandResult, run_command, write_file }

const washer: Str = embed "../examples/washer/update.txt"

fn with_tool(scene: fn()) {
  scenarios.run(main, autostart: false, files: [("washer/update.txt", washer)], scene)
}

fn refusal(message: Str) -> CommandResult {
  CommandResult { exit_code: 2, stderr: "fourboards: {message}\n" }
}

test "prints the safe order" with scenarios {
  with_tool(() => {
    expect run_command("washer").stdout.starts_with("""
      Safe order
        1. radio 3.1 -> 4.0
        2. display 5.0 -> 5.1
        3. motor 1.4 -> 2.0
        4. heater 1.0 -> 1.1

      """)
  })
}

// Takes a line out of the washer's table, and expects these reasons why there's then no order.
fn expect_no_order(without: Str, reasons: Str) {
  write_file("washer/update.txt", washer.replace(without, ""))
  expect run_command("washer") == CommandResult {
    exit_code: 1,
    stdout: "No safe order\n{reasons}",
    stderr: "fourboards: no safe order exists, so nothing was changed\n",
  }
}

test "with no safe order, it says why" with scenarios {
  with_tool(() => {
    expect_no_order(
      "talk motor 1.4 display 5.0",
      "  Even before the update, motor 1.4 can't talk to display 5.0.\n",
    )
    expect_no_order(
      "talk heater 1.1 motor 2.0",
      "  After the update, motor 2.0 can't talk to heater 1.1.\n",
    )
    expect_no_order(
      "talk motor 1.4 display 5.1",
      "  motor 2.0 can't talk to display 5.0, so display has to go before motor.\n"
        + "  display 5.1 can't talk to motor 1.4, so motor has to go before display.\n",
    )
  })
}

test "bad input exits with 2" with scenarios {
  with_tool(() => {
    expect run_command("dryer") == refusal("\"dryer/update.txt\": no such file or folder")
    write_file("washer/update.txt", "board motor")
    expect run_command("washer") == refusal(
      "update.txt: line 1: expected board NAME VERSION, and then -> VERSION FILE or nothing"
    )
  })
}
