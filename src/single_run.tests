import server/scenarios { CommandResult, read_file, run_command, write_file }
import ./sample_folder {
  all_can_talk, four_images, heater_only, long_report, radio_only, washer, with_folder,
}

test "prints the safe order" with scenarios {
  with_folder(washer, () => {
    expect run_command("washer").stdout.starts_with("""
      Safe order
        1. radio 3.1 -> 4.0
        2. display 5.0 -> 5.1
        3. motor 1.4 -> 2.0
        4. heater 1.0 -> 1.1

      """)
  })
}

test "boards that stay are passed over, and --each lists every cut" with scenarios {
  with_folder(radio_only, () => {
    result = run_command("washer --cuts 1 --each")
    lines = result.stdout.lines().map(line => line.words().list().join(" "))
    expect result.exit_code == 0
    expect lines.has("1. motor stays on 1.4") and lines.has("nothing try radio restore radio")
    expect lines.has("radio fails its self-test all old 37 old")
    expect lines.has("45 trying radio 1.4 5.0 1.0 3.1 continues all new - in radio's trial boot")

    // The three scenarios are also run with no cut.
    cut_count = lines.count(line => line.cut(' ').0.to_int() is not none)
    expect result.stdout.contains("Of {cut_count + 3} runs in all")
  })
}

test "--each says that a board's second trial boot is trying it" with scenarios {
  with_folder(washer, () => {
    lines = run_command("washer --each --cuts 1").stdout
      .lines()
      .map(line => line.words().list().join(" "))
    expect lines.has("10 trying radio 1.4 5.0 1.0 3.1 retreats all old - in radio's trial boot")

    write_file("washer/update.txt", heater_only)
    stdout = long_report("heater_each.out")
    expect run_command("washer --each --cuts 1") == CommandResult { exit_code: 0, stdout }
  })
}

// Takes a line out of the washer's table, and expects these reasons why there's then no order.
fn expect_no_order(without: Str, reasons: Str) {
  write_file("washer/update.txt", washer.replace(without, ""))
  expect run_command("washer --out scheme") == CommandResult {
    exit_code: 1,
    stdout: "No safe order\n{reasons}",
    stderr: "fourboards: no safe order exists, so nothing was changed\n",
  }

  expect read_file("scheme") == "earlier"
}

test "with no safe order, it says why and changes nothing" with scenarios {
  with_folder(washer, () => {
    expect_no_order(
      "talk motor 1.4 display 5.0",
      "  Even before the update, motor 1.4 can't talk to display 5.0.\n",
    )
    expect_no_order(
      "talk heater 1.1 motor 2.0",
      "  After the update, motor 2.0 can't talk to heater 1.1.\n",
    )
    expect_no_order(
      "talk motor 1.4 display 5.1",
      "  motor 2.0 can't talk to display 5.0, so display has to go before motor.\n"
        + "  display 5.1 can't talk to motor 1.4, so motor has to go before display.\n",
    )
  })
}

test "a ring of all four boards is named in full" with scenarios {
  ring = """
    talk motor 1.4 display *
    talk motor 2.0 display 5.1
    talk display 5.0 heater *
    talk display 5.1 heater 1.1
    talk heater 1.0 radio *
    talk heater 1.1 radio 4.0
    talk radio 3.1 motor *
    talk radio 4.0 motor 2.0
    talk motor * heater *
    talk display * radio *
    """
  with_folder(four_images.replace(all_can_talk, ring), () => {
    stdout = """
      No safe order
        motor 2.0 can't talk to display 5.0, so display has to go before motor.
        display 5.1 can't talk to heater 1.0, so heater has to go before display.
        heater 1.1 can't talk to radio 3.1, so radio has to go before heater.
        radio 4.0 can't talk to motor 1.4, so motor has to go before radio.

      """
    stderr = "fourboards: no safe order exists, so nothing was changed\n"
    expect run_command("washer --out scheme") == CommandResult { exit_code: 1, stdout, stderr }
    expect read_file("scheme") == "earlier"
  })
}

test "a talk line for 1.1 doesn't cover 1.1.2" with scenarios {
  with_folder(washer.replace("-> 1.1 ", "-> 1.1.2 "), () => {
    stdout = "No safe order\n  After the update, motor 2.0 can't talk to heater 1.1.2.\n"
    stderr = "fourboards: no safe order exists, so nothing was changed\n"
    expect run_command("washer") == CommandResult { exit_code: 1, stdout, stderr }
  })
}
