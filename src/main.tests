// These tests run the real main on a simulated computer.
import crc
import server/scenarios {
  CommandResult, check_all_or_nothing, read_file, read_file_bytes, run_command, write_file,
}
import ./boards { Board }
import ./sample_folder {
  all_can_talk, four_images, heater_only, long_report, mixed_fleet, motor_waits_for_heater,
  radio_only, refusal, two_images, uniform_fleet, washer, with_folder,
}
import ./samples
import ./scheme

test "prints the safe order" with scenarios {
  with_folder(washer, () => {
    expect run_command("washer").stdout.starts_with("""
      Safe order
        1. radio 3.1 -> 4.0
        2. display 5.0 -> 5.1
        3. motor 1.4 -> 2.0
        4. heater 1.0 -> 1.1

      """)
  })
}

// Takes a line out of the washer's table, and expects these reasons why there's then no order.
fn expect_no_order(without: Str, reasons: Str) {
  write_file("washer/update.txt", washer.replace(without, ""))
  expect run_command("washer --out scheme") == CommandResult {
    exit_code: 1,
    stdout: "No safe order\n{reasons}",
    stderr: "fourboards: no safe order exists, so nothing was changed\n",
  }

  expect read_file("scheme") == "earlier"
}

test "with no safe order, it says why and changes nothing" with scenarios {
  with_folder(washer, () => {
    expect_no_order(
      "talk motor 1.4 display 5.0",
      "  Even before the update, motor 1.4 can't talk to display 5.0.\n",
    )
    expect_no_order(
      "talk heater 1.1 motor 2.0",
      "  After the update, motor 2.0 can't talk to heater 1.1.\n",
    )
    expect_no_order(
      "talk motor 1.4 display 5.1",
      "  motor 2.0 can't talk to display 5.0, so display has to go before motor.\n"
        + "  display 5.1 can't talk to motor 1.4, so motor has to go before display.\n",
    )
  })
}

test "boards that stay are passed over, and --each lists every cut" with scenarios {
  with_folder(radio_only, () => {
    result = run_command("washer --cuts 1 --each")
    lines = result.stdout.lines().map(line => line.words().list().join(" "))
    expect result.exit_code == 0
    expect lines.has("1. motor stays on 1.4") and lines.has("nothing try radio restore radio")
    expect lines.has("radio fails its self-test all old 37 old")
    expect lines.has("45 trying radio 1.4 5.0 1.0 3.1 continues all new - in radio's trial boot")

    // The three scenarios are also run with no cut.
    cut_count = lines.count(line => line.cut(' ').0.to_int() is not none)
    expect result.stdout.contains("Of {cut_count + 3} runs in all")
  })
}

test "a fleet gets a block for each combination, and a bundle in version order" with scenarios {
  with_folder(two_images, mixed_fleet, () => {
    stdout = long_report("mixed_fleet.out")
    expect run_command("washer --fleet --cuts 1 --out bundle")
      == CommandResult { exit_code: 0, stdout }

    // Each scheme is the one that its update gets alone.
    var schemes = List<u8>()
    for boards in [
      "motor 1.2 -> 2.0 motor.bin,display 5.0,heater 0.9 -> 1.1 heater.bin,radio 2.0",
      "motor 1.4 -> 2.0 motor.bin,display 5.0,heater 1.0 -> 1.1 heater.bin,radio 3.1",
      "motor 1.4 -> 2.0 motor.bin,display 5.2,heater 1.1,radio 3.1",
    ] {
      write_file(
        "washer/update.txt",
        "board {boards.replace(",", "\nboard ")}\n{motor_waits_for_heater}",
      )
      expect run_command("washer --cuts 1 --out scheme").exit_code == 0
      schemes.extend(read_file_bytes("scheme") else panic("it was saved"))
    }

    body = concat(["FBB1", [3, 0, 0, 0], schemes])
    expect read_file_bytes("bundle") == concat([body, crc.crc32(0, body).le_bytes()])
  })
}

test "if any combination has no safe order, all are reported and nothing is saved" with scenarios {
  update = """
    board motor 1.4 -> 2.0 motor.bin
    board display 5.0
    board heater 1.0 -> 1.1 heater.bin
    board radio 3.1
    talk motor * radio *
    talk display * heater *
    talk display * radio *
    talk heater * radio *
    talk motor * display 5.0
    talk motor 1.4 display 4.0
    talk motor 1.4 heater *
    talk motor 2.0 heater 1.1
    talk motor 1.2 heater 1.0
    """
  machines = """
    900 1.4 5.0 1.0 3.1
    7 1.2 5.0 1.0 3.1
    5000 1.4 4.0 1.0 3.1
    3 2.0 4.0 1.1 3.1
    2 2.0 5.0 1.0 3.1
    40 2.0 5.0 1.1 3.1
    """
  with_folder(update, machines, () => {
    stdout = long_report("stuck_fleet.out")
    stderr = "fourboards: some machines have no safe order, so nothing was changed\n"
    expect run_command("washer --fleet --cuts 1 --out scheme")
      == CommandResult { exit_code: 1, stdout, stderr }
    expect read_file("scheme") == "earlier"
  })
}

test "counts are added together, and ties go by version order" with scenarios {
  machines = """
    5 1.10 5.0 1.1 3.1
    2 1.9 5.0 1.1 10.0
    5 1.9 5.0 1.1 9.0
    3 1.9.0 5.0.0 1.1.0 10.0.0
    999999999 1.4 5.0 1.2 3.1
    999999999 1.4 5.0 1.2 3.1
    999999999 1.4 5.0 1.2 3.1
    999999999 1.4 5.0 1.2 3.1
    999999999 1.4 5.0 1.2 3.1
    """
  with_folder(heater_only, machines, () => {
    stdout = long_report("tied_fleet.out")
    expect run_command("washer --fleet") == CommandResult { exit_code: 0, stdout }
  })
}

test "a fleet that's up to date gets an empty bundle, whatever update.txt starts on"
    with scenarios {
  update = heater_only.replace("talk motor * heater *", "talk motor * heater 1.1")
  with_folder(update, "1 1.4 5.0 1.1 3.1\n", () => {
    stdout = """
      1 on motor 1.4, display 5.0, heater 1.1, radio 3.1
        Up to date
      Machines: 0 to update, 1 up to date, 0 with no safe order

      """
    expect run_command("washer --fleet --cuts 1 --out bundle")
      == CommandResult { exit_code: 0, stdout }
    expect read_file_bytes("bundle") == bundle.encode([])
  })
}

test "a fleet run refuses --each, and an --out that names an input" with scenarios {
  with_folder(heater_only, uniform_fleet, () => {
    result = run_command("washer --fleet --each")
    expect result.exit_code == 2 and result.stdout == ""
    expect result.stderr.contains("--each can't be used with --fleet")
    for file in ["fleet.txt", "update.txt", "heater.bin"] {
      expect run_command("washer --fleet --out washer/./{file}")
        == refusal("--out would overwrite {file}")
    }
  })
}

// The most common machines get a scheme that leaves out a new image, and others have no safe order.
fn main_with_unsafe_plan() -> u8 {
  wrong = samples.scheme_from(1, stays: [:heater])
  later = Change { running: samples.versions(2), target: samples.versions(2) }
  plans = [
    Plan { machines: 2, change: samples.change, verdict: :update(wrong) },
    Plan { machines: 1, change: later, verdict: :no_safe_order(:ring([:motor, :radio])) },
  ]

  offered = bundle.encode([wrong])
  {
    runs = rehearse_fleet(plans, offered, samples.contents(1), samples.table_of(none), 1)
    output.save_if_safe("bundle", offered, "bundle", runs, is_any_stuck(plans))
  } catch stop {
    return stop.exit_code
  }

  0
}

test "an unsafe run doesn't cut a fleet's report short, and exits with 4 before 1" with scenarios {
  scenarios.run(main_with_unsafe_plan, autostart: false, () => {
    result = run_command("")
    expect result.exit_code == 4 and result.stdout.contains("No safe order")
    expect read_file("bundle") is none
  })
}

// The boards of the scheme that was saved in a file, in switching order.
fn saved_order(file: Str) -> List<Board>? {
  saved = try scheme.decode(try read_file_bytes(file))
  saved.steps.map(step => step.board)
}

test "the board that a last line names is shown, rehearsed and saved last" with scenarios {
  with_folder("{four_images}\nlast display", () => {
    stdout = long_report("last_display.out")
    expect run_command("washer --cuts 1 --out scheme") == CommandResult { exit_code: 0, stdout }
    expect saved_order("scheme") == [:motor, :heater, :radio, :display]
  })
}

test "the last board goes after one that stays, and the others still wait for each other"
    with scenarios {
  update = """
    last motor  # once the others have confirmed
    board motor 1.4 -> 2.0 motor.bin
    board display 5.0 -> 5.1 display.bin
    board heater 1.0 -> 1.1 heater.bin
    board radio 3.1
    talk motor * display *
    talk motor * heater *
    talk motor * radio *
    talk display * radio *
    talk heater * radio *
    talk display 5.0 heater *
    talk display 5.1 heater 1.1
    """
  with_folder(update, () => {
    stdout = long_report("last_motor.out")
    expect run_command("washer --cuts 1 --out scheme") == CommandResult { exit_code: 0, stdout }
    expect saved_order("scheme") == [:heater, :display, :radio, :motor]
  })
}

test "a last line for a board that gets no image changes nothing" with scenarios {
  with_folder(heater_only, () => {
    plain = run_command("washer --cuts 1 --out plain")
    write_file("washer/update.txt", "{heater_only}\nlast {each("motor", "display", "radio")}")
    expect run_command("washer --cuts 1 --out scheme") == plain
    expect read_file_bytes("scheme") == read_file_bytes("plain")
    expect saved_order("scheme") == [:motor, :display, :heater, :radio]
    expect plain.stdout.contains("Of 143 runs in all, 50 ended on the new images, 93 on the old")
  })
}

test "a last line doesn't change why there's no safe order" with scenarios {
  deadlock = "talk motor 1.4 heater 1.0\ntalk motor 2.0 heater 1.1"
  with_folder("last display\n{four_images.replace("talk motor * heater *", deadlock)}", () => {
    stdout = """
      No safe order
        motor 2.0 can't talk to heater 1.0, so heater has to go before motor.
        heater 1.1 can't talk to motor 1.4, so motor has to go before heater.

      """
    stderr = "fourboards: no safe order exists, so nothing was changed\n"
    expect run_command("washer --cuts 1") == CommandResult { exit_code: 1, stdout, stderr }
  })
}

// The boards of each scheme in the bundle that was saved in a file, in switching order.
fn saved_orders(file: Str) -> List<List<Board>>? {
  saved = try bundle.decode(try read_file_bytes(file))
  saved.map(planned => planned.steps.map(step => step.board))
}

test "a last line applies to each of a fleet's combinations by itself" with scenarios {
  update = """
    board motor 1.4 -> 2.0 motor.bin
    board display 5.0 -> 5.1 display.bin
    board heater 1.0 -> 1.1 heater.bin
    board radio 3.1
    last display
    talk motor * display *
    talk motor * radio *
    talk display * heater *
    talk display * radio *
    talk heater * radio *
    talk motor 1.4 heater *
    talk motor 2.0 heater 1.1
    """
  machines = """
    1200 1.4 5.0 1.0 3.1
    300 1.4 5.1 1.0 3.1
    75 1.4 4.0 1.1 2.0
    40 2.0 5.1 1.1 3.1
    """
  with_folder(update, machines, () => {
    stdout = long_report("last_in_fleet.out")
    expect run_command("washer --fleet --cuts 1 --out bundle")
      == CommandResult { exit_code: 0, stdout }
    expect saved_orders("bundle") == [
      [:motor, :heater, :radio, :display],
      [:heater, :motor, :radio, :display],
      [:display, :heater, :motor, :radio],  // It already runs the new display.
    ]
  })
}

test "a board that can't go last keeps its safe place, with a warning" with scenarios {
  with_folder(washer, () => {
    plain = run_command("washer --cuts 1 --out plain")
    write_file("washer/update.txt", "last display\n{washer}")
    stderr = "fourboards: warning: display doesn't switch last on "
      + "motor 1.4, display 5.0, heater 1.0, radio 3.1, since motor 2.0 can't talk to display 5.0\n"
    expect run_command("washer --cuts 1 --out scheme")
      == CommandResult { exit_code: 0, stdout: plain.stdout, stderr }
    expect read_file_bytes("scheme") == read_file_bytes("plain")
  })
}

test "in a fleet, only a combination in which it can't go last gets the warning" with scenarios {
  with_folder("{two_images}\nlast heater", mixed_fleet, () => {
    result = run_command("washer --fleet --cuts 1 --out bundle")
    expect result.exit_code == 0
    expect result.stderr
      == "fourboards: warning: heater doesn't switch last on "
        + "motor 1.4, display 5.0, heater 1.0, radio 3.1, since motor 2.0 can't talk to heater 1.0\n"
    expect saved_orders("bundle") == [
      [:motor, :display, :radio, :heater],
      [:display, :heater, :motor, :radio],
      [:motor, :display, :heater, :radio],
    ]

    // Nor does one that has no safe order.
    write_file("washer/fleet.txt", "7 1.2 5.0 1.0 3.1")
    expect run_command("washer --fleet --cuts 1").stderr
      == "fourboards: some machines have no safe order, so nothing was changed\n"
  })
}

test "--each says that a board's second trial boot is trying it" with scenarios {
  with_folder(washer, () => {
    lines = run_command("washer --each --cuts 1").stdout
      .lines()
      .map(line => line.words().list().join(" "))
    expect lines.has("10 trying radio 1.4 5.0 1.0 3.1 retreats all old - in radio's trial boot")

    write_file("washer/update.txt", heater_only)
    stdout = long_report("heater_each.out")
    expect run_command("washer --each --cuts 1") == CommandResult { exit_code: 0, stdout }
  })
}

test "a ring of all four boards is named in full" with scenarios {
  ring = """
    talk motor 1.4 display *
    talk motor 2.0 display 5.1
    talk display 5.0 heater *
    talk display 5.1 heater 1.1
    talk heater 1.0 radio *
    talk heater 1.1 radio 4.0
    talk radio 3.1 motor *
    talk radio 4.0 motor 2.0
    talk motor * heater *
    talk display * radio *
    """
  with_folder(four_images.replace(all_can_talk, ring), () => {
    stdout = """
      No safe order
        motor 2.0 can't talk to display 5.0, so display has to go before motor.
        display 5.1 can't talk to heater 1.0, so heater has to go before display.
        heater 1.1 can't talk to radio 3.1, so radio has to go before heater.
        radio 4.0 can't talk to motor 1.4, so motor has to go before radio.

      """
    stderr = "fourboards: no safe order exists, so nothing was changed\n"
    expect run_command("washer --out scheme") == CommandResult { exit_code: 1, stdout, stderr }
    expect read_file("scheme") == "earlier"
  })
}

test "a talk line for 1.1 doesn't cover 1.1.2" with scenarios {
  with_folder(washer.replace("-> 1.1 ", "-> 1.1.2 "), () => {
    stdout = "No safe order\n  After the update, motor 2.0 can't talk to heater 1.1.2.\n"
    stderr = "fourboards: no safe order exists, so nothing was changed\n"
    expect run_command("washer") == CommandResult { exit_code: 1, stdout, stderr }
  })
}
