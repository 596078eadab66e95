// What a `last` line does to both kinds of run. input.tests has the lines that are refused.
import server/scenarios { CommandResult, read_file_bytes, run_command, write_file }
import ./boards { Board }
import ./bundle
import ./sample_folder {
  four_images, heater_only, long_report, mixed_fleet, two_images, washer, with_folder,
}
import ./scheme

// The boards of the scheme that was saved in a file, in switching order.
fn saved_order(file: Str) -> List<Board>? {
  saved = try scheme.decode(try read_file_bytes(file))
  saved.steps.map(step => step.board)
}

test "the board that a last line names is shown, rehearsed and saved last" with scenarios {
  with_folder("{four_images}\nlast display", () => {
    stdout = long_report("last_display.out")
    expect run_command("washer --cuts 1 --out scheme") == CommandResult { exit_code: 0, stdout }
    expect saved_order("scheme") == [:motor, :heater, :radio, :display]
  })
}

test "the last board goes after one that stays, and the others still wait for each other"
    with scenarios {
  update = """
    last motor  # once the others have confirmed
    board motor 1.4 -> 2.0 motor.bin
    board display 5.0 -> 5.1 display.bin
    board heater 1.0 -> 1.1 heater.bin
    board radio 3.1
    talk motor * display *
    talk motor * heater *
    talk motor * radio *
    talk display * radio *
    talk heater * radio *
    talk display 5.0 heater *
    talk display 5.1 heater 1.1
    """
  with_folder(update, () => {
    stdout = long_report("last_motor.out")
    expect run_command("washer --cuts 1 --out scheme") == CommandResult { exit_code: 0, stdout }
    expect saved_order("scheme") == [:heater, :display, :radio, :motor]
  })
}

test "a last line for a board that gets no image changes nothing" with scenarios {
  with_folder(heater_only, () => {
    plain = run_command("washer --cuts 1 --out plain")
    write_file("washer/update.txt", "{heater_only}\nlast {each("motor", "display", "radio")}")
    expect run_command("washer --cuts 1 --out scheme") == plain
    expect read_file_bytes("scheme") == read_file_bytes("plain")
    expect saved_order("scheme") == [:motor, :display, :heater, :radio]
    expect plain.stdout.contains("Of 143 runs in all, 50 ended on the new images, 93 on the old")
  })
}

test "a last line doesn't change why there's no safe order" with scenarios {
  deadlock = "talk motor 1.4 heater 1.0\ntalk motor 2.0 heater 1.1"
  with_folder("last display\n{four_images.replace("talk motor * heater *", deadlock)}", () => {
    stdout = """
      No safe order
        motor 2.0 can't talk to heater 1.0, so heater has to go before motor.
        heater 1.1 can't talk to motor 1.4, so motor has to go before heater.

      """
    stderr = "fourboards: no safe order exists, so nothing was changed\n"
    expect run_command("washer --cuts 1") == CommandResult { exit_code: 1, stdout, stderr }
  })
}

// The boards of each scheme in the bundle that was saved in a file, in switching order.
fn saved_orders(file: Str) -> List<List<Board>>? {
  saved = try bundle.decode(try read_file_bytes(file))
  saved.map(planned => planned.steps.map(step => step.board))
}

test "a last line applies to each of a fleet's combinations by itself" with scenarios {
  update = """
    board motor 1.4 -> 2.0 motor.bin
    board display 5.0 -> 5.1 display.bin
    board heater 1.0 -> 1.1 heater.bin
    board radio 3.1
    last display
    talk motor * display *
    talk motor * radio *
    talk display * heater *
    talk display * radio *
    talk heater * radio *
    talk motor 1.4 heater *
    talk motor 2.0 heater 1.1
    """
  machines = """
    1200 1.4 5.0 1.0 3.1
    300 1.4 5.1 1.0 3.1
    75 1.4 4.0 1.1 2.0
    40 2.0 5.1 1.1 3.1
    """
  with_folder(update, machines, () => {
    stdout = long_report("last_in_fleet.out")
    expect run_command("washer --fleet --cuts 1 --out bundle")
      == CommandResult { exit_code: 0, stdout }
    expect saved_orders("bundle") == [
      [:motor, :heater, :radio, :display],
      [:heater, :motor, :radio, :display],
      [:display, :heater, :motor, :radio],  // It already runs the new display.
    ]
  })
}

test "a board that can't go last keeps its safe place, with a warning" with scenarios {
  with_folder(washer, () => {
    plain = run_command("washer --cuts 1 --out plain")
    write_file("washer/update.txt", "last display\n{washer}")
    stderr = "fourboards: warning: display doesn't switch last on "
      + "motor 1.4, display 5.0, heater 1.0, radio 3.1, since motor 2.0 can't talk to display 5.0\n"
    expect run_command("washer --cuts 1 --out scheme")
      == CommandResult { exit_code: 0, stdout: plain.stdout, stderr }
    expect read_file_bytes("scheme") == read_file_bytes("plain")
  })
}

test "in a fleet, only a combination in which it can't go last gets the warning" with scenarios {
  with_folder("{two_images}\nlast heater", mixed_fleet, () => {
    result = run_command("washer --fleet --cuts 1 --out bundle")
    expect result.exit_code == 0
    expect result.stderr
      == "fourboards: warning: heater doesn't switch last on "
        + "motor 1.4, display 5.0, heater 1.0, radio 3.1, since motor 2.0 can't talk to heater 1.0\n"
    expect saved_orders("bundle") == [
      [:motor, :display, :radio, :heater],
      [:display, :heater, :motor, :radio],
      [:motor, :display, :heater, :radio],
    ]

    // Nor does one that has no safe order.
    write_file("washer/fleet.txt", "7 1.2 5.0 1.0 3.1")
    expect run_command("washer --fleet --cuts 1").stderr
      == "fourboards: some machines have no safe order, so nothing was changed\n"
  })
}
