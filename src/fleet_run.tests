import crc
import server/scenarios { CommandResult, read_file, read_file_bytes, run_command, write_file }
import ./planner { Change }
import ./sample_folder {
  heater_only, long_report, mixed_fleet, motor_waits_for_heater, refusal, two_images, uniform_fleet,
  with_folder,
}
import ./samples

test "a fleet gets a block for each combination, and a bundle in version order" with scenarios {
  with_folder(two_images, mixed_fleet, () => {
    stdout = long_report("mixed_fleet.out")
    expect run_command("washer --fleet --cuts 1 --out bundle")
      == CommandResult { exit_code: 0, stdout }

    // Each scheme is the one that its update gets alone.
    var schemes = List<u8>()
    for boards in [
      "motor 1.2 -> 2.0 motor.bin,display 5.0,heater 0.9 -> 1.1 heater.bin,radio 2.0",
      "motor 1.4 -> 2.0 motor.bin,display 5.0,heater 1.0 -> 1.1 heater.bin,radio 3.1",
      "motor 1.4 -> 2.0 motor.bin,display 5.2,heater 1.1,radio 3.1",
    ] {
      write_file(
        "washer/update.txt",
        "board {boards.replace(",", "\nboard ")}\n{motor_waits_for_heater}",
      )
      expect run_command("washer --cuts 1 --out scheme").exit_code == 0
      schemes.extend(read_file_bytes("scheme") else panic("it was saved"))
    }

    body = concat(["FBB1", [3, 0, 0, 0], schemes])
    expect read_file_bytes("bundle") == concat([body, crc.crc32(0, body).le_bytes()])
  })
}

test "counts are added together, and ties go by version order" with scenarios {
  machines = """
    5 1.10 5.0 1.1 3.1
    2 1.9 5.0 1.1 10.0
    5 1.9 5.0 1.1 9.0
    3 1.9.0 5.0.0 1.1.0 10.0.0
    999999999 1.4 5.0 1.2 3.1
    999999999 1.4 5.0 1.2 3.1
    999999999 1.4 5.0 1.2 3.1
    999999999 1.4 5.0 1.2 3.1
    999999999 1.4 5.0 1.2 3.1
    """
  with_folder(heater_only, machines, () => {
    stdout = long_report("tied_fleet.out")
    expect run_command("washer --fleet") == CommandResult { exit_code: 0, stdout }
  })
}

test "a fleet that's up to date gets an empty bundle, whatever update.txt starts on"
    with scenarios {
  update = heater_only.replace("talk motor * heater *", "talk motor * heater 1.1")
  with_folder(update, "1 1.4 5.0 1.1 3.1\n", () => {
    stdout = """
      1 on motor 1.4, display 5.0, heater 1.1, radio 3.1
        Up to date
      Machines: 0 to update, 1 up to date, 0 with no safe order

      """
    expect run_command("washer --fleet --cuts 1 --out bundle")
      == CommandResult { exit_code: 0, stdout }
    expect read_file_bytes("bundle") == bundle.encode([])
  })
}

test "if any combination has no safe order, all are reported and nothing is saved" with scenarios {
  update = """
    board motor 1.4 -> 2.0 motor.bin
    board display 5.0
    board heater 1.0 -> 1.1 heater.bin
    board radio 3.1
    talk motor * radio *
    talk display * heater *
    talk display * radio *
    talk heater * radio *
    talk motor * display 5.0
    talk motor 1.4 display 4.0
    talk motor 1.4 heater *
    talk motor 2.0 heater 1.1
    talk motor 1.2 heater 1.0
    """
  machines = """
    900 1.4 5.0 1.0 3.1
    7 1.2 5.0 1.0 3.1
    5000 1.4 4.0 1.0 3.1
    3 2.0 4.0 1.1 3.1
    2 2.0 5.0 1.0 3.1
    40 2.0 5.0 1.1 3.1
    """
  with_folder(update, machines, () => {
    stdout = long_report("stuck_fleet.out")
    stderr = "fourboards: some machines have no safe order, so nothing was changed\n"
    expect run_command("washer --fleet --cuts 1 --out scheme")
      == CommandResult { exit_code: 1, stdout, stderr }
    expect read_file("scheme") == "earlier"
  })
}

// The most common machines get a scheme that leaves out a new image, and others have no safe order.
fn main_with_unsafe_plan() -> u8 {
  wrong = samples.scheme_from(1, stays: [:heater])
  later = Change { running: samples.versions(2), target: samples.versions(2) }
  plans = [
    Plan { machines: 2, change: samples.change, verdict: :update(wrong) },
    Plan { machines: 1, change: later, verdict: :no_safe_order(:ring([:motor, :radio])) },
  ]

  offered = bundle.encode([wrong])
  {
    runs = rehearse_fleet(plans, offered, samples.contents(1), samples.table_of(none), 1)
    output.save_if_safe("bundle", offered, "bundle", runs, is_any_stuck(plans))
  } catch stop {
    return stop.exit_code
  }

  0
}

test "an unsafe run doesn't cut a fleet's report short, and exits with 4 before 1" with scenarios {
  scenarios.run(main_with_unsafe_plan, autostart: false, () => {
    result = run_command("")
    expect result.exit_code == 4 and result.stdout.contains("No safe order")
    expect read_file("bundle") is none
  })
}

test "a fleet run refuses --each, and an --out that names an input" with scenarios {
  with_folder(heater_only, uniform_fleet, () => {
    result = run_command("washer --fleet --each")
    expect result.exit_code == 2 and result.stdout == ""
    expect result.stderr.contains("--each can't be used with --fleet")
    for file in ["fleet.txt", "update.txt", "heater.bin"] {
      expect run_command("washer --fleet --out washer/./{file}")
        == refusal("--out would overwrite {file}")
    }
  })
}
