import server/scenarios {
  CommandResult, check_all_or_nothing, read_file, read_file_bytes, run_command, write_file,
}
import ./rehearsal { Scenario }
import ./sample_folder {
  heater_only, long_report, radio_only, two_images, uniform_fleet, washer, with_folder,
}
import ./samples
import ./scheme

test "saves the scheme" with scenarios {
  with_folder(washer, () => {
    write_file("washer/radio.bin", "123456789")  // Its CRC-32 is the published check value.
    expect run_command("washer --out scheme").exit_code == 0
    saved =
      scheme.decode(read_file_bytes("scheme") else panic("it's there")) else panic("it's a scheme")
    expect saved.steps.map(step => step.board) == [:radio, :display, :motor, :heater]
    expect "{saved.steps[0].old_version}" == "3.1"
    expect saved.steps[0].new is some(new)
      and "{new.version}" == "4.0"
      and new.size == 9
      and new.checksum == 0xcbf4_3926
  })
}

test "whatever fails, the file has the old scheme or the new one" with scenarios {
  with_folder(radio_only, () => { check_all_or_nothing("washer --cuts 1 --out scheme") })
}

test "whatever fails, the file has the old bundle or the new one" with scenarios {
  with_folder(heater_only, uniform_fleet, () => {
    check_all_or_nothing("washer --fleet --cuts 1 --out scheme")
  })
}

test "a failure to save the scheme exits with 3" with scenarios {
  with_folder(washer, () => {
    result = run_command("washer --cuts 1 --out gone/scheme")
    expect result.exit_code == 3 and result.stderr.contains("the scheme wasn't saved")
  })
}

test "a failure to save the bundle exits with 3" with scenarios {
  with_folder(heater_only, uniform_fleet, () => {
    result = run_command("washer --fleet --cuts 1 --out gone/bundle")
    expect result.exit_code == 3 and result.stderr.contains("the bundle wasn't saved")
  })
}

// No input makes correct firmware unsafe, so this stands in for a main whose rehearsal went wrong.
fn main_after_unsafe_run() -> u8 {
  runs = rehearsal.tally([Scenario { fault: none, uncut: :unsafe(:unfinished), cuts: [] }])
  bytes = samples.scheme_from(1).encode()
  save_if_safe("scheme", bytes, "scheme", runs, is_any_stuck: false) catch stop {
    return stop.exit_code
  }

  0
}

test "an unsafe rehearsal exits with 4, and saves nothing" with scenarios {
  scenarios.run(main_after_unsafe_run, autostart: false, () => {
    expect run_command("").exit_code == 4
    expect read_file("scheme") is none
  })
}

const heater_warning = "fourboards: warning: heater doesn't switch last on "
  + "motor 1.4, display 5.0, heater 1.0, radio 3.1, since motor 2.0 can't talk to heater 1.0\n"

test "neither a warning nor a failure to save changes the report" with scenarios {
  update = "slot motor 4294967296\nslot radio 4096  # gets no new image\n{two_images}"
  with_folder(update, () => {
    write_file("washer/motor.bin", "m".repeat(10))
    write_file("washer/heater.bin", "h".repeat(3841))
    stdout = long_report("two_images.out")
    unsaved = run_command("washer --cuts 1 -o gone/scheme")
    expect unsaved.exit_code == 3 and unsaved.stdout == stdout
    expect unsaved.stderr.contains("the scheme wasn't saved")

    write_file("washer/update.txt", "{update}\nlast heater")
    expect run_command("washer --cuts 1 --out scheme")
      == CommandResult { exit_code: 0, stdout, stderr: heater_warning }
  })
}

test "neither a warning nor a failure to save changes a fleet's report" with scenarios {
  with_folder(two_images, "40 2.0 5.0 1.1 3.1\n1200 1.4 5.0 1.0 3.1\n", () => {
    stdout = """
      1,200 on motor 1.4, display 5.0, heater 1.0, radio 3.1
        Safe order: heater, motor
        Of 267 runs in all, 67 ended on the new images, 200 on the old, and 0 were unsafe.
      40 on motor 2.0, display 5.0, heater 1.1, radio 3.1
        Up to date
      Machines: 1,200 to update, 40 up to date, 0 with no safe order

      """
    unsaved = run_command("washer --fleet --cuts 1 --out gone/bundle")
    expect unsaved.exit_code == 3 and unsaved.stdout == stdout
    expect unsaved.stderr.contains("the bundle wasn't saved")

    write_file("washer/update.txt", "{two_images}\nlast heater")
    expect run_command("washer --fleet --cuts 1 --out bundle")
      == CommandResult { exit_code: 0, stdout, stderr: heater_warning }
  })
}
