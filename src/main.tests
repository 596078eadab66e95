// These tests run the real main on a simulated computer.
import crc
import file_details
import server/scenarios {
  CommandResult, check_all_or_nothing, read_file, read_file_bytes, run_command, write_file,
}
import ./sample_folder {
  all_can_talk, four_images, heater_only, long_report, mixed_fleet, motor_waits_for_heater,
  radio_only, refusal, two_images, uniform_fleet, washer, with_folder,
}
import ./samples
import ./scheme

test "prints the safe order" with scenarios {
  with_folder(washer, () => {
    expect run_command("washer").stdout.starts_with("""
      Safe order
        1. radio 3.1 -> 4.0
        2. display 5.0 -> 5.1
        3. motor 1.4 -> 2.0
        4. heater 1.0 -> 1.1

      """)
  })
}

// Takes a line out of the washer's table, and expects these reasons why there's then no order.
fn expect_no_order(without: Str, reasons: Str) {
  write_file("washer/update.txt", washer.replace(without, ""))
  expect run_command("washer --out scheme") == CommandResult {
    exit_code: 1,
    stdout: "No safe order\n{reasons}",
    stderr: "fourboards: no safe order exists, so nothing was changed\n",
  }

  expect read_file("scheme") == "earlier"
}

test "with no safe order, it says why and changes nothing" with scenarios {
  with_folder(washer, () => {
    expect_no_order(
      "talk motor 1.4 display 5.0",
      "  Even before the update, motor 1.4 can't talk to display 5.0.\n",
    )
    expect_no_order(
      "talk heater 1.1 motor 2.0",
      "  After the update, motor 2.0 can't talk to heater 1.1.\n",
    )
    expect_no_order(
      "talk motor 1.4 display 5.1",
      "  motor 2.0 can't talk to display 5.0, so display has to go before motor.\n"
        + "  display 5.1 can't talk to motor 1.4, so motor has to go before display.\n",
    )
  })
}

test "bad input exits with 2" with scenarios {
  with_folder(washer, () => {
    expect run_command("dryer") == refusal("\"dryer/update.txt\": no such file or folder")
    write_file("washer/update.txt", "board motor")
    expect run_command("washer") == refusal(
      "update.txt: line 1: expected board NAME VERSION, and then -> VERSION FILE or nothing"
    )
  })
}

test "an input isn't overwritten" with scenarios {
  with_folder(washer, () => {
    file = each("update.txt", "heater.bin")
    expect run_command("washer --out washer/{file}") == refusal("--out would overwrite {file}")
  })
}

test "an image that's empty, missing or outside the folder is refused" with scenarios {
  with_folder(washer, () => {
    write_file("washer/radio.bin", "")
    expect run_command("washer") == refusal("radio.bin is empty")
    write_file("washer/update.txt", washer.replace("motor.bin", "gone.bin"))
    expect run_command("washer") == refusal("\"washer/gone.bin\": no such file or folder")
    write_file("washer/update.txt", washer.replace("motor.bin", "../scheme"))
    expect run_command("washer") == refusal("update.txt: ../scheme isn't a name inside the folder")
  })
}

test "boards that stay are passed over, and --each lists every cut" with scenarios {
  with_folder(radio_only, () => {
    result = run_command("washer --cuts 1 --each")
    lines = result.stdout.lines().map(line => line.words().list().join(" "))
    expect result.exit_code == 0
    expect lines.has("1. motor stays on 1.4") and lines.has("nothing try radio restore radio")
    expect lines.has("radio fails its self-test all old 37 old")
    expect lines.has("45 trying radio 1.4 5.0 1.0 3.1 continues all new - in radio's trial boot")

    // The three scenarios are also run with no cut.
    cut_count = lines.count(line => line.cut(' ').0.to_int() is not none)
    expect result.stdout.contains("Of {cut_count + 3} runs in all")
  })
}

// Gives the washer these slot lines, and a heater image of this size.
fn write_heater(size: Size, slot_lines: Str) {
  write_file("washer/update.txt", "{slot_lines}\n{washer}")
  write_file("washer/heater.bin", "h".repeat(size))
}

test "an image that doesn't fit its slot is refused, with no report and nothing saved"
    with scenarios {
  with_folder(washer, () => {
    write_heater(3841, "slot heater 4096")
    expect run_command("washer --out scheme")
      == refusal("heater.bin needs 4097 bytes, but heater's slot has 4096")
    expect read_file("scheme") == "earlier"
  })
}

test "a slot that's large enough changes nothing in the report or the scheme" with scenarios {
  with_folder(washer, () => {
    write_heater(3840, "")
    unchecked = run_command("washer --cuts 1 --out unchecked")
    expect unchecked.exit_code == 0
    write_heater(3840, "slot heater 4096\nslot motor 4294967296")
    expect run_command("washer --cuts 1 --out scheme") == unchecked
    expect read_file_bytes("scheme") == read_file_bytes("unchecked")
  })
}

test "a slot line limits only its own board, which needn't be updated" with scenarios {
  with_folder("{radio_only}\nslot heater 4096", () => {
    write_file("washer/radio.bin", "r".repeat(3841))
    expect run_command("washer --cuts 1").exit_code == 0
  })
}

test "the first image that doesn't fit is named, even if there's no safe order" with scenarios {
  with_folder(washer, () => {
    deadlocked = washer.replace("talk motor 1.4 display 5.1", "")
    write_file("washer/update.txt", "slot heater 4096\nslot motor 8192\n{deadlocked}")
    write_file("washer/heater.bin", "h".repeat(3900))
    write_file("washer/motor.bin", "m".repeat(7937))
    expect run_command("washer") == refusal("motor.bin needs 8193 bytes, but motor's slot has 8192")
  })
}

test "an image that just fills its slot gets the whole report" with scenarios {
  with_folder("{heater_only}\nslot heater 4096", () => {
    write_file("washer/heater.bin", "h".repeat(3840))
    stdout = long_report("full_slot.out")
    expect run_command("washer --cuts 1") == CommandResult { exit_code: 0, stdout }
  })
}

test "a fleet gets a block for each combination, and a bundle in version order" with scenarios {
  with_folder(two_images, mixed_fleet, () => {
    stdout = long_report("mixed_fleet.out")
    expect run_command("washer --fleet --cuts 1 --out bundle")
      == CommandResult { exit_code: 0, stdout }

    // Each scheme is the one that its update gets alone.
    var schemes = List<u8>()
    for boards in [
      "motor 1.2 -> 2.0 motor.bin,display 5.0,heater 0.9 -> 1.1 heater.bin,radio 2.0",
      "motor 1.4 -> 2.0 motor.bin,display 5.0,heater 1.0 -> 1.1 heater.bin,radio 3.1",
      "motor 1.4 -> 2.0 motor.bin,display 5.2,heater 1.1,radio 3.1",
    ] {
      write_file(
        "washer/update.txt",
        "board {boards.replace(",", "\nboard ")}\n{motor_waits_for_heater}",
      )
      expect run_command("washer --cuts 1 --out scheme").exit_code == 0
      schemes.extend(read_file_bytes("scheme") else panic("it was saved"))
    }

    body = concat(["FBB1", [3, 0, 0, 0], schemes])
    expect read_file_bytes("bundle") == concat([body, crc.crc32(0, body).le_bytes()])
  })
}

test "if any combination has no safe order, all are reported and nothing is saved" with scenarios {
  update = """
    board motor 1.4 -> 2.0 motor.bin
    board display 5.0
    board heater 1.0 -> 1.1 heater.bin
    board radio 3.1
    talk motor * radio *
    talk display * heater *
    talk display * radio *
    talk heater * radio *
    talk motor * display 5.0
    talk motor 1.4 display 4.0
    talk motor 1.4 heater *
    talk motor 2.0 heater 1.1
    talk motor 1.2 heater 1.0
    """
  machines = """
    900 1.4 5.0 1.0 3.1
    7 1.2 5.0 1.0 3.1
    5000 1.4 4.0 1.0 3.1
    3 2.0 4.0 1.1 3.1
    2 2.0 5.0 1.0 3.1
    40 2.0 5.0 1.1 3.1
    """
  with_folder(update, machines, () => {
    stdout = long_report("stuck_fleet.out")
    stderr = "fourboards: some machines have no safe order, so nothing was changed\n"
    expect run_command("washer --fleet --cuts 1 --out scheme")
      == CommandResult { exit_code: 1, stdout, stderr }
    expect read_file("scheme") == "earlier"
  })
}

test "counts are added together, and ties go by version order" with scenarios {
  machines = """
    5 1.10 5.0 1.1 3.1
    2 1.9 5.0 1.1 10.0
    5 1.9 5.0 1.1 9.0
    3 1.9.0 5.0.0 1.1.0 10.0.0
    999999999 1.4 5.0 1.2 3.1
    999999999 1.4 5.0 1.2 3.1
    999999999 1.4 5.0 1.2 3.1
    999999999 1.4 5.0 1.2 3.1
    999999999 1.4 5.0 1.2 3.1
    """
  with_folder(heater_only, machines, () => {
    stdout = long_report("tied_fleet.out")
    expect run_command("washer --fleet") == CommandResult { exit_code: 0, stdout }
  })
}

test "a fleet that's up to date gets an empty bundle, whatever update.txt starts on"
    with scenarios {
  update = heater_only.replace("talk motor * heater *", "talk motor * heater 1.1")
  with_folder(update, "1 1.4 5.0 1.1 3.1\n", () => {
    stdout = """
      1 on motor 1.4, display 5.0, heater 1.1, radio 3.1
        Up to date
      Machines: 0 to update, 1 up to date, 0 with no safe order

      """
    expect run_command("washer --fleet --cuts 1 --out bundle")
      == CommandResult { exit_code: 0, stdout }
    expect read_file_bytes("bundle") == bundle.encode([])
  })
}

test "a bad, empty or missing fleet.txt is bad input, but only with --fleet" with scenarios {
  machines = "# count motor display heater radio\n10 1.4 5.0 1.0 3.1\n0 1.4 5.1 1.0 3.1\n"
  with_folder(heater_only, () => {
    expect run_command("washer --fleet") == refusal("\"washer/fleet.txt\": no such file or folder")
    write_file("washer/fleet.txt", machines)
    expect run_command("washer --fleet")
      == refusal("fleet.txt: line 3: 0 isn't a plain count from 1 to 999999999")
    write_file("washer/fleet.txt", "# nothing sold yet\n\n")
    expect run_command("washer --fleet") == refusal("fleet.txt: no machines are listed")
    expect run_command("washer --cuts 1 --out washer/fleet.txt").exit_code == 0
  })
}

test "update.txt is checked before fleet.txt, even for an image that nobody needs" with scenarios {
  with_folder("{heater_only}\nslot heater 4096", each("10 1.4 5.0 1.1 3.1\n", "nonsense"), () => {
    write_file("washer/heater.bin", "h".repeat(3841))
    expect run_command("washer --fleet")
      == refusal("heater.bin needs 4097 bytes, but heater's slot has 4096")
  })
}

test "a fleet run refuses --each, and an --out that names an input" with scenarios {
  with_folder(heater_only, uniform_fleet, () => {
    result = run_command("washer --fleet --each")
    expect result.exit_code == 2 and result.stdout == ""
    expect result.stderr.contains("--each can't be used with --fleet")
    for file in ["fleet.txt", "update.txt", "heater.bin"] {
      expect run_command("washer --fleet --out washer/./{file}")
        == refusal("--out would overwrite {file}")
    }
  })
}

// The most common machines get a scheme that leaves out a new image, and others have no safe order.
fn main_with_unsafe_plan() -> u8 {
  wrong = samples.scheme_from(1, stays: [:heater])
  later = Change { running: samples.versions(2), target: samples.versions(2) }
  plans = [
    Plan { machines: 2, change: samples.change, verdict: :update(wrong) },
    Plan { machines: 1, change: later, verdict: :no_safe_order(:ring([:motor, :radio])) },
  ]

  offered = bundle.encode([wrong])
  {
    runs = rehearse_fleet(plans, offered, samples.contents(1), samples.table_of(none), 1)
    output.save_if_safe("bundle", offered, "bundle", runs, is_any_stuck(plans))
  } catch stop {
    return stop.exit_code
  }

  0
}

test "an unsafe run doesn't cut a fleet's report short, and exits with 4 before 1" with scenarios {
  scenarios.run(main_with_unsafe_plan, autostart: false, () => {
    result = run_command("")
    expect result.exit_code == 4 and result.stdout.contains("No safe order")
    expect read_file("bundle") is none
  })
}

// The boards of the scheme that was saved in a file, in switching order.
fn saved_order(file: Str) -> List<Board>? {
  saved = try scheme.decode(try read_file_bytes(file))
  saved.steps.map(step => step.board)
}

test "the board that a last line names is shown, rehearsed and saved last" with scenarios {
  with_folder("{four_images}\nlast display", () => {
    stdout = long_report("last_display.out")
    expect run_command("washer --cuts 1 --out scheme") == CommandResult { exit_code: 0, stdout }
    expect saved_order("scheme") == [:motor, :heater, :radio, :display]
  })
}

test "the last board goes after one that stays, and the others still wait for each other"
    with scenarios {
  update = """
    last motor  # once the others have confirmed
    board motor 1.4 -> 2.0 motor.bin
    board display 5.0 -> 5.1 display.bin
    board heater 1.0 -> 1.1 heater.bin
    board radio 3.1
    talk motor * display *
    talk motor * heater *
    talk motor * radio *
    talk display * radio *
    talk heater * radio *
    talk display 5.0 heater *
    talk display 5.1 heater 1.1
    """
  with_folder(update, () => {
    stdout = long_report("last_motor.out")
    expect run_command("washer --cuts 1 --out scheme") == CommandResult { exit_code: 0, stdout }
    expect saved_order("scheme") == [:heater, :display, :radio, :motor]
  })
}

test "a last line for a board that gets no image changes nothing" with scenarios {
  with_folder(heater_only, () => {
    plain = run_command("washer --cuts 1 --out plain")
    write_file("washer/update.txt", "{heater_only}\nlast {each("motor", "display", "radio")}")
    expect run_command("washer --cuts 1 --out scheme") == plain
    expect read_file_bytes("scheme") == read_file_bytes("plain")
    expect saved_order("scheme") == [:motor, :display, :heater, :radio]
    expect plain.stdout.contains("Of 143 runs in all, 50 ended on the new images, 93 on the old")
  })
}

test "a last line doesn't change why there's no safe order" with scenarios {
  deadlock = "talk motor 1.4 heater 1.0\ntalk motor 2.0 heater 1.1"
  with_folder("last display\n{four_images.replace("talk motor * heater *", deadlock)}", () => {
    stdout = """
      No safe order
        motor 2.0 can't talk to heater 1.0, so heater has to go before motor.
        heater 1.1 can't talk to motor 1.4, so motor has to go before heater.

      """
    stderr = "fourboards: no safe order exists, so nothing was changed\n"
    expect run_command("washer --cuts 1") == CommandResult { exit_code: 1, stdout, stderr }
  })
}

test "a bad or second last line is bad input" with scenarios {
  with_folder(heater_only, uniform_fleet, () => {
    for (update, message) in [
      ("last heater\n{heater_only}\nlast heater", "line 12: there are two last lines"),
      ("\n\n\n\nlast drum\n{heater_only}", "line 5: drum isn't motor, display, heater or radio"),
      ("\n\n\n\n\nlast heater radio\n{heater_only}", "line 6: expected last NAME"),
    ] {
      write_file("washer/update.txt", update)
      expect run_command("washer --cuts 1") == refusal("update.txt: {message}")
      expect run_command("washer --cuts 1 --fleet") == refusal("update.txt: {message}")
    }
  })
}

// The boards of each scheme in the bundle that was saved in a file, in switching order.
fn saved_orders(file: Str) -> List<List<Board>>? {
  saved = try bundle.decode(try read_file_bytes(file))
  saved.map(planned => planned.steps.map(step => step.board))
}

test "a last line applies to each of a fleet's combinations by itself" with scenarios {
  update = """
    board motor 1.4 -> 2.0 motor.bin
    board display 5.0 -> 5.1 display.bin
    board heater 1.0 -> 1.1 heater.bin
    board radio 3.1
    last display
    talk motor * display *
    talk motor * radio *
    talk display * heater *
    talk display * radio *
    talk heater * radio *
    talk motor 1.4 heater *
    talk motor 2.0 heater 1.1
    """
  machines = """
    1200 1.4 5.0 1.0 3.1
    300 1.4 5.1 1.0 3.1
    75 1.4 4.0 1.1 2.0
    40 2.0 5.1 1.1 3.1
    """
  with_folder(update, machines, () => {
    stdout = long_report("last_in_fleet.out")
    expect run_command("washer --fleet --cuts 1 --out bundle")
      == CommandResult { exit_code: 0, stdout }
    expect saved_orders("bundle") == [
      [:motor, :heater, :radio, :display],
      [:heater, :motor, :radio, :display],
      [:display, :heater, :motor, :radio],  // It already runs the new display.
    ]
  })
}

test "a board that can't go last keeps its safe place, with a warning" with scenarios {
  with_folder(washer, () => {
    plain = run_command("washer --cuts 1 --out plain")
    write_file("washer/update.txt", "last display\n{washer}")
    stderr = "fourboards: warning: display doesn't switch last on "
      + "motor 1.4, display 5.0, heater 1.0, radio 3.1, since motor 2.0 can't talk to display 5.0\n"
    expect run_command("washer --cuts 1 --out scheme")
      == CommandResult { exit_code: 0, stdout: plain.stdout, stderr }
    expect read_file_bytes("scheme") == read_file_bytes("plain")
  })
}

test "in a fleet, only a combination in which it can't go last gets the warning" with scenarios {
  with_folder("{two_images}\nlast heater", mixed_fleet, () => {
    result = run_command("washer --fleet --cuts 1 --out bundle")
    expect result.exit_code == 0
    expect result.stderr
      == "fourboards: warning: heater doesn't switch last on "
        + "motor 1.4, display 5.0, heater 1.0, radio 3.1, since motor 2.0 can't talk to heater 1.0\n"
    expect saved_orders("bundle") == [
      [:motor, :display, :radio, :heater],
      [:display, :heater, :motor, :radio],
      [:motor, :display, :heater, :radio],
    ]

    // Nor does one that has no safe order.
    write_file("washer/fleet.txt", "7 1.2 5.0 1.0 3.1")
    expect run_command("washer --fleet --cuts 1").stderr
      == "fourboards: some machines have no safe order, so nothing was changed\n"
  })
}

test "a comment that ends with a lone CR doesn't hide the machines after it" with scenarios {
  with_folder(washer, "1200 1.4 5.0 1.0 3.1 # a\r7 2.0 5.0 1.0 3.1\r", () => {
    write_file("washer/motor.bin", "motor")  // The counts of runs are for one page.
    stdout = """
      1,200 on motor 1.4, display 5.0, heater 1.0, radio 3.1
        Safe order: radio, display, motor, heater
        Of 645 runs in all, 101 ended on the new images, 544 on the old, and 0 were unsafe.
      7 on motor 2.0, display 5.0, heater 1.0, radio 3.1
        No safe order
          Even before the update, motor 2.0 can't talk to display 5.0.
      Machines: 1,200 to update, 0 up to date, 7 with no safe order

      """
    stderr = "fourboards: some machines have no safe order, so nothing was changed\n"
    expect run_command("washer --fleet --cuts 1 --out bundle")
      == CommandResult { exit_code: 1, stdout, stderr }
    expect read_file("bundle") is none
  })
}

test "a comment that ends with a lone CR doesn't hide a slot line" with scenarios {
  with_folder("{heater_only}\n# size\rslot heater 4096\n", () => {
    write_file("washer/heater.bin", "h".repeat(3841))
    expect run_command("washer --cuts 1")
      == refusal("heater.bin needs 4097 bytes, but heater's slot has 4096")
  })
}

test "line endings may be mixed, and each counts as one line" with scenarios {
  with_folder(washer, "1 1.4 5.0 1.0 3.1\r\r\n# a\n\r0 1.4 5.0 1.0 3.1\n", () => {
    expect run_command("washer --fleet --cuts 1")
      == refusal("fleet.txt: line 5: 0 isn't a plain count from 1 to 999999999")

    machines = "# counts\r1000 1.4 5.0 1.0 3.1\r\n40 2.0 5.1 1.1 4.0\n\r200 1.4 5.0 1.0 3.1"
    write_file("washer/fleet.txt", machines)
    write_file("washer/update.txt", washer.replace("\n", "\r"))
    write_file("washer/motor.bin", "motor")  // The counts of runs are for one page.
    stdout = """
      1,200 on motor 1.4, display 5.0, heater 1.0, radio 3.1
        Safe order: radio, display, motor, heater
        Of 645 runs in all, 101 ended on the new images, 544 on the old, and 0 were unsafe.
      40 on motor 2.0, display 5.1, heater 1.1, radio 4.0
        Up to date
      Machines: 1,200 to update, 40 up to date, 0 with no safe order

      """
    expect run_command("washer --fleet --cuts 1") == CommandResult { exit_code: 0, stdout }
  })
}

test "two boards can't have the same image file, even if no listed machine needs it"
    with scenarios {
  with_folder(washer.replace("heater.bin", "motor.bin"), "40 2.0 5.1 1.1 4.0\n", () => {
    expect run_command("washer --cuts 1 --out scheme")
      == refusal("motor and heater have the same image file")

    write_file(
      "washer/update.txt",
      washer.replace("heater.bin", "display.bin").replace("radio.bin", "motor.bin"),
    )
    expect run_command("washer --fleet --cuts 1 --out scheme")
      == refusal("motor and radio have the same image file")
    expect read_file("scheme") == "earlier"
  })
}

test "separate image files may have equal bytes" with scenarios {
  with_folder(washer, "3 1.4 5.0 1.0 3.1\n", () => {
    write_file("washer/motor.bin", "motor")
    write_file("washer/heater.bin", "motor")
    stdout = """
      3 on motor 1.4, display 5.0, heater 1.0, radio 3.1
        Safe order: radio, display, motor, heater
        Of 645 runs in all, 101 ended on the new images, 544 on the old, and 0 were unsafe.
      Machines: 3 to update, 0 up to date, 0 with no safe order

      """
    expect run_command("washer --fleet --cuts 1") == CommandResult { exit_code: 0, stdout }
  })
}

type FileNumber = Int where 0 <= it < 4
type Route = name | symlink | hard_link

fn name_of(file: FileNumber, route: Route) -> Text {
  match route {
    :name => "image{file}.bin"
    :symlink | :hard_link => "image{file}.{route}"
  }
}

// Makes four files with equal bytes, and both kinds of link to each.
fn make_linked_files() {
  for file in 0..4 {
    io.save("washer/image{file}.bin", "image")
    file_details.make_symlink_below(
      io.Folder.open_to_edit("washer"),
      "image{file}.symlink",
      "image{file}.bin",
    )
    file_details.make_hard_link("washer/image{file}.bin", "washer/image{file}.hard_link")
  }
}

fn main_with_links() -> u8 {
  make_linked_files() catch e { panic("the files weren't made: {e}") }
  main()
}

test "the first two boards that reach one file are named, however they reach it" (
  images: [(FileNumber, Route)?; 4],
  is_fleet: Bool,
) with scenarios {
  if images.all(image => image is none) { return }
  var update = copy all_can_talk, pairs = List<Text>()
  for at, board in Board.all {
    new = if images[at] is some((file, route)) { " -> 2.0 {name_of(file, route)}" } else { "" }
    update = "board {board} 1.0{new}\n{update}"
    for later in at + 1..4 {
      if images[at] is some((own, _)) and images[later] is some((other, _)) and own == other {
        pairs.push("{board} and {Board.all[later]}")
      }
    }
  }

  files = [("washer/update.txt", update.bytes), ("washer/fleet.txt", "1 1.0 1.0 1.0 1.0".bytes)]
  scenarios.run(main_with_links, autostart: false, files: files, () => {
    result = run_command("washer --cuts 1 --out saved{if is_fleet { " --fleet" } else { "" }}")
    if pairs.first() is some(pair) {
      expect result == refusal("{pair} have the same image file")
    } else {
      expect result.exit_code == 0
    }

    expect (read_file_bytes("saved") is not none) == pairs.is_empty()
  })
}

test "every image is checked by itself before any two are compared" with scenarios {
  update = washer.replace("display.bin", "motor.bin")
  with_folder("{update}slot display 4096", () => {
    write_file("washer/radio.bin", "")
    expect run_command("washer") == refusal("radio.bin is empty")
    write_file("washer/motor.bin", "m".repeat(3841))
    expect run_command("washer")
      == refusal("motor.bin needs 4097 bytes, but display's slot has 4096")
  })
}

test "--each says that a board's second trial boot is trying it" with scenarios {
  with_folder(washer, () => {
    lines = run_command("washer --each --cuts 1").stdout
      .lines()
      .map(line => line.words().list().join(" "))
    expect lines.has("10 trying radio 1.4 5.0 1.0 3.1 retreats all old - in radio's trial boot")

    write_file("washer/update.txt", heater_only)
    stdout = long_report("heater_each.out")
    expect run_command("washer --each --cuts 1") == CommandResult { exit_code: 0, stdout }
  })
}

test "a ring of all four boards is named in full" with scenarios {
  ring = """
    talk motor 1.4 display *
    talk motor 2.0 display 5.1
    talk display 5.0 heater *
    talk display 5.1 heater 1.1
    talk heater 1.0 radio *
    talk heater 1.1 radio 4.0
    talk radio 3.1 motor *
    talk radio 4.0 motor 2.0
    talk motor * heater *
    talk display * radio *
    """
  with_folder(four_images.replace(all_can_talk, ring), () => {
    stdout = """
      No safe order
        motor 2.0 can't talk to display 5.0, so display has to go before motor.
        display 5.1 can't talk to heater 1.0, so heater has to go before display.
        heater 1.1 can't talk to radio 3.1, so radio has to go before heater.
        radio 4.0 can't talk to motor 1.4, so motor has to go before radio.

      """
    stderr = "fourboards: no safe order exists, so nothing was changed\n"
    expect run_command("washer --out scheme") == CommandResult { exit_code: 1, stdout, stderr }
    expect read_file("scheme") == "earlier"
  })
}

test "a talk line for 1.1 doesn't cover 1.1.2" with scenarios {
  with_folder(washer.replace("-> 1.1 ", "-> 1.1.2 "), () => {
    stdout = "No safe order\n  After the update, motor 2.0 can't talk to heater 1.1.2.\n"
    stderr = "fourboards: no safe order exists, so nothing was changed\n"
    expect run_command("washer") == CommandResult { exit_code: 1, stdout, stderr }
  })
}

test "the images are checked before --out" with scenarios {
  with_folder(washer.replace("display.bin", "motor.bin"), () => {
    write_file("washer/radio.bin", "")
    expect run_command("washer --out washer/update.txt") == refusal("radio.bin is empty")
  })
}

test "--out is checked before fleet.txt is read" with scenarios {
  with_folder(two_images, "nonsense\n", () => {
    expect run_command("washer --fleet --out washer/fleet.txt")
      == refusal("--out would overwrite fleet.txt")
  })
}
