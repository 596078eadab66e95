import file_details
import server/scenarios { CommandResult, read_file, read_file_bytes, run_command, write_file }
import ./main
import ./sample_folder {
  all_can_talk, heater_only, long_report, radio_only, refusal, two_images, uniform_fleet, washer,
  with_folder,
}

test "bad input exits with 2" with scenarios {
  with_folder(washer, () => {
    expect run_command("dryer") == refusal("\"dryer/update.txt\": no such file or folder")
    write_file("washer/update.txt", "board motor")
    expect run_command("washer") == refusal(
      "update.txt: line 1: expected board NAME VERSION, and then -> VERSION FILE or nothing"
    )
  })
}

test "a bad or second last line is bad input" with scenarios {
  with_folder(heater_only, uniform_fleet, () => {
    for (update, message) in [
      ("last heater\n{heater_only}\nlast heater", "line 12: there are two last lines"),
      ("\n\n\n\nlast drum\n{heater_only}", "line 5: drum isn't motor, display, heater or radio"),
      ("\n\n\n\n\nlast heater radio\n{heater_only}", "line 6: expected last NAME"),
    ] {
      write_file("washer/update.txt", update)
      expect run_command("washer --cuts 1") == refusal("update.txt: {message}")
      expect run_command("washer --cuts 1 --fleet") == refusal("update.txt: {message}")
    }
  })
}

test "a bad, empty or missing fleet.txt is bad input, but only with --fleet" with scenarios {
  machines = "# count motor display heater radio\n10 1.4 5.0 1.0 3.1\n0 1.4 5.1 1.0 3.1\n"
  with_folder(heater_only, () => {
    expect run_command("washer --fleet") == refusal("\"washer/fleet.txt\": no such file or folder")
    write_file("washer/fleet.txt", machines)
    expect run_command("washer --fleet")
      == refusal("fleet.txt: line 3: 0 isn't a plain count from 1 to 999999999")
    write_file("washer/fleet.txt", "# nothing sold yet\n\n")
    expect run_command("washer --fleet") == refusal("fleet.txt: no machines are listed")
    expect run_command("washer --cuts 1 --out washer/fleet.txt").exit_code == 0
  })
}

test "a comment that ends with a lone CR doesn't hide the machines after it" with scenarios {
  with_folder(washer, "1200 1.4 5.0 1.0 3.1 # a\r7 2.0 5.0 1.0 3.1\r", () => {
    write_file("washer/motor.bin", "motor")  // The counts of runs are for one page.
    stdout = """
      1,200 on motor 1.4, display 5.0, heater 1.0, radio 3.1
        Safe order: radio, display, motor, heater
        Of 645 runs in all, 101 ended on the new images, 544 on the old, and 0 were unsafe.
      7 on motor 2.0, display 5.0, heater 1.0, radio 3.1
        No safe order
          Even before the update, motor 2.0 can't talk to display 5.0.
      Machines: 1,200 to update, 0 up to date, 7 with no safe order

      """
    stderr = "fourboards: some machines have no safe order, so nothing was changed\n"
    expect run_command("washer --fleet --cuts 1 --out bundle")
      == CommandResult { exit_code: 1, stdout, stderr }
    expect read_file("bundle") is none
  })
}

test "a comment that ends with a lone CR doesn't hide a slot line" with scenarios {
  with_folder("{heater_only}\n# size\rslot heater 4096\n", () => {
    write_file("washer/heater.bin", "h".repeat(3841))
    expect run_command("washer --cuts 1")
      == refusal("heater.bin needs 4097 bytes, but heater's slot has 4096")
  })
}

test "line endings may be mixed, and each counts as one line" with scenarios {
  with_folder(washer, "1 1.4 5.0 1.0 3.1\r\r\n# a\n\r0 1.4 5.0 1.0 3.1\n", () => {
    expect run_command("washer --fleet --cuts 1")
      == refusal("fleet.txt: line 5: 0 isn't a plain count from 1 to 999999999")

    machines = "# counts\r1000 1.4 5.0 1.0 3.1\r\n40 2.0 5.1 1.1 4.0\n\r200 1.4 5.0 1.0 3.1"
    write_file("washer/fleet.txt", machines)
    write_file("washer/update.txt", washer.replace("\n", "\r"))
    write_file("washer/motor.bin", "motor")  // The counts of runs are for one page.
    stdout = """
      1,200 on motor 1.4, display 5.0, heater 1.0, radio 3.1
        Safe order: radio, display, motor, heater
        Of 645 runs in all, 101 ended on the new images, 544 on the old, and 0 were unsafe.
      40 on motor 2.0, display 5.1, heater 1.1, radio 4.0
        Up to date
      Machines: 1,200 to update, 40 up to date, 0 with no safe order

      """
    expect run_command("washer --fleet --cuts 1") == CommandResult { exit_code: 0, stdout }
  })
}

test "an image that's empty, missing or outside the folder is refused" with scenarios {
  with_folder(washer, () => {
    write_file("washer/radio.bin", "")
    expect run_command("washer") == refusal("radio.bin is empty")
    write_file("washer/update.txt", washer.replace("motor.bin", "gone.bin"))
    expect run_command("washer") == refusal("\"washer/gone.bin\": no such file or folder")
    write_file("washer/update.txt", washer.replace("motor.bin", "../scheme"))
    expect run_command("washer") == refusal("update.txt: ../scheme isn't a name inside the folder")
  })
}

// Gives the washer these slot lines, and a heater image of this size.
fn write_heater(size: Size, slot_lines: Str) {
  write_file("washer/update.txt", "{slot_lines}\n{washer}")
  write_file("washer/heater.bin", "h".repeat(size))
}

test "an image that doesn't fit its slot is refused, with no report and nothing saved"
    with scenarios {
  with_folder(washer, () => {
    write_heater(3841, "slot heater 4096")
    expect run_command("washer --out scheme")
      == refusal("heater.bin needs 4097 bytes, but heater's slot has 4096")
    expect read_file("scheme") == "earlier"
  })
}

test "an image that just fills its slot gets the whole report" with scenarios {
  with_folder("{heater_only}\nslot heater 4096", () => {
    write_file("washer/heater.bin", "h".repeat(3840))
    stdout = long_report("full_slot.out")
    expect run_command("washer --cuts 1") == CommandResult { exit_code: 0, stdout }
  })
}

test "a slot that's large enough changes nothing in the report or the scheme" with scenarios {
  with_folder(washer, () => {
    write_heater(3840, "")
    unchecked = run_command("washer --cuts 1 --out unchecked")
    expect unchecked.exit_code == 0
    write_heater(3840, "slot heater 4096\nslot motor 4294967296")
    expect run_command("washer --cuts 1 --out scheme") == unchecked
    expect read_file_bytes("scheme") == read_file_bytes("unchecked")
  })
}

test "a slot line limits only its own board, which needn't be updated" with scenarios {
  with_folder("{radio_only}\nslot heater 4096", () => {
    write_file("washer/radio.bin", "r".repeat(3841))
    expect run_command("washer --cuts 1").exit_code == 0
  })
}

test "the first image that doesn't fit is named, even if there's no safe order" with scenarios {
  with_folder(washer, () => {
    deadlocked = washer.replace("talk motor 1.4 display 5.1", "")
    write_file("washer/update.txt", "slot heater 4096\nslot motor 8192\n{deadlocked}")
    write_file("washer/heater.bin", "h".repeat(3900))
    write_file("washer/motor.bin", "m".repeat(7937))
    expect run_command("washer") == refusal("motor.bin needs 8193 bytes, but motor's slot has 8192")
  })
}

test "two boards can't have the same image file, even if no listed machine needs it"
    with scenarios {
  with_folder(washer.replace("heater.bin", "motor.bin"), "40 2.0 5.1 1.1 4.0\n", () => {
    expect run_command("washer --cuts 1 --out scheme")
      == refusal("motor and heater have the same image file")

    write_file(
      "washer/update.txt",
      washer.replace("heater.bin", "display.bin").replace("radio.bin", "motor.bin"),
    )
    expect run_command("washer --fleet --cuts 1 --out scheme")
      == refusal("motor and radio have the same image file")
    expect read_file("scheme") == "earlier"
  })
}

test "separate image files may have equal bytes" with scenarios {
  with_folder(washer, "3 1.4 5.0 1.0 3.1\n", () => {
    write_file("washer/motor.bin", "motor")
    write_file("washer/heater.bin", "motor")
    stdout = """
      3 on motor 1.4, display 5.0, heater 1.0, radio 3.1
        Safe order: radio, display, motor, heater
        Of 645 runs in all, 101 ended on the new images, 544 on the old, and 0 were unsafe.
      Machines: 3 to update, 0 up to date, 0 with no safe order

      """
    expect run_command("washer --fleet --cuts 1") == CommandResult { exit_code: 0, stdout }
  })
}

type FileNumber = Int where 0 <= it < 4
type Route = name | symlink | hard_link

fn name_of(file: FileNumber, route: Route) -> Text {
  match route {
    :name => "image{file}.bin"
    :symlink | :hard_link => "image{file}.{route}"
  }
}

// Makes four files with equal bytes, and both kinds of link to each.
fn make_linked_files() {
  for file in 0..4 {
    io.save("washer/image{file}.bin", "image")
    file_details.make_symlink_below(
      io.Folder.open_to_edit("washer"),
      "image{file}.symlink",
      "image{file}.bin",
    )
    file_details.make_hard_link("washer/image{file}.bin", "washer/image{file}.hard_link")
  }
}

fn main_with_links() -> u8 {
  make_linked_files() catch e { panic("the files weren't made: {e}") }
  main.main()
}

test "the first two boards that reach one file are named, however they reach it" (
  images: [(FileNumber, Route)?; 4],
  is_fleet: Bool,
) with scenarios {
  if images.all(image => image is none) { return }
  var update = copy all_can_talk, pairs = List<Text>()
  for at, board in Board.all {
    new = if images[at] is some((file, route)) { " -> 2.0 {name_of(file, route)}" } else { "" }
    update = "board {board} 1.0{new}\n{update}"
    for later in at + 1..4 {
      if images[at] is some((own, _)) and images[later] is some((other, _)) and own == other {
        pairs.push("{board} and {Board.all[later]}")
      }
    }
  }

  files = [("washer/update.txt", update.bytes), ("washer/fleet.txt", "1 1.0 1.0 1.0 1.0".bytes)]
  scenarios.run(main_with_links, autostart: false, files: files, () => {
    result = run_command("washer --cuts 1 --out saved{if is_fleet { " --fleet" } else { "" }}")
    if pairs.first() is some(pair) {
      expect result == refusal("{pair} have the same image file")
    } else {
      expect result.exit_code == 0
    }

    expect (read_file_bytes("saved") is not none) == pairs.is_empty()
  })
}

test "an input isn't overwritten" with scenarios {
  with_folder(washer, () => {
    file = each("update.txt", "heater.bin")
    expect run_command("washer --out washer/{file}") == refusal("--out would overwrite {file}")
  })
}

test "every image is checked by itself before any two are compared" with scenarios {
  update = washer.replace("display.bin", "motor.bin")
  with_folder("{update}slot display 4096", () => {
    write_file("washer/radio.bin", "")
    expect run_command("washer") == refusal("radio.bin is empty")
    write_file("washer/motor.bin", "m".repeat(3841))
    expect run_command("washer")
      == refusal("motor.bin needs 4097 bytes, but display's slot has 4096")
  })
}

test "the images are checked before --out" with scenarios {
  with_folder(washer.replace("display.bin", "motor.bin"), () => {
    write_file("washer/radio.bin", "")
    expect run_command("washer --out washer/update.txt") == refusal("radio.bin is empty")
  })
}

test "update.txt is checked before fleet.txt, even for an image that nobody needs" with scenarios {
  with_folder("{heater_only}\nslot heater 4096", each("10 1.4 5.0 1.1 3.1\n", "nonsense"), () => {
    write_file("washer/heater.bin", "h".repeat(3841))
    expect run_command("washer --fleet")
      == refusal("heater.bin needs 4097 bytes, but heater's slot has 4096")
  })
}

test "--out is checked before fleet.txt is read" with scenarios {
  with_folder(two_images, "nonsense\n", () => {
    expect run_command("washer --fleet --out washer/fleet.txt")
      == refusal("--out would overwrite fleet.txt")
  })
}
