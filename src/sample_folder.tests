// A folder of input, for the tests that run the real main on a simulated computer.
import server/scenarios { CommandResult }
import ./main

pub const washer: Str = embed "../examples/washer/update.txt"

pub const all_can_talk = """
  talk motor * display *
  talk motor * heater *
  talk motor * radio *
  talk display * heater *
  talk display * radio *
  talk heater * radio *
  """

// The new motor can't talk to heater 1.0.
pub const motor_waits_for_heater = """
  talk motor * display *
  talk motor * radio *
  talk display * heater *
  talk display * radio *
  talk heater * radio *
  talk motor 1.4 heater *
  talk motor 2.0 heater 1.1
  talk motor * heater 0.9
  """

pub const radio_only = """
  board motor 1.4
  board display 5.0
  board heater 1.0
  board radio 3.1 -> 4.0 radio.bin
  {all_can_talk}
  """

pub const heater_only = """
  board motor 1.4
  board display 5.0
  board heater 1.0 -> 1.1 heater.bin
  board radio 3.1
  {all_can_talk}
  """

pub const two_images = """
  board motor 1.4 -> 2.0 motor.bin
  board display 5.0
  board heater 1.0 -> 1.1 heater.bin
  board radio 3.1
  {motor_waits_for_heater}
  """

pub const four_images = """
  board motor 1.4 -> 2.0 motor.bin
  board display 5.0 -> 5.1 display.bin
  board heater 1.0 -> 1.1 heater.bin
  board radio 3.1 -> 4.0 radio.bin
  {all_can_talk}
  """

// These machines run the versions that each update above starts on.
pub const uniform_fleet = "10 1.4 5.0 1.0 3.1\n"

pub const mixed_fleet = """
  # count motor display heater radio
  40 2.0 5.0 1.1 3.1
  1200 1.4 5.0 1.0 3.1

  300 1.4 5.2 1.1 3.1  # heater replaced
  75 1.2 5.0 0.9 2.0
  """

// Runs a scene beside a folder named washer, which has this update.txt, four images and any
// fleet.txt that's given. A file named scheme is there too, for a run to replace or leave alone.
pub fn with_folder(update: Str, machines: Str? = none, scene: fn()) {
  var files: List<(Str, Text)> = [
    ("washer/update.txt", update),
    ("washer/motor.bin", "m".repeat(300)),
    ("washer/display.bin", "d".repeat(20)),
    ("washer/heater.bin", "h".repeat(10)),
    ("washer/radio.bin", "r".repeat(5)),
    ("scheme", "earlier"),
  ]

  if machines is some(listed) { files.push(("washer/fleet.txt", listed)) }
  scenarios.run(
    main.main,
    autostart: false,
    files: files.map(file => (file.0, file.1.bytes)),
    scene,
  )
}

const long_reports = embed "../test/reports/"

// A report of more than ten lines is kept in test/reports, and a shorter one in its test.
pub fn long_report(name: Str) -> Text {
  (_, bytes) = long_reports.first_where(file => file.0 == name) else panic("there's no {name}")
  bytes.utf8() else panic("a report is text")
}

pub fn refusal(message: Str) -> CommandResult {
  CommandResult { exit_code: 2, stderr: "fourboards: {message}\n" }
}
