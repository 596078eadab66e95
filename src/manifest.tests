import ./samples { LineEnding }

const boards_text = """
  board motor 1.4 -> 2.0 motor.bin  # the only change
  board display 5.0

  board heater 1.0.7
  board radio 3.1

  """

fn version(text: Str) -> Version { Version.parse(text) else panic("a test's version is valid") }

test "reads each board's versions and file" {
  manifest = parse("\u{feff}{boards_text}".replace("\n", each("\n", "\r\n")))
  expect "{manifest.running}" == "[1.4, 5.0, 1.0.7, 3.1]"
  expect "{manifest.target()}" == "[2.0, 5.0, 1.0.7, 3.1]"
  expect manifest.new[0]?.file == "motor.bin"
}

test "a talk line works both ways, and allows only what it names" {
  table = parse("{boards_text}talk radio 3.1 motor 1.4\ntalk motor 2.0 heater *").table
  expect table.can_talk(:motor, version("1.4"), :radio, version("3.1"))
  expect table.can_talk(:radio, version("3.1"), :motor, version("1.4"))
  expect table.can_talk(:heater, version("9.9"), :motor, version("2.0"))
  expect not table.can_talk(:motor, version("3.1"), :radio, version("1.4"))
  expect not table.can_talk(:motor, version("2.0"), :radio, version("3.1"))
  expect not table.can_talk(:motor, version("1.4"), :heater, version("9.9"))
  expect not table.can_talk(:motor, version("1.4"), :display, version("3.1"))
}

test "a talk line in a comment allows nothing" {
  table =
    parse("{boards_text}{each("#", "# ", "talk heater * radio * #")}talk motor * radio *").table
  expect not table.can_talk(:motor, version("1.4"), :radio, version("3.1"))
}

fn complaint(text: Str) -> Text {
  _ = parse(text) catch e { return e.message }
  "accepted"
}

test "each mistake is named, with its line" {
  expect complaint("\nwash") == "line 2: a line begins with board, talk, slot or last"
  expect complaint("board pump 1.0") == "line 1: pump isn't motor, display, heater or radio"
  expect complaint("board motor *") == "line 1: * isn't a version such as 1.4 or 1.4.2"
  expect complaint("board motor 1.0 -> 2.0")
    == "line 1: expected board NAME VERSION, and then -> VERSION FILE or nothing"
  expect complaint("board motor 1.0 -> 1.0.0 m") == "line 1: motor already runs 1.0"
  expect complaint("board motor 1.0\nboard motor 1.0") == "line 2: motor is listed twice"
  expect complaint("talk motor 1.0 radio") == "line 1: expected talk NAME VERSION NAME VERSION"
  expect complaint("talk motor 1.0 motor 2.0") == "line 1: motor is paired with itself"
  expect complaint("board motor 1.0") == "display has no board line"
  expect complaint(boards_text.replace(" -> 2.0 motor.bin", "")) == "no board has a new image"
}

test "a damaged manifest is read or refused, with no panic" (at: u8, noise: Text) {
  var text = "{boards_text}talk motor * radio 3.1"
  text.insert(Int(at) % text.size, noise)
  expect not complaint(text).is_empty()
}

test "a slot line may come anywhere, and for any board" {
  manifest = parse("slot motor 4294967296\n{boards_text}slot radio 4096  # gets no new image")
  expect manifest.slot_sizes == [4_294_967_296, none, none, 4096]
}

test "any other slot line is refused, with its line" {
  expect complaint("slot heater 4096\n\nslot heater 4096") == "line 3: heater has two slot lines"
  expect complaint("slot pump 4096") == "line 1: pump isn't motor, display, heater or radio"
  for line in ["slot", "slot heater", "slot heater 4096 4096"] {
    expect complaint(line) == "line 1: expected slot NAME BYTES"
  }

  for bytes in "0 2048 5000 04096 +4096 -4096 4_096 4096.0 0x1000 4K 4294971392 18446744073709555712".words() {
    expect complaint("slot motor 8192\nslot heater {bytes}")
      == "line 2: {bytes} isn't a plain multiple of 4096 from 4096 to 4294967296"
  }
}

test "a last line may come anywhere, and name any board" {
  board = each(Board.all)
  expect parse("last {board}\n{boards_text}").last_board == board
  expect parse("{boards_text} \tlast  {board}# not last radio\r\n").last_board == board
  expect parse("{boards_text}# last {board}").last_board is none
}

test "any other last line is refused, with its line" {
  for line in ["last", "last # heater", "last heater radio", "last heater heater"] {
    expect complaint("\n{line}") == "line 2: expected last NAME"
  }

  for name in ["drum", "Motor", "*"] {
    expect complaint("last {name}") == "line 1: {name} isn't motor, display, heater or radio"
  }

  for second in Board.all {
    expect complaint("last heater\n\nlast {second}") == "line 3: there are two last lines"
  }
}

test "nothing else ends a line" {
  other = each("\u{0}", "\u{b}", "\u{c}", "\u{1a}", "\u{1e}", "\u{85}", "\u{2028}", "\u{2029}")
  expect complaint("# a{other}wash\nlast") == "line 2: expected last NAME"
}

const extra_lines: List<Text> = [
  "",
  "# a",
  "talk motor * radio * # a",
  "slot motor 4096",
  "last radio",
  "last",
]

test "the kind of line ending never changes what's read, or a message" (
  endings: [LineEnding; 5],
  extras: [(u8, LineEnding)],
) {
  var lines = List<(Text, LineEnding)>()
  for at, line in boards_text.lines() { lines.push((line, endings[at])) }
  for (pick, ending) in extras {
    lines.push((extra_lines[Int(pick) % extra_lines.size], ending))
  }

  (mixed, plain) = (samples.text_of(lines), lines.map(line => line.0).join("\n"))
  expect complaint(mixed) == complaint(plain)
  if complaint(plain) == "accepted" { expect parse(mixed) == parse(plain) }
}
