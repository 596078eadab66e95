import ./samples { LineEnding }

test "lines with the same combination are added together" {
  text = """
    \u{feff}# count motor display heater radio
    1200 1.4 5.0 1.0 3.1

    \t7  2.0\t5.0 1.0.7 3.1# heater replaced
    999999999 1.4.0 5.0.0 1.0.0 3.1.0
    """
  fleet = parse(text.replace("\n", each("\n", "\r\n")))
  expect fleet.map((running, machines) => "{machines} {running}")
    == ["1000001199 [1.4, 5.0, 1.0, 3.1]", "7 [2.0, 5.0, 1.0.7, 3.1]"]
}

test "each combination has the sum of its lines" (lines: [(u16, [Bool; 4])]) {
  var text = ""
  for (count, are_new) in lines {
    versions = are_new.map(is_new => if is_new { "2.0" } else { "1.0" })
    text.add("{Int(count) + 1} {versions.join(" ")}\n")
  }

  if lines.is_empty() {
    expect complaint(text) == "no machines are listed"
    return
  }

  fleet = parse(text)
  expect fleet.size == Set.of(lines.map(line => line.1)).size
  for running, machines in fleet {
    own = lines.filter(line => line.1 == running.map(version => version.major == 2))
    expect machines == own.sum(line => Int(line.0) + 1)
  }
}

fn complaint(bytes: [u8]) -> Text {
  _ = parse(bytes) catch e { return e.message }
  "accepted"
}

test "any other line is refused, with its number" {
  first = "# a comment\n10 1.4 5.0 1.0 3.1\n"
  for line in ["10", "1.4 5.0 1.0 3.1", "10 1.4 5.0 1.0 3.1 2.0", "10 1.4 5.0 1.0 # 3.1"] {
    expect complaint("{first}{line}") == "line 3: expected COUNT MOTOR DISPLAY HEATER RADIO"
  }

  for count in "0 010 +1 -1 1,200 1_200 1.0 1e3 1000000000 18446744073709551617".words() {
    expect complaint("{first}{count} 1.4 5.0 1.0 3.1")
      == "line 3: {count} isn't a plain count from 1 to 999999999"
  }

  expect complaint("{first}1 1.4 5.0 1.0 *") == "line 3: * isn't a version such as 1.4 or 1.4.2"
  expect complaint(concat([first, "# caf", [0xe9], "\n"])) == "line 3: it isn't UTF-8"
}

test "a fleet with no machines is refused" {
  expect complaint(each("", "\n", "# nothing sold yet\n\n")) == "no machines are listed"
}

test "a damaged fleet is read or refused, with no panic" (at: u8, noise: [u8]) {
  whole = "1200 1.4 5.0 1.0 3.1\n7 2.0 5.0 1.0 3.1 # replaced\n".bytes
  cut = Int(at) % whole.size
  expect not complaint(concat([whole[..cut], noise, whole[cut..]])).is_empty()
}

const sample_lines: List<Text> = ["", "# caf\u{e9}", "1 1.4 5.0 1.0 3.1", "1 2.0 5.0 1.0 3.1 # a"]

test "with any mix of line endings, every machine and every line is counted" (
  drawn: [(u8, LineEnding)],
) {
  lines = drawn.map(((pick, ending)) => (sample_lines[Int(pick) % sample_lines.size], ending))
  text = samples.text_of(lines)
  expect parse("{text}1 1.4 5.0 1.0 3.1").values().sum()
    == lines.count(line => line.0.starts_with("1")) + 1

  next = "line {lines.size + 1}"
  expect complaint("{text}1") == "{next}: expected COUNT MOTOR DISPLAY HEATER RADIO"
  for start in ["", "# caf"] {
    expect complaint(concat([text, start, [0xe9], "\r", [0xff]])) == "{next}: it isn't UTF-8"
  }
}
