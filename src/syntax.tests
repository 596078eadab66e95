import ./samples { LineEnding }

test "a line ends at LF, CR LF or CR, in any mix" (drawn: [(Text, LineEnding)]) {
  lines = drawn.map(((noise, ending)) => {
    (noise.replace("\n", "").replace("\r", "").replace("\u{feff}", ""), ending)
  })

  expect lines_of("{samples.text_of(lines)}end") == lines.map(line => line.0[..]) + ["end"]
}
