// Reads update.txt, which says what each board runs, what it's to get, and who can talk to whom.
//
//   board motor 1.4 -> 2.0 motor.bin   # runs 1.4, and gets 2.0 from this file
//   board radio 3.1                    # stays as it is
//   talk motor 2.0 radio 3.1           # * stands for any version
import ./boards { Board, Combination, Version, board_count }
import ./compatibility { Side, Table }

pub data NewImage { version: Version, file: Text }

// The arrays are in the order of `Board.all`.
pub data Manifest { running: Combination, new: [NewImage?; board_count], table: Table }

pub data Invalid { message: Text }

// What the lines so far have said.
type Draft {
  running: [Version?; board_count] = [none; board_count],
  new: [NewImage?; board_count] = [none, none, none, none],
  table: Table = Table.new(),
}

pub fn parse(text: Str) -> Manifest fails Invalid {
  var draft = Draft {}
  for index, line in text.trim_prefix("\u{feff}").lines() {
    draft.add(line.cut('#').0.words().list()) catch e {
      fail Invalid { message: "line {index + 1}: {e.message}" }
    }
  }

  var running = [Version { major: 0, minor: 0 }; board_count]
  for at, board in Board.all {
    running[at] = draft.running[at] else fail Invalid { message: "{board} has no board line" }
  }

  if draft.new.all(image => image is none) { fail Invalid { message: "no board has a new image" } }
  Manifest { running, new: draft.new, table: draft.table }
}

fn Draft.add(edit self, words: [Str]) {
  match words {
    [] => {}
    ["board", name, running] => @add_board(parse_board(name), parse_version(running), none)
    ["board", name, running, "->", new, file] => @add_board(
      parse_board(name),
      parse_version(running),
      NewImage { version: parse_version(new), file },
    )
    ["board", ..] => fail Invalid {
      message: "expected board NAME VERSION, and then -> VERSION FILE or nothing",
    }
    ["talk", a, a_version, b, b_version] =>
      @add_talk(parse_side(a, a_version), parse_side(b, b_version))
    ["talk", ..] => fail Invalid { message: "expected talk NAME VERSION NAME VERSION" }
    else => fail Invalid { message: "a line begins with board or talk" }
  }
}

fn Draft.add_board(edit self, board: Board, running: Version, take new: NewImage?) {
  if @running[Int(board)] is not none { fail Invalid { message: "{board} is listed twice" } }
  if new?.version == running { fail Invalid { message: "{board} already runs {running}" } }
  @running[Int(board)] = running
  @new[Int(board)] = new
}

fn Draft.add_talk(edit self, a: Side, b: Side) {
  if a.board == b.board { fail Invalid { message: "{a.board} is paired with itself" } }
  @table.allow(a, b)
}

fn parse_board(name: Str) -> Board {
  Board.from_name(name)
    else fail Invalid { message: "{name} isn't motor, display, heater or radio" }
}

fn parse_version(word: Str) -> Version {
  Version.parse(word) else fail Invalid { message: "{word} isn't a version such as 1.4 or 1.4.2" }
}

fn parse_side(name: Str, version: Str) -> Side {
  Side {
    board: parse_board(name),
    version: if version == "*" { none } else { parse_version(version) },
  }
}

// The versions that the boards will run once the update is complete.
pub fn Manifest.target(self) -> Combination {
  var versions = @running
  for at, image in @new {
    if image is some(new) { versions[at] = new.version }
  }

  versions
}
