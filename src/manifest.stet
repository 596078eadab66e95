// Reads update.txt, which says what each board runs, what it's to get, and who can talk to whom.
//
//   board motor 1.4 -> 2.0 motor.bin   # runs 1.4, and gets 2.0 from this file
//   board radio 3.1                    # stays as it is
//   talk motor 2.0 radio 3.1           # * stands for any version
import ./boards { Board, Combination, Version, board_count }
import ./compatibility { Pair, Side, Table }

pub data NewImage { version: Version, file: Text }

// The arrays are in the order of `Board.all`.
pub data Manifest { running: Combination, new: [NewImage?; board_count], table: Table }

pub data Invalid { message: Text }

// What the lines so far have said.
type Draft {
  running: [Version?; board_count] = [none; board_count],
  new: [NewImage?; board_count] = [none, none, none, none],
  table: Table = Table.new(),
}

// Whether two words of a talk line stand for this version of this board.
spec fn stand_for(name: [u8], number: Str, board: Board, version: Version) -> Bool {
  name == board.name and (number == "*" or Version.parse(number) == version)
}

spec fn says_can_talk(words: [Str], pair: Pair) -> Bool {
  words is ["talk", a, a_number, b, b_number]
    and stand_for(a, a_number, pair.a, pair.a_version)
    and stand_for(b, b_number, pair.b, pair.b_version)
}

spec fn names(words: [Str], pair: Pair) -> Bool {
  says_can_talk(words, pair) or says_can_talk(words, pair.reversed())
}

fn lines_of(text: Str) -> List<Str> { text.trim_prefix("\u{feff}").lines() }

fn words_of(line: Str) -> List<Str> { line.cut('#').0.words().list() }

pub fn parse(text: Str) -> Manifest fails Invalid {
  // The table allows just the pairs that a talk line names.
  claim if succeeds {
    every pair: Pair {
      result.table.allows(pair) == any line in lines_of(text) { names(words_of(line), pair) }
    }
  }

  var draft = Draft {}
  lines = lines_of(text)
  for index, line in lines {
    invariant every pair: Pair {
      draft.table.allows(pair) == any earlier in lines[..index] { names(words_of(earlier), pair) }
    }

    draft.add(words_of(line)) catch e { fail Invalid { message: "line {index + 1}: {e.message}" } }
  }

  var running = [Version { major: 0, minor: 0 }; board_count]
  for at, board in Board.all {
    running[at] = draft.running[at] else fail Invalid { message: "{board} has no board line" }
  }

  if draft.new.all(image => image is none) { fail Invalid { message: "no board has a new image" } }
  Manifest { running, new: draft.new, table: draft.table }
}

fn Draft.add(edit self, words: [Str]) {
  claim if succeeds {
    every pair: Pair {
      @table.allows(pair) == ((old @table).allows(pair) or names(words, pair))
    }
  }

  match words {
    [] => {}
    ["board", name, running] => @add_board(parse_board(name), parse_version(running), none)
    ["board", name, running, "->", new, file] => @add_board(
      parse_board(name),
      parse_version(running),
      NewImage { version: parse_version(new), file },
    )
    ["board", ..] => fail Invalid {
      message: "expected board NAME VERSION, and then -> VERSION FILE or nothing",
    }
    ["talk", a, a_version, b, b_version] =>
      @add_talk(parse_side(a, a_version), parse_side(b, b_version))
    ["talk", ..] => fail Invalid { message: "expected talk NAME VERSION NAME VERSION" }
    else => fail Invalid { message: "a line begins with board or talk" }
  }
}

fn Draft.add_board(edit self, board: Board, running: Version, take new: NewImage?) {
  if @running[Int(board)] is not none { fail Invalid { message: "{board} is listed twice" } }
  if new?.version == running { fail Invalid { message: "{board} already runs {running}" } }
  @running[Int(board)] = running
  @new[Int(board)] = new
}

fn Draft.add_talk(edit self, a: Side, b: Side) {
  if a.board == b.board { fail Invalid { message: "{a.board} is paired with itself" } }
  @table.allow(a, b)
}

fn parse_board(name: Str) -> Board {
  Board.from_name(name)
    else fail Invalid { message: "{name} isn't motor, display, heater or radio" }
}

fn parse_version(word: Str) -> Version {
  Version.parse(word) else fail Invalid { message: "{word} isn't a version such as 1.4 or 1.4.2" }
}

fn parse_side(name: Str, version: Str) -> Side {
  Side {
    board: parse_board(name),
    version: if version == "*" { none } else { parse_version(version) },
  }
}

// The versions that the boards will run once the update is complete.
pub fn Manifest.target(self) -> Combination {
  claim every at, image in @new { result[at] == (image?.version else @running[at]) }

  var versions = @running
  for at, image in @new {
    if image is some(new) { versions[at] = new.version }
  }

  versions
}
