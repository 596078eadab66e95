// Reads update.txt, which says what each board runs, what it's to get, and who can talk to whom.
//
//   board motor 1.4 -> 2.0 motor.bin   # runs 1.4, and gets 2.0 from this file
//   board radio 3.1                    # stays as it is
//   talk motor 2.0 radio 3.1           # * stands for any version
//   slot motor 65536                   # each of its two slots has this many bytes
//   last display                       # switches after all the others
import ./boards { Board, Combination, Version, board_count }
import ./compatibility { Pair, Side, Table }
import ./flash { sector_size }
import ./plain_number
import ./syntax { Invalid, lines_of, parse_version, words_of }

const max_slot_size = 4_294_967_296

pub type SlotSize = Int where sector_size <= it <= max_slot_size and it % sector_size == 0

pub data NewImage { version: Version, file: Text }

// The arrays are in the order of `Board.all`.
pub data Manifest {
  running: Combination,
  new: [NewImage?; board_count],
  slot_sizes: [SlotSize?; board_count],
  last_board: Board?,
  table: Table,
}

// What the lines so far have said.
type Draft {
  running: [Version?; board_count] = [none; board_count],
  new: [NewImage?; board_count] = [none, none, none, none],
  slot_sizes: [SlotSize?; board_count] = [none; board_count],
  last_board: Board? = none,
  table: Table = Table.new(),
}

// Whether two words of a talk line stand for this version of this board.
spec fn stand_for(name: [u8], number: Str, board: Board, version: Version) -> Bool {
  name == board.name and (number == "*" or Version.parse(number) == version)
}

spec fn says_can_talk(words: [Str], pair: Pair) -> Bool {
  words is ["talk", a, a_number, b, b_number]
    and stand_for(a, a_number, pair.a, pair.a_version)
    and stand_for(b, b_number, pair.b, pair.b_version)
}

spec fn names(words: [Str], pair: Pair) -> Bool {
  says_can_talk(words, pair) or says_can_talk(words, pair.reversed())
}

// If these are the words of a slot line, its board has the size that it gives.
spec fn heeds(slot_sizes: [SlotSize?; board_count], words: [Str]) -> Bool {
  if words is ["slot", name, bytes] {
    Board.from_name(name) is some(board)
      and slot_sizes[Int(board)] is some(size)
      and bytes.parse_digits(10) == size
  }
}

spec fn names_last(words: [Str], board: Board) -> Bool {
  words is ["last", name] and name == board.name
}

pub fn parse(text: Str) -> Manifest fails Invalid {
  // The table allows just the pairs that a talk line names.
  claim if succeeds {
    every pair: Pair {
      result.table.allows(pair) == any line in lines_of(text) { names(words_of(line), pair) }
    }
  }

  // No slot line is lost, or overridden by another.
  claim if succeeds {
    every line in lines_of(text) { heeds(result.slot_sizes, words_of(line)) }
  }

  // A board is to go last exactly if a last line names it.
  claim if succeeds {
    every board: Board {
      (result.last_board == board)
        == any line in lines_of(text) { names_last(words_of(line), board) }
    }
  }

  var draft = Draft {}
  lines = lines_of(text)
  for index, line in lines {
    invariant every pair: Pair {
      draft.table.allows(pair) == any earlier in lines[..index] { names(words_of(earlier), pair) }
    }

    draft.add(words_of(line)) catch e { fail Invalid { message: "line {index + 1}: {e.message}" } }
  }

  var running = [Version { major: 0, minor: 0 }; board_count]
  for at, board in Board.all {
    running[at] = draft.running[at] else fail Invalid { message: "{board} has no board line" }
  }

  if draft.new.all(image => image is none) { fail Invalid { message: "no board has a new image" } }
  Manifest {
    running,
    new: draft.new,
    slot_sizes: draft.slot_sizes,
    last_board: draft.last_board,
    table: draft.table,
  }
}

fn Draft.add(edit self, words: [Str]) {
  claim if succeeds {
    every pair: Pair {
      @table.allows(pair) == ((old @table).allows(pair) or names(words, pair))
    }
  }

  claim if succeeds { heeds(@slot_sizes, words) }
  claim every at, size in old @slot_sizes { size is none or @slot_sizes[at] == size }
  claim if succeeds {
    every board: Board {
      (@last_board == board) == (old @last_board == board or names_last(words, board))
    }
  }

  match words {
    [] => {}
    ["board", name, running] => @add_board(parse_board(name), parse_version(running), none)
    ["board", name, running, "->", new, file] => @add_board(
      parse_board(name),
      parse_version(running),
      NewImage { version: parse_version(new), file },
    )
    ["board", ..] => fail Invalid {
      message: "expected board NAME VERSION, and then -> VERSION FILE or nothing",
    }
    ["talk", a, a_version, b, b_version] =>
      @add_talk(parse_side(a, a_version), parse_side(b, b_version))
    ["talk", ..] => fail Invalid { message: "expected talk NAME VERSION NAME VERSION" }
    ["slot", name, bytes] => @add_slot(parse_board(name), parse_slot_size(bytes))
    ["slot", ..] => fail Invalid { message: "expected slot NAME BYTES" }
    ["last", name] => @add_last(parse_board(name))
    ["last", ..] => fail Invalid { message: "expected last NAME" }
    else => fail Invalid { message: "a line begins with board, talk, slot or last" }
  }
}

fn Draft.add_board(edit self, board: Board, running: Version, take new: NewImage?) {
  if @running[Int(board)] is not none { fail Invalid { message: "{board} is listed twice" } }
  if new?.version == running { fail Invalid { message: "{board} already runs {running}" } }
  @running[Int(board)] = running
  @new[Int(board)] = new
}

fn Draft.add_talk(edit self, a: Side, b: Side) {
  if a.board == b.board { fail Invalid { message: "{a.board} is paired with itself" } }
  @table.allow(a, b)
}

fn Draft.add_slot(edit self, board: Board, size: SlotSize) {
  if @slot_sizes[Int(board)] is not none { fail Invalid { message: "{board} has two slot lines" } }
  @slot_sizes[Int(board)] = size
}

fn Draft.add_last(edit self, board: Board) {
  if @last_board is not none { fail Invalid { message: "there are two last lines" } }
  @last_board = board
}

fn parse_board(name: Str) -> Board {
  Board.from_name(name)
    else fail Invalid { message: "{name} isn't motor, display, heater or radio" }
}

fn parse_slot_size(word: Str) -> SlotSize {
  if plain_number.parse(word) is some(bytes) and SlotSize.of(bytes) is some(size) { return size }
  fail Invalid {
    message: "{word} isn't a plain multiple of {sector_size} from {sector_size} to {max_slot_size}",
  }
}

fn parse_side(name: Str, version: Str) -> Side {
  Side {
    board: parse_board(name),
    version: if version == "*" { none } else { parse_version(version) },
  }
}

// The versions that the boards will run once the update is complete.
pub fn Manifest.target(self) -> Combination {
  claim every at, image in @new { result[at] == (image?.version else @running[at]) }

  var versions = @running
  for at, image in @new {
    if image is some(new) { versions[at] = new.version }
  }

  versions
}
