// An update for the tests, from version N.0 to the next on each board.
import ./boards { Board, Combination, Version }
import ./bootloader { Slot }
import ./bus { Boards }
import ./compatibility { Side, Table }
import ./flash { page_size }
import ./image { Image }
import ./journal { JournalFlash }
import ./machine { Machine }
import ./planner { Change, Order }
import ./roll_call
import ./scheme { Scheme }
import ./staging
import ./updater

pub const order: Order = [:radio, :display, :motor, :heater]
const image_size = 300

pub fn versions(major: u16) -> Combination { [Version { major, minor: 0 }; 4] }

pub const change = Change { running: versions(1), target: versions(2) }

// A table in which no board can be new while one that's before it in this order is old.
pub fn table_for(turns: [Board]) -> Table {
  var table = Table.new()
  for at, board in turns {
    for later in turns[at + 1..] {
      table.allow(Side { board, version: change.target[0] }, Side { board: later, version: none })
      table.allow(Side { board, version: none }, Side { board: later, version: change.running[0] })
    }
  }

  table
}

// A table that allows just this version with itself, or with none, any versions at all.
pub fn table_of(version: Version?) -> Table {
  var table = Table.new()
  for a in Board.all {
    for b in Board.all {
      table.allow(Side { board: a, version }, Side { board: b, version })
    }
  }

  table
}

// A board, and whether it's on its new version.
pub type Firmware = (Board, Bool)

fn side(firmware: Firmware) -> Side {
  (board, is_new) = firmware
  Side { board, version: if is_new { change.target[0] } else { change.running[0] } }
}

// A table that allows every pair of the update's versions but these.
pub fn table_without(gaps: [(Firmware, Firmware)]) -> Table {
  all = Board.all.flat_map(board => [(board, false), (board, true)])
  var table = Table.new()
  for a in all {
    for b in all {
      if not gaps.has((a, b)) and not gaps.has((b, a)) { table.allow(side(a), side(b)) }
    }
  }

  table
}

pub fn contents(from: u16) -> [List<u8>; 4] {
  var images: [List<u8>; 4] = [[], [], [], []]
  for at in 0..4 {
    images[at] = List.filled_by(image_size, i => u8.wrap(i * 7 + at + from))
  }

  images
}

pub fn scheme_from(from: u16, stays: [Board] = []) -> Scheme {
  var images: [Image?; 4] = [none; 4]
  for at, board in Board.all {
    if not stays.has(board) {
      images[at] = Image.describe(versions(from + 1)[at], contents(from)[at])
    }
  }

  planner.make_scheme(order, versions(from), images)
}

pub fn new_machine() -> Machine { Machine.new(versions(1), [:a, :b, :b, :a], [image_size; 4]) }

pub fn begin(edit machine: Machine, scheme: Scheme, from: u16, table: Table = table_of(none)) {
  with Boards, JournalFlash = edit machine { staging.begin(scheme, contents(from), table) }
}

// A machine on which the update has just been staged, with an empty log.
pub fn staged(stays: [Board] = []) -> Machine {
  var machine = new_machine()
  begin(edit machine, scheme_from(1, stays), 1)
  _ = machine.take_log()
  machine
}

pub fn resume(edit machine: Machine) {
  with Boards, JournalFlash = edit machine { updater.resume() }
}

pub fn wake(edit machine: Machine) -> Combination? {
  machine.power_cycle()
  with Boards = edit machine { roll_call.ask_versions() }
}

// The marks that tests set, named for the boards in `order`. Their places are worked out by hand
// from the format at the top of progress.stet, so that they don't depend on its code.
pub table NamedMark | place: Int {
  radio_tried       | 0
  radio_confirmed   | 2
  display_confirmed | 5
  motor_tried       | 6
  motor_confirmed   | 8
  heater_confirmed  | 11
  retreating        | 12
  first_settled     | 13
  second_settled    | 14
  third_settled     | 15
  fourth_settled    | 16
}

pub const all_confirmed: List<NamedMark> = [
  :radio_confirmed,
  :display_confirmed,
  :motor_confirmed,
  :heater_confirmed,
]

pub fn add_stray_marks(edit machine: Machine, marks: [NamedMark]) {
  for mark in marks { add_stray_mark_at(edit machine, mark.place) }
}

pub fn add_stray_mark_at(edit machine: Machine, place: Int) {
  machine.replay(:write(:journal, :program(journal.marks_at + place, [0])))
}

// Puts firmware in a slot, as a board that was fitted in service might have.
pub fn install(edit machine: Machine, board: Board, slot: Slot, major: u16, bytes: [u8] = "other") {
  described = Image.describe(Version { major, minor: 0 }, bytes) else panic("it isn't empty")
  with Boards = edit machine {
    Boards.erase(board, slot, 0)
    for at, page in bytes.chunks(page_size).list() {
      Boards.program(board, slot, bootloader.image_start + at * page_size, page)
    }

    Boards.program(board, slot, 0, bootloader.header(described))
  }
}

// Replaces a board with one that boots this firmware from this slot, and has nothing in the other.
pub fn fit_new_board(
  edit machine: Machine,
  board: Board,
  slot: Slot,
  major: u16,
  bytes: [u8] = "other",
) {
  install(edit machine, board, slot, major, bytes)
  with Boards = edit machine {
    Boards.erase(board, slot.other(), 0)
    Boards.select(board, slot)
  }

  _ = machine.take_log()
}

fn selected_slot(machine: Machine, board: Board) -> Slot {
  bootloader.selected(machine.cells(:selector(board)))
}

pub fn spare_slot(machine: Machine, board: Board) -> Slot { selected_slot(machine, board).other() }

// Puts other firmware in the slot that a board boots. Its spare slot keeps what it had.
pub fn reflash_selected_slot(edit machine: Machine, board: Board, major: u16) {
  install(edit machine, board, selected_slot(machine, board), major)
  _ = machine.take_log()
}

// Damages the image that a board boots, and logs nothing.
pub fn silence(edit machine: Machine, board: Board) {
  machine.replay(:write(:slot(board, selected_slot(machine, board)), :erase(0)))
}

pub table LineEnding | chars: Str {
  lf                 | "\n"
  cr_lf              | "\r\n"
  cr                 | "\r"
}

// Puts each line before its ending. An LF straight after a lone CR would make one ending of the
// two, so that's written as CR LF.
pub fn text_of(lines: [(Text, LineEnding)]) -> Text {
  var text = ""
  for (line, ending) in lines {
    text.add(line)
    text.add(if ending is :lf and text.ends_with("\r") { "\r\n" } else { ending.chars })
  }

  text
}
