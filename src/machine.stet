// A simulated washing machine: the flash of five boards, and four bootloaders.
//
// It logs each write and trial boot, so that a run can be replayed and cut anywhere. It also keeps
// the bytes that each write replaced, so going back to a checkpoint costs no more than the writes
// since then did, however large the images are.
import ./boards { Board, Combination, board_count }
import ./bootloader { Slot }
import ./bus { Boards, PowerCut, Running }
import ./flash { Tear, Write, blank, sector_size }
import ./image { Image }
import ./journal { JournalFlash }
import ./wash { Drum }

pub type Area = journal | selector(Board) | slot(Board, Slot)
pub type Event = write(Area, Write) | trial(board: Board, has_passed: Bool)

pub table Flaw    | words: Str {
  fails_self_test | "fails its self-test"
  trips_power     | "trips the power"
}

// What goes wrong whenever a board has a trial boot.
pub data Fault { board: Board, flaw: Flaw }

type BoardState {
  booted: Slot = :a,
  has_passed_trial: Bool = false,

  // What `bootloader.inspect` says of each slot. It's worked out at each write and not at each
  // boot, and is quick until the header is there.
  images: [Image?; 2] = [none; 2],
}

type Replaced { area: Area, start: Int, end: Int }

pub type Checkpoint { boards: [BoardState; board_count], write_count: Size }

pub type Machine {
  pub fault: Fault? = none,
  pub readonly wash_count: Int = 0,
  areas: List<List<u8>>,
  boards: [BoardState; board_count] = [BoardState {}; board_count],
  log: List<Event> = [],
  replaced: List<Replaced> = [],
  replaced_bytes: List<u8> = [],
}

fn Area.index(self) -> Int {
  match self {
    :journal => 0
    :selector(board) => 1 + 3 * Int(board)
    :slot(board, slot) => 2 + 3 * Int(board) + Int(slot)
  }
}

// Each board boots a stand-in for its version from the given slot, and has room in both slots for
// an image of the given size. The arrays are in the order of `Board.all`.
pub fn Machine.new(
  versions: Combination,
  slots: [Slot; board_count],
  image_sizes: [Size; board_count],
) -> Machine {
  var areas: List<List<u8>> = [List.filled(journal.flash_size, blank)]
  for size in image_sizes {
    slot_size = bootloader.sectors_for(size) * sector_size
    for area_size in [bootloader.selector_size, slot_size, slot_size] {
      areas.push(List.filled(area_size, blank))
    }
  }

  var machine = Machine { areas }
  for at, board in Board.all {
    stand_in = "{board} {versions[at]}"
    described = Image.describe(versions[at], stand_in) else panic("a stand-in isn't empty")
    machine.program(board, slots[at], bootloader.image_start, stand_in)
    machine.program(board, slots[at], 0, bootloader.header(described))
    machine.select(board, slots[at])
  }

  machine.forget_history()
  machine
}

pub fn Machine.cells(self, area: Area) -> [u8] { @areas[area.index()] }

pub fn Machine.has_passed_trial(self, board: Board) -> Bool { @boards[Int(board)].has_passed_trial }

// The power fails and comes back.
pub fn Machine.power_cycle(edit self) {
  for board in Board.all { @reboot(board) }
}

fn Machine.reboot(edit self, board: Board) {
  @boards[Int(board)].booted = bootloader.selected(@cells(:selector(board)))
}

// Makes an event happen again, without logging it.
pub fn Machine.replay(edit self, event: Event) {
  match event {
    :write(area, write) => @change(area, write, (edit cells) => write.apply(edit cells))
    :trial(board, has_passed) => @boards[Int(board)].has_passed_trial = has_passed
  }
}

pub fn Machine.tear(edit self, area: Area, write: Write, tear: Tear, seed: u64) {
  @change(area, write, (edit cells) => write.apply_torn(edit cells, tear, seed))
}

fn Machine.change(edit self, area: Area, write: Write, apply: fn(edit [u8])) {
  (start, end) = write.span()
  edit cells = @areas[area.index()]
  @replaced.push(Replaced { area, start, end })
  @replaced_bytes.extend(cells[start..end])
  apply(edit cells)
  if area is :slot(board, slot) {
    @boards[Int(board)].images[Int(slot)] = bootloader.inspect(cells)
  }
}

fn Machine.happen(edit self, take event: Event) {
  @replay(event)
  @log.push(event)
}

// Returns the events since the last call.
pub fn Machine.take_log(edit self) -> List<Event> { replace(edit @log, []) }

pub fn Machine.checkpoint(self) -> Checkpoint {
  Checkpoint { boards: @boards, write_count: @replaced.size }
}

pub fn Machine.go_back(edit self, to: Checkpoint) {
  for write in reverse @replaced[to.write_count..] {
    kept = @replaced_bytes.size - (write.end - write.start)
    @areas[write.area.index()][write.start..write.end].copy_from(@replaced_bytes[kept..])
    @replaced_bytes.truncate(kept)
  }

  @replaced.truncate(to.write_count)
  @boards = to.boards
}

// Makes the present state the start. Earlier checkpoints can't be used afterward.
pub fn Machine.forget_history(edit self) {
  @log.clear()
  @replaced.clear()
  @replaced_bytes.clear()
  for edit board in @boards { board.has_passed_trial = false }
}

pub Machine is Boards {
  fn running(self, board: Board) -> Running? {
    slot = @boards[Int(board)].booted
    Running { slot, image: try @inspect(board, slot) }
  }

  fn inspect(self, board: Board, slot: Slot) -> Image? { @boards[Int(board)].images[Int(slot)] }

  fn erase(edit self, board: Board, slot: Slot, sector: Size) {
    @happen(:write(:slot(board, slot), :erase(sector)))
  }

  fn program(edit self, board: Board, slot: Slot, at: Size, bytes: [u8]) {
    @happen(:write(:slot(board, slot), :program(at, copy bytes)))
  }

  fn trial_boot(edit self, board: Board, slot: Slot) -> Bool fails PowerCut {
    flaw = if @fault is some(fault) and fault.board == board { fault.flaw } else { none }
    has_passed = flaw is none and @inspect(board, slot) is not none
    @happen(:trial(board, has_passed))
    if flaw == :trips_power { fail PowerCut {} }
    if has_passed { @boards[Int(board)].booted = slot } else { @reboot(board) }
    has_passed
  }

  fn select(edit self, board: Board, slot: Slot) {
    for write in take bootloader.writes_to_select(@cells(:selector(board)), slot) {
      @happen(:write(:selector(board), write))
    }

    @reboot(board)
  }
}

pub Machine is JournalFlash {
  fn read(self, at: Size, edit into: [u8]) { into.copy_from(@cells(:journal)[at..at + into.size]) }

  fn write(edit self, write: Write) { @happen(:write(:journal, write)) }
}

pub Machine is Drum {
  fn start(edit self) { @wash_count += 1 }
}
