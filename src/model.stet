// The hardware that power_cuts.stet and damage.stet run the main board's code on. Their proofs
// assume all of this file, and hold for every value of these types.
import ./boards { Board, Combination, Version, board_count }
import ./bootloader { Slot, selected, selector_size }
import ./bus { Boards, PowerCut, Running }
import ./flash { Write, sector_size }
import ./image { Image }
import ./journal { JournalFlash }
import ./torn_journal { Attempt, Cells }

// The power lasts for some number of writes, and fails during the next. The code runs on after
// that, but changes nothing, so the model is left as it was at the cut.
pub data Power {
  is_on: Bool = true,
  writes_left: Size,
  reached: [u8; sector_size],  // which bits of its sector the torn write gets to
}

fn Power.spend(edit self) {
  if @writes_left > 0 { @writes_left -= 1 } else { @is_on = false }
}

fn Power.write(edit self, write: Write, edit cells: [u8]) {
  claim write.may_leave(old cells, cells)
  claim if @is_on { write.leaves(old cells, cells) }
  claim if not old @is_on { cells == old cells and not @is_on }

  if not @is_on { return }
  @spend()
  if @is_on {
    write.apply(edit cells)
    return
  }

  var whole = copy cells
  write.apply(edit whole)
  for at, edit cell in cells {
    cell = flash.partway(cell, whole[at], @reached[at % sector_size])
  }
}

fn Power.write_journal(edit self, write: Write, edit cells: Cells) {
  claim if not old @is_on { cells == old cells and not @is_on }
  claim Attempt { write, was: old cells, left: cells, is_whole: @is_on }.has_its_effect()

  @write(write, edit cells)
  proof torn_journal.every_write_has_its_effect(Attempt {
    write,
    was: old cells,
    left: cells,
    is_whole: @is_on,
  })
}

// `bootloader.selected`, without the bytes that would slow a proof down.
pub spec fn slot_in(selector: [u8; selector_size]) -> Slot {
  opaque
  selected(selector)
}

fn boot_slot(selector: [u8; selector_size]) -> Slot {
  claim result == slot_in(selector)

  selected(selector)
}

fn Power.switch(edit self, edit selector: [u8; selector_size], slot: Slot) {
  // A torn switch leaves the slot that was selected, or the one that was asked for.
  claim slot_in(selector) == slot or (not @is_on and slot_in(selector) == slot_in(old selector))
  claim if not old @is_on { selector == old selector and not @is_on }

  [erase, program] = bootloader.writes_to_select(selector, slot) else return
  @write(erase, edit selector)
  spec erased = selector
  @write(program, edit selector)
  proof if @is_on {
    bootloader.a_whole_switch_selects_its_slot(old selector, slot, erase, erased, program, selector)
  }
}

// A slot's bytes are left out. It holds an image until something is written to it.
pub data ModelBoard {
  selector: [u8; selector_size],
  images: [Image?; 2],
  booted: Slot,
  is_flawed: Bool = false,  // Its trials fail.
  has_passed_trial: Bool = false,
}

pub data Model { power: Power, journal: Cells, boards: [ModelBoard; board_count] }

pub spec fn ModelBoard.always_fails(self) -> Bool { @is_flawed and not @has_passed_trial }

pub fn ModelBoard.would_boot(self) -> Version? { @images[Int(boot_slot(@selector))]?.version }

// Returns none if a board wouldn't boot.
pub fn Model.would_boot(self) -> Combination? {
  claim if result is some(versions) {
    every at, board in @boards { board.would_boot() == versions[at] }
  }

  [motor, display, heater, radio] = @boards
  [
    try motor.would_boot(),
    try display.would_boot(),
    try heater.would_boot(),
    try radio.would_boot(),
  ]
}

pub spec fn Model.is_awake(self) -> Bool {
  @power.is_on and every board in @boards { board.booted == slot_in(board.selector) }
}

pub fn Model.power_up(edit self, supply: Power) {
  claim @power.is_on and @journal == old @journal
  claim every at, board in old @boards {
    @boards[at] == ModelBoard { ..board, booted: slot_in(board.selector) }
  }

  @power = Power { ..supply, is_on: true }
  for edit board in @boards { board.booted = boot_slot(board.selector) }
}

pub Model is Boards {
  fn running(self, board: Board) -> Running? {
    slot = @boards[Int(board)].booted
    Running { slot, image: try @inspect(board, slot) }
  }

  fn inspect(self, board: Board, slot: Slot) -> Image? { @boards[Int(board)].images[Int(slot)] }

  fn erase(edit self, board: Board, slot: Slot, _sector: Size) { @lose_image(board, slot) }

  fn program(edit self, board: Board, slot: Slot, _at: Size, _bytes: [u8]) {
    @lose_image(board, slot)
  }

  fn trial_boot(edit self, board: Board, slot: Slot) -> Bool fails PowerCut {
    @power.spend()
    if not @power.is_on { fail PowerCut {} }
    edit tried = @boards[Int(board)]
    if tried.is_flawed or tried.images[Int(slot)] is none { return false }
    tried.booted = slot
    tried.has_passed_trial = true
    true
  }

  fn select(edit self, board: Board, slot: Slot) {
    edit switched = @boards[Int(board)]
    @power.switch(edit switched.selector, slot)
    switched.booted = boot_slot(switched.selector)
  }
}

fn Model.lose_image(edit self, board: Board, slot: Slot) {
  if @power.is_on { @boards[Int(board)].images[Int(slot)] = none }
  @power.spend()
}

pub Model is JournalFlash {
  fn read(self, at: Size, edit into: [u8]) { into.copy_from(@journal[at..at + into.size]) }

  fn write(edit self, write: Write) { @power.write_journal(write, edit @journal) }
}
