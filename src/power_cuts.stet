// The proof that any number of power cuts is safe. It runs the main board's own code on the
// hardware in model.stet, which it assumes. The command doesn't call these functions.
//
// `begin_update` establishes `has_update`, and `live_through` keeps it through any cuts. The two
// lemmas at the end say what it means for the machine's owner. The proof gets what a torn write can
// leave from torn_journal.stet, and which versions can then talk from recovery.stet.
import ./boards { board_count }
import ./bootloader { Slot }
import ./bus { Boards }
import ./compatibility { Table }
import ./journal { Journal, JournalFlash }
import ./model { Model, ModelBoard, Power, slot_in }
import ./planner { Change, Order }
import ./progress { Progress }
import ./recovery { step_in_doubt }
import ./scheme { Scheme }
import ./torn_journal { found_in, head_of, marks_of }
import ./updater

spec fn is_idle(model: Model) -> Bool {
  journal.is_closed(head_of(model.journal), marks_of(model.journal))
}

fn load(edit model: Model) -> journal.Found {
  claim result == found_in(model.journal) and model == old model

  with JournalFlash = edit model { journal.load() }
}

// Opening the journal takes effect whole or not at all. If not, it can be tried again.
fn open_journal(edit model: Model, planned: Scheme, old_slots: [Slot; board_count]) {
  proved require is_idle(model)
  claim model.boards == old model.boards
  claim found_in(model.journal)
      == :journal(Journal { scheme: planned, old_slots, progress: Progress {} })
    or (not model.power.is_on and is_idle(model))

  with JournalFlash = edit model { journal.start(planned, old_slots) }
}

// The board of a step has the images that it may still need, and selects the one that it should.
spec fn is_in_place(
  boards: [ModelBoard; board_count],
  open: Journal,
  at: progress.StepIndex,
) -> Bool {
  (step, old_slot, turn) = (open.scheme.steps[at], open.old_slots[at], step_in_doubt(open.progress))
  board = boards[Int(step.board)]
  has_old_image = board.images[Int(old_slot)]?.version == step.old_version
  is_switched = slot_in(board.selector) != old_slot
  if step.new is none { return has_old_image and not is_switched }
  board.images[Int(old_slot.other())] == step.new
    and (has_old_image or turn == board_count)
    and (if at < turn { is_switched and board.has_passed_trial })
    and (if at > turn { not is_switched })
}

// The journal reads as `open`, and the boards are where that says.
spec fn is_in_step(model: Model, open: Journal) -> Bool {
  found_in(model.journal) == :journal(open)
    and every at in 0..board_count { is_in_place(model.boards, open, at) }
}

// The machine is somewhere in this update, or at its end.
spec fn has_update(model: Model, planned: Scheme) -> Bool {
  found_in(model.journal) is :journal(open) and open.scheme == planned and is_in_step(model, open)
}

spec fn only_sound_boards_passed(was: Model, now: Model) -> Bool {
  every at in 0..board_count {
    if was.boards[at].always_fails() { now.boards[at].always_fails() }
  }
}

// Once staging has stored the images, the update either doesn't begin, or begins in step.
pub fn begin_update(edit model: Model, planned: Scheme, old_slots: [Slot; board_count]) {
  proved require is_idle(model)
  proved require every at, step in planned.steps {
    board = model.boards[Int(step.board)]
    slot_in(board.selector) == old_slots[at]
      and board.would_boot() == step.old_version
      and (step.new is none or board.images[Int(old_slots[at].other())] == step.new)
  }

  claim model.boards == old model.boards
  claim has_update(model, planned) or (not model.power.is_on and is_idle(model))

  open_journal(edit model, planned, old_slots)
}

// Wherever the power fails in an action, the boards are in step with what the journal then reads.
// If it doesn't fail, the action doesn't halt, and the journal in memory is the one in flash.
fn act(edit model: Model, edit open: Journal) {
  proved require model.is_awake(), is_in_step(model, open)
  claim has_update(model, (old open).scheme)
  claim if model.power.is_on { succeeds and model.is_awake() and is_in_step(model, open) }
  claim only_sound_boards_passed(old model, model)
  claim if succeeds and (old open).progress.next_action() is not :finished {
    open.progress.marks_left() < (old open).progress.marks_left()
  }

  // Boards that are in step never make the updater wait for an unplanned version.
  prove every step in open.scheme.steps {
    version = model.boards[Int(step.board)].would_boot()
    version == step.old_version or version == step.final_version()
  }

  // The arms are alike so that each kind of action gets its own proof. `cases` is too slow here.
  match open.progress.next_action() {
    :try_new(turn) => try_new(edit model, edit open, turn)
    :restore_old(_) => with Boards, JournalFlash = edit model { updater.act(edit open) }
    :erase_old(_) => with Boards, JournalFlash = edit model { updater.act(edit open) }
    :give_up | :finished => with Boards, JournalFlash = edit model { updater.act(edit open) }
  }
}

// The hardest case of `act`. Its proof is only found by itself, and a claim at a time.
fn try_new(edit model: Model, edit open: Journal, _turn: progress.StepIndex) {
  proved require model.is_awake(),
    is_in_step(model, open),
    open.progress.next_action() == :try_new(_turn)
  claim has_update(model, (old open).scheme)
  claim if model.power.is_on { succeeds }
  claim if model.power.is_on { model.is_awake() }
  claim if model.power.is_on { is_in_step(model, open) }
  claim only_sound_boards_passed(old model, model)
  claim if succeeds {
    open.progress.marks_left() < (old open).progress.marks_left()
  }

  prove every step in open.scheme.steps {
    version = model.boards[Int(step.board)].would_boot()
    version == step.old_version or version == step.final_version()
  }

  // No board has two steps, so a trial doesn't change what the confirmed boards answer.
  prove every at in 0.._turn {
    open.scheme.steps[at].board != open.scheme.steps[_turn].board
  }

  with Boards, JournalFlash = edit model { updater.act(edit open) }
}

spec fn has_finished(model: Model) -> Bool {
  found_in(model.journal) is :journal(open) and open.progress.next_action() is :finished
}

// This is the loop of `updater.resume`, whose own invariant couldn't name the model. That function
// claims that it makes these calls and no others.
fn resume(edit model: Model, _planned: Scheme) {
  proved require model.is_awake(), has_update(model, _planned)
  claim has_update(model, _planned) and only_sound_boards_passed(old model, model)
  claim if model.power.is_on { succeeds and has_finished(model) }

  :journal(found) = load(edit model) else return
  var open = copy found
  while model.power.is_on and open.progress.next_action() is not :finished {
    invariant if model.power.is_on { model.is_awake() and is_in_step(model, open) }
    decreases open.progress.marks_left()

    act(edit model, edit open)
  }
}

// The power comes back any number of times, and lasts for as long as each supply says. The boards
// stay in step, and the update finishes if the last supply doesn't run out.
pub fn live_through(edit model: Model, planned: Scheme, supplies: [Power]) {
  proved require has_update(model, planned)
  claim has_update(model, planned) and only_sound_boards_passed(old model, model)
  claim if supplies.size > 0 and model.power.is_on { has_finished(model) and is_idle(model) }
  claim terminates

  for at, supply in supplies {
    // Each power-up leaves what the next one needs, so the number of cuts doesn't matter.
    invariant has_update(model, planned) and only_sound_boards_passed(old model, model)
    invariant if at > 0 and model.power.is_on { has_finished(model) }

    model.power_up(supply)
    resume(edit model, planned) catch _ {}
  }
}

// Rules 2 and 4 of NOTES.md. Every board would boot, and they could all talk. At the end they're
// all new or all old, and all old if a new image has never passed its trial.
pub proof fn the_boards_wake_up_working(
  model: Model,
  planned: Scheme,
  order: Order,
  change: Change,
  table: Table,
) {
  require has_update(model, planned)
  require planner.carries_out(planned, order, change), planner.is_safe(order, change, table)

  claim model.would_boot() is some(versions) and table.works(versions)
  claim if has_finished(model) {
    model.would_boot() == change.running or model.would_boot() == change.target
  }

  claim every step in planned.steps {
    if has_finished(model)
        and step.new is not none
        and model.boards[Int(step.board)].always_fails() {
      model.would_boot() == change.running
    }
  }

  if found_in(model.journal) is :journal(open) {
    prove every at, board in order {
      is_in_place(model.boards, open, at) and model.boards[Int(board)].would_boot() is not none
    }

    prove model.would_boot() is not none
    if model.would_boot() is some(versions) {
      prove recovery.matches_marks(versions, open.progress, order, change)
      recovery.boards_that_match_can_talk(versions, open.progress, order, change, table)
    }
  }
}

// Rule 3. If any old image is gone, every updated board has passed its trial and boots its new one.
pub proof fn old_images_outlast_the_trials(model: Model, planned: Scheme, at: progress.StepIndex) {
  require has_update(model, planned)
  require every held in model.boards[Int(planned.steps[at].board)].images {
    held?.version != planned.steps[at].old_version
  }

  claim every step in planned.steps {
    if step.new is some(new) {
      model.boards[Int(step.board)].has_passed_trial
        and model.boards[Int(step.board)].would_boot() == new.version
    }
  }
}
