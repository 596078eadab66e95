// Runs the main board's own code on model.stet, to prove what a power cut can leave behind. The
// command doesn't call these functions.
import ./boards { board_count }
import ./bootloader { Slot, selected }
import ./flash { blank }
import ./bus { Boards }
import ./journal { Journal, JournalFlash }
import ./model { Model, ModelBoard, slot_in }
import ./progress { Progress }
import ./recovery { step_in_doubt }
import ./scheme { Scheme }
import ./torn_journal { found_in, head_of, marks_of }
import ./updater

pub fn load(edit model: Model) -> journal.Found {
  claim result == found_in(model.journal) and model == old model

  with JournalFlash = edit model { journal.load() }
}

// Opening the journal takes effect whole or not at all. If not, it can be tried again.
pub fn open_journal(edit model: Model, planned: Scheme, old_slots: [Slot; board_count]) {
  proved require journal.is_closed(head_of(model.journal), marks_of(model.journal))
  claim found_in(model.journal)
      == :journal(Journal { scheme: planned, old_slots, progress: Progress {} })
    or (not model.power.is_on
      and journal.is_closed(head_of(model.journal), marks_of(model.journal)))

  with JournalFlash = edit model { journal.start(planned, old_slots) }
}

// The board of a step has the images that it may still need, and selects the one that it should.
spec fn is_in_place(
  boards: [ModelBoard; board_count],
  open: Journal,
  at: progress.StepIndex,
) -> Bool {
  (step, old_slot, turn) = (open.scheme.steps[at], open.old_slots[at], step_in_doubt(open.progress))
  board = boards[Int(step.board)]
  has_old_image = board.images[Int(old_slot)]?.version == step.old_version
  is_switched = slot_in(board.selector) != old_slot
  if step.new is none { return has_old_image and not is_switched }
  board.images[Int(old_slot.other())] == step.new
    and (has_old_image or turn == board_count)
    and (if at < turn { is_switched and board.has_passed_trial })
    and (if at > turn { not is_switched })
}

// The journal reads as `open`, and the boards are where that says.
spec fn is_in_step(model: Model, open: Journal) -> Bool {
  found_in(model.journal) == :journal(open)
    and every at in 0..board_count { is_in_place(model.boards, open, at) }
}

spec fn is_awake(model: Model) -> Bool {
  model.power.is_on and every board in model.boards { board.booted == slot_in(board.selector) }
}

// The machine is somewhere in this update, or at its end.
spec fn has_update(model: Model, planned: Scheme) -> Bool {
  found_in(model.journal) is :journal(open) and open.scheme == planned and is_in_step(model, open)
}

// Wherever the power fails in an action, the boards are in step with what the journal then reads.
// If it doesn't fail, the action doesn't halt, and the journal in memory is the one in flash.
pub fn act(edit model: Model, edit open: Journal) {
  proved require is_awake(model), is_in_step(model, open)
  claim has_update(model, (old open).scheme)
  claim if model.power.is_on { succeeds and is_awake(model) and is_in_step(model, open) }

  proof { cases open.progress.next_action() }
  with Boards, JournalFlash = edit model { updater.act(edit open) }
}
