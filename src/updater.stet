// The second half of an update: the main board switches the boards one at a time, or switches them
// back. It runs after staging and at every power-up, and knows only what's in the journal.
import ./bus { Boards, Running }
import ./journal { Journal }

// Neither can come from a power cut or a failed trial. The main board leaves everything as it is.
pub type Halt =
  | damaged_journal
  | boards_disagree  // The journal says that every board is on its new image, and one isn't.

pub fn resume() {
  var open = match journal.load() {
    :nothing => return
    :damaged => fail Halt.damaged_journal
    :journal(found) => copy found
  }

  while open.progress.next_action() is not :finished { act(edit open) }
}

// Takes the next action, and marks it in the journal. It's safe to repeat one that was cut short.
fn act(edit open: Journal) {
  match open.progress.next_action() {
    :try_new(at) => {
      step = open.scheme.steps[at]
      if step.new is not none {
        journal.mark(edit open.progress, :trying)
        if not Boards.trial_boot(step.board, open.old_slots[at].other()) {
          journal.mark(edit open.progress, :retreating)
          return
        }

        Boards.select(step.board, open.old_slots[at].other())
      }

      journal.mark(edit open.progress, :confirmed)
    }
    :give_up => journal.mark(edit open.progress, :retreating)
    :restore_old(at) => {
      Boards.select(open.scheme.steps[at].board, open.old_slots[at])
      journal.mark(edit open.progress, :settled)
    }
    :erase_old(at) => {
      if not all_run_new_images(open) { fail Halt.boards_disagree }

      // Without its first sector the image can't boot. The next update erases the rest.
      step = open.scheme.steps[at]
      if step.new is not none { Boards.erase(step.board, open.old_slots[at], 0) }
      journal.mark(edit open.progress, :settled)
    }
    :finished => {}
  }
}

// Asks the boards themselves, so that not even a stray mark can get an old image erased.
fn all_run_new_images(open: Journal) -> Bool {
  for at, step in open.scheme.steps {
    new = step.new else continue
    if Boards.running(step.board) != (Running { slot: open.old_slots[at].other(), image: new }) {
      return false
    }
  }

  true
}
