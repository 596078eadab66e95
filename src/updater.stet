// The second half of an update: the main board switches the boards one at a time, or switches them
// back. It runs after staging and at every power-up, and knows only what's in the journal.
import ./boards { board_count }
import ./bus { Boards, Running }
import ./journal { Journal, JournalFlash }
import ./recovery { step_in_doubt }
import ./roll_call
import ./scheme { Scheme }

// None comes from a power cut or a failed trial alone. The main board leaves everything as it is.
pub type Halt =
  | damaged_journal
  | boards_disagree    // A board is silent, or isn't on the image that the journal says it's on.
  | old_image_lost     // A retreat has nothing to switch a board back to.
  | unplanned_version  // A board answers with a version that the scheme doesn't name for it.

pub fn resume() {
  // It takes one action after another, from the journal as it's found, until that has finished.
  // power_cuts.stet relies on this.
  claim before act(open) {
    if act called {
      last act(left) returned _ and left == open
    } else {
      last journal.load returned :journal(found) and found == open
    }
  }

  claim journal.load called
  claim after journal.load() returned :journal(found) {
    fails
      or found.progress.next_action() is :finished
      or (last act(left) returned _ and left.progress.next_action() is :finished)
  }

  claim fails == (journal.load returned :damaged or act failed _)
  claim never uses Boards except [act]
  claim never uses JournalFlash except [journal.load, act]
  claim terminates

  var open = match journal.load() {
    :nothing => return
    :damaged => fail Halt.damaged_journal
    :journal(found) => copy found
  }

  while open.progress.next_action() is not :finished {
    decreases open.progress.marks_left()

    act(edit open)
  }
}

// Every board has been asked, and is silent or on a version that the scheme names for it.
spec fn heard_no_unplanned_version(planned: Scheme) -> Bool {
  every step in planned.steps {
    any Boards.running(asked) returned answer {
      asked == step.board
        and if answer is some(running) {
          running.image.version == step.old_version or running.image.version == step.new?.version
        }
    }
  }
}

// Every board, updated or not, has answered with the version that the scheme ends on.
spec fn heard_every_final_version(planned: Scheme) -> Bool {
  every step in planned.steps {
    any Boards.running(asked) returned answer {
      asked == step.board and answer?.image.version == (step.new?.version else step.old_version)
    }
  }
}

// Takes the next action, and marks it in the journal. It's safe to repeat one that was cut short.
pub fn act(edit open: Journal) {
  spec turn = step_in_doubt((old open).progress)
  spec steps = (old open).scheme.steps
  spec old_slots = (old open).old_slots
  spec is_retreating = (old open).progress.is_retreating

  // Nothing is tried, switched, marked or erased while a board runs an unplanned version, and
  // nothing is erased while one is silent.
  claim before Boards.trial_boot(_, _) { heard_no_unplanned_version((old open).scheme) }
  claim before Boards.select(_, _) { heard_no_unplanned_version((old open).scheme) }
  claim before JournalFlash.write(_) { heard_no_unplanned_version((old open).scheme) }
  claim before Boards.erase(_, _, _) { heard_every_final_version((old open).scheme) }

  // A trial takes a while, so what the boards said before it doesn't count for a switch.
  claim before Boards.select(_, _) {
    after Boards.trial_boot(_, _) returned _ {
      heard_no_unplanned_version((old open).scheme) and roll_call.ask_confirmed returned :all_new
    }
  }

  // Only the board in doubt is switched: to its old slot in a retreat, and otherwise to the new
  // image once that has passed its trial.
  claim before Boards.select(board, slot) {
    0 <= turn < board_count
      and board == steps[turn].board
      and if is_retreating {
        slot == old_slots[turn]
      } else {
        slot != old_slots[turn] and Boards.trial_boot(board, slot) returned true
      }
  }

  claim before Boards.trial_boot(board, slot) {
    0 <= turn < board_count
      and board == steps[turn].board
      and slot != old_slots[turn]
      and not is_retreating
      and roll_call.ask_confirmed(old open) returned :all_new
  }

  // A board is marked as confirmed or restored only once it has been switched. One that already
  // runs its old version, as a replaced board may, needs no switch to be restored.
  claim before journal.mark(_, new) {
    if new is :confirmed {
      0 <= turn < board_count and (steps[turn].new is none or Boards.select called)
    }
  }

  claim before journal.mark(_, new) {
    if new is :settled and is_retreating {
      Boards.select called
        or (0 <= turn < board_count
          and last Boards.running(steps[turn].board) returned answer
          and answer?.image.version == steps[turn].old_version)
    }
  }

  // A retreat never switches a board to a slot that has lost its old version.
  claim before Boards.select(board, slot) {
    if is_retreating {
      0 <= turn < board_count
        and any Boards.inspect(asked, inspected) returned held {
          asked == board and inspected == slot and held?.version == steps[turn].old_version
        }
    }
  }

  // A failed trial turns the update around, unless that can't be marked yet, and nothing turns it
  // back.
  claim if is_retreating { open.progress.is_retreating }
  claim if Boards.trial_boot returned false {
    open.progress.is_retreating or fails Halt.unplanned_version
  }

  // A confirmed board that has gone silent turns it around too, until the last step is confirmed.
  // After that it halts the update, as one that contradicts the journal does.
  claim if roll_call.ask_confirmed returned :some_silent {
    if turn < board_count { succeeds and open.progress.is_retreating } else { fails }
  }

  claim if roll_call.ask_confirmed returned :contradicted { fails }
  claim if fails Halt(_) {
    Boards.select never called and every journal.mark(_, new) returned _ { new is :trying }
  }

  // A retreat never stops for want of an old version that the board is running.
  claim if fails Halt.old_image_lost {
    0 <= turn < board_count
      and last Boards.running(steps[turn].board) returned answer
      and answer?.image.version != steps[turn].old_version
  }

  // Only an old slot is erased, and only once every board has confirmed and runs its new image.
  claim before Boards.erase(board, slot, _) {
    turn == board_count
      and roll_call.ask_confirmed(old open) returned :all_new
      and any at in 0..board_count { board == steps[at].board and slot == old_slots[at] }
  }

  claim if succeeds and (old open).progress.next_action() is not :finished {
    open.progress.marks_left() < (old open).progress.marks_left()
  }

  claim Boards.program never called
  claim open.scheme.steps == steps and open.old_slots == old_slots

  halt_if_unplanned(open.scheme)

  match open.progress.next_action() {
    :try_new(at) => {
      if has_confirmed_board_died(open) {
        journal.mark(edit open.progress, :retreating)
        return
      }

      step = open.scheme.steps[at]
      if step.new is not none {
        journal.mark(edit open.progress, :trying)
        spare = open.old_slots[at].other()
        has_passed =
          Boards.inspect(step.board, spare) == step.new and Boards.trial_boot(step.board, spare)
        halt_if_unplanned(open.scheme)
        if not has_passed or has_confirmed_board_died(open) {
          journal.mark(edit open.progress, :retreating)
          return
        }

        Boards.select(step.board, spare)
      }

      journal.mark(edit open.progress, :confirmed)
    }
    :give_up => journal.mark(edit open.progress, :retreating)
    :restore_old(at) => {
      if not roll_call.later_run_old_versions(open, at) { fail Halt.boards_disagree }
      step = open.scheme.steps[at]
      held = Boards.inspect(step.board, open.old_slots[at])
      if held?.version == step.old_version {
        Boards.select(step.board, open.old_slots[at])
      } else if Boards.running(step.board)?.image.version != step.old_version {
        fail Halt.old_image_lost
      }

      journal.mark(edit open.progress, :settled)
    }
    :erase_old(at) => {
      if roll_call.ask_confirmed(open) is not :all_new { fail Halt.boards_disagree }
      if not roll_call.all_run_final_versions(open.scheme) { fail Halt.boards_disagree }

      // Without its first sector the image can't boot. The next update erases the rest.
      step = open.scheme.steps[at]
      if step.new is not none { Boards.erase(step.board, open.old_slots[at], 0) }
      journal.mark(edit open.progress, :settled)
    }
    :finished => {}
  }
}

fn halt_if_unplanned(planned: Scheme) {
  if roll_call.any_runs_unplanned_version(planned) { fail Halt.unplanned_version }
}

// Halts if a confirmed board contradicts the journal, even if another has died.
fn has_confirmed_board_died(open: Journal) -> Bool {
  match roll_call.ask_confirmed(open) {
    :all_new => false
    :some_silent => true
    :contradicted => fail Halt.boards_disagree
  }
}
