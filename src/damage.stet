// Runs the updater's own actions on model.stet, to prove that they never break a working machine.
// power_cuts.stet takes the journal and the slots to be as they were written. Here the marks may
// say anything, and a slot that isn't selected may hold anything. The command doesn't call these
// functions.
import ./bus { Boards }
import ./compatibility { Table }
import ./journal { Journal, JournalFlash }
import ./model { Model }
import ./planner { Change, Order }
import ./progress { Progress }
import ./recovery
import ./scheme { Scheme, Step }
import ./updater

spec fn boots_old(model: Model, step: Step) -> Bool {
  model.boards[Int(step.board)].would_boot() == step.old_version
}

spec fn boots_new(model: Model, step: Step) -> Bool {
  model.boards[Int(step.board)].would_boot() == (step.new?.version else step.old_version)
}

// Each board would boot its old version, or else it and all those before it their new ones.
spec fn is_on_course(model: Model, planned: Scheme) -> Bool {
  every at, step in planned.steps {
    boots_old(model, step) or every earlier in 0..=at { boots_new(model, planned.steps[earlier]) }
  }
}

// Wherever the power fails in an action, and whether or not it halts, the boards stay on course.
pub fn act(edit model: Model, edit open: Journal) {
  proved require model.is_awake(), is_on_course(model, open.scheme)
  claim is_on_course(model, (old open).scheme)
  claim if model.power.is_on { model.is_awake() }

  // This makes the proof several times quicker.
  proof { cases recovery.step_in_doubt(open.progress) }

  // The arms are alike so that each kind of action gets its own proof. `cases` is too slow here.
  match open.progress.next_action() {
    :try_new(_) => with Boards, JournalFlash = edit model { updater.act(edit open) }
    :restore_old(_) => with Boards, JournalFlash = edit model { updater.act(edit open) }
    :erase_old(_) => {
      with Boards, JournalFlash = edit model { updater.act(edit open) }

      // The slot that's erased isn't the one that its board boots.
      prove every at, board in model.boards {
        board.would_boot() == (old model).boards[at].would_boot()
      }
    }
    :give_up | :finished => with Boards, JournalFlash = edit model { updater.act(edit open) }
  }
}

pub proof fn boards_on_course_can_talk(
  model: Model,
  planned: Scheme,
  order: Order,
  change: Change,
  table: Table,
) {
  require is_on_course(model, planned)
  require planner.carries_out(planned, order, change), planner.is_safe(order, change, table)

  claim model.would_boot() is some(versions) and table.works(versions)

  prove every step in planned.steps { model.boards[Int(step.board)].would_boot() is not none }

  // A true journal could have led to the same versions, with the last board that's new in doubt.
  if model.would_boot() is some(versions) {
    last_switched = planned.steps.find_last_where(step => not boots_old(model, step)) else 0
    now = Progress { confirmed: last_switched }
    recovery.boards_that_match_can_talk(versions, now, order, change, table)
  }
}
