// Asks the boards what they run, and whether that's where the journal says they are. That way not
// even a stray mark can get a board switched out of turn, or an old image erased.
import ./boards { Board, Combination, board_count }
import ./bus { Boards, Running }
import ./journal { Journal }
import ./progress { StepIndex }
import ./scheme { Scheme }

// What each board runs, in the order of `Board.all`.
pub type Roll = [Running?; board_count]

pub fn ask_all() -> Roll {
  [
    Boards.running(:motor),
    Boards.running(:display),
    Boards.running(:heater),
    Boards.running(:radio),
  ]
}

// Calls the roll and keeps just the versions. Returns none if a board didn't boot.
pub fn ask_versions() -> Combination? {
  claim (result is none) == Boards.running returned none
  claim if result is some(versions) {
    every board: Board {
      any Boards.running(asked) returned answer {
        asked == board and answer?.image.version == versions[Int(board)]
      }
    }
  }

  [some(motor), some(display), some(heater), some(radio)] = ask_all() else return none
  [motor.image.version, display.image.version, heater.image.version, radio.image.version]
}

// Whether a board answers with a version that the scheme doesn't name for it.
pub fn any_runs_unplanned_version(planned: Scheme) -> Bool {
  for step in planned.steps {
    version = Boards.running(step.board)?.image.version else continue
    if version != step.old_version and version != step.final_version() { return true }
  }

  false
}

// Whether every board, updated or not, answers with the version that the scheme ends on.
pub fn all_run_final_versions(planned: Scheme) -> Bool {
  for step in planned.steps {
    if Boards.running(step.board)?.image.version != step.final_version() { return false }
  }

  true
}

// How the boards that have confirmed a new image answer.
pub type Answers =
  | all_new       // Each is running its new image.
  | some_silent   // Some don't answer, and the rest are running their new images.
  | contradicted  // At least one is running something else.

pub fn ask_confirmed(open: Journal) -> Answers {
  claim if result is not :contradicted {
    every at, step in open.scheme.steps {
      if at < open.progress.confirmed and step.new is some(new) {
        any Boards.running(asked) returned answer {
          asked == step.board
            and (answer == Running { slot: open.old_slots[at].other(), image: new }
              or (answer is none and result is :some_silent))
        }
      }
    }
  }

  claim if result is not :all_new {
    any at, step in open.scheme.steps {
      at < open.progress.confirmed
        and step.new is some(new)
        and any Boards.running(asked) returned answer {
          asked == step.board
            and answer != Running { slot: open.old_slots[at].other(), image: new }
            and (answer is none) == (result is :some_silent)
        }
    }
  }

  var answers = Answers.all_new
  for at, step in open.scheme.steps[..open.progress.confirmed] {
    new = step.new else continue
    answer = Boards.running(step.board)
    if answer is none {
      answers = :some_silent
    } else if answer != (Running { slot: open.old_slots[at].other(), image: new }) {
      return :contradicted
    }
  }

  answers
}

// Whether each board that comes after this step is running its old version.
pub fn later_run_old_versions(open: Journal, turn: StepIndex) -> Bool {
  claim if result {
    every at, step in open.scheme.steps {
      if at > turn {
        any Boards.running(asked) returned answer {
          asked == step.board and answer?.image.version == step.old_version
        }
      }
    }
  }

  for step in open.scheme.steps[turn + 1..] {
    if Boards.running(step.board)?.image.version != step.old_version { return false }
  }

  true
}

// Whether the boards contradict a journal that has ended, and one that has switched still has its
// old version to go back to. That alone shows nothing, since staging a return to the old versions
// puts them back in the old slots.
pub fn may_be_unfinished(ended: Journal, roll: Roll) -> Bool {
  var have_all_switched = true, can_one_go_back = false
  for at, step in ended.scheme.steps {
    new = step.new else continue
    old_slot = ended.old_slots[at]
    if roll[Int(step.board)] != (Running { slot: old_slot.other(), image: new }) {
      have_all_switched = false
    } else if Boards.inspect(step.board, old_slot)?.version == step.old_version {
      can_one_go_back = true
    }
  }

  can_one_go_back and (ended.progress.is_retreating or not have_all_switched)
}
