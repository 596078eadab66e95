// Judges what the rehearsal sees of a machine. Correct firmware never shows some of these hazards,
// so the judging is kept apart from the machine, where a test can show it anything.
import ./boards { Board, Combination, board_count }
import ./compatibility { Table }
import ./planner { Change }

pub table Hazard | words: Str {
  dead_board     | "a board doesn't boot"
  incompatible   | "two boards can't talk"
  wrong_wash     | "the Start button gives the wrong answer"
  early_erase    | "an old image is erased too soon"
  unfinished     | "the main board doesn't finish"
  wrong_ending   | "the boards end on the wrong images"
}

// A machine that has been powered up, and has had Start pressed. The arrays are in the order of
// `Board.all`.
pub data Observation {
  versions: Combination?,  // none if a board didn't boot
  has_washed: Bool,
  has_passed_trial: [Bool; board_count],
  has_old_image: [Bool; board_count],
}

// The machine works and washes, and if any old image is gone, every updated board has passed its
// trial and runs its new one.
pub spec fn Observation.is_safe(self, change: Change, table: Table) -> Bool {
  @versions is some(versions)
    and table.works(versions)
    and @has_washed
    and if @has_old_image.has(false) {
      versions == change.target and every at in 0..board_count {
        @has_passed_trial[at] or change.running[at] == change.target[at]
      }
    }
}

pub fn Observation.find_hazard(self, change: Change, table: Table) -> Hazard? {
  claim (result is none) == @is_safe(change, table)

  versions = @versions else return :dead_board
  can_work = table.find_conflict(versions) is none
  if @has_washed != can_work { return :wrong_wash }
  if not can_work { return :incompatible }
  if not @has_old_image.has(false) { return none }
  if versions != change.target { return :early_erase }
  for at, has_passed in @has_passed_trial {
    if not has_passed and versions[at] != change.running[at] { return :early_erase }
  }

  none
}
