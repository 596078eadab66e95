// How far an update has got, how that's marked in flash, and what the main board does next.
//
// A mark is one byte, which counts as set once any of its bits is cleared. It's only written when
// what it says is already true, so it does no harm whichever way a torn one is read.
//
//   3 x step + 0, 1   the step's first or second trial boot is about to begin
//   3 x step + 2      the step's board has passed its trial, and now boots its new image
//   12                the update is being undone
//   13 to 16          one more board has been settled: its old image is erased, or is selected again
import ./boards { board_count }
import ./flash { blank }

// A trial that's cut short gets one more go. There has to be a limit, since the new image may be
// what trips the power.
pub const max_tries = 2

const marks_per_step = max_tries + 1
const retreating_at = board_count * marks_per_step
const settled_at = retreating_at + 1
pub const mark_count = settled_at + board_count

pub type StepIndex = Int where 0 <= it < board_count
type StepCount = Int where 0 <= it <= board_count
type Tries = Int where 0 <= it <= max_tries

pub data Progress {
  confirmed: StepCount = 0,
  tries: Tries = 0,  // of the first step that isn't confirmed
  is_retreating: Bool = false,
  settled: StepCount = 0,
} where is_reachable(confirmed, tries, is_retreating, settled)

pub fn is_reachable(
  confirmed: StepCount,
  tries: Tries,
  is_retreating: Bool,
  settled: StepCount,
) -> Bool {
  if confirmed == board_count { return tries == 0 and not is_retreating }
  if is_retreating { settled <= confirmed + 1 } else { settled == 0 }
}

pub type Mark = trying | confirmed | retreating | settled

pub type Action =
  | try_new(StepIndex)
  | give_up
  | restore_old(StepIndex)
  | erase_old(StepIndex)
  | finished

// The whole of the choice between continuing and retreating. A retreat goes back through the steps
// in reverse, so it passes through the same combinations. It starts with the step that was on
// trial, whose board may have been switched just before a power cut.
pub fn Progress.next_action(self) -> Action {
  if @is_retreating {
    if @settled <= @confirmed { :restore_old(@confirmed - @settled) } else { :finished }
  } else if @confirmed < board_count {
    if @tries < max_tries { :try_new(@confirmed) } else { :give_up }
  } else {
    if @settled < board_count { :erase_old(@settled) } else { :finished }
  }
}

// The most marks that can still be written. It falls with each one, so every update comes to an
// end.
pub spec fn Progress.marks_left(self) -> Int {
  mark_count - (@confirmed * marks_per_step + @tries + Int(@is_retreating) + @settled)
}

pub fn Progress.allows(self, mark: Mark) -> Bool {
  match mark {
    :trying => @next_action() is :try_new(_)
    :confirmed | :retreating => @next_action() is :try_new(_) | :give_up
    :settled => @next_action() is :restore_old(_) | :erase_old(_)
  }
}

pub fn Progress.after(self, mark: Mark) -> Progress {
  require @allows(mark)

  match mark {
    :trying => Progress { ..self, tries: @tries + 1 }
    :confirmed => Progress { confirmed: @confirmed + 1 }
    :retreating => Progress { ..self, is_retreating: true }
    :settled => Progress { ..self, settled: @settled + 1 }
  }
}

// Which byte to program.
pub fn Progress.place_of(self, mark: Mark) -> Size {
  match mark {
    :trying => @confirmed * marks_per_step + @tries
    :confirmed => @confirmed * marks_per_step + max_tries
    :retreating => retreating_at
    :settled => settled_at + @settled
  }
}

// Whether these are the marks of an update that has got this far. A step that has been confirmed
// may have had any number of tries.
pub spec fn Progress.is_shown_by(self, marks: [u8; mark_count]) -> Bool {
  every place in 0..mark_count {
    (marks[place] != blank) == @accounts_for(place)
      or (place < @confirmed * marks_per_step and place % marks_per_step != max_tries)
  }
}

// Returns none for marks that no update could have left.
pub fn read(marks: [u8; mark_count]) -> Progress? {
  claim if result is some(found) { found.is_shown_by(marks) }
  claim every written: Progress {
    if written.is_shown_by(marks) { result == written }
  }

  claim if flash.is_blank(marks) { result == Progress {} }
  claim never allocates
  claim never panics

  var progress = Progress {}
  for step in 0..board_count {
    if marks[step * marks_per_step + max_tries] == blank { break }
    progress = Progress { confirmed: step + 1 }
  }

  for mark in [Mark.trying, :retreating, :settled] {
    while progress.allows(mark) and marks[progress.place_of(mark)] != blank {
      decreases progress.marks_left()

      progress = progress.after(mark)
    }
  }

  for place, byte in marks {
    if byte != blank and not progress.accounts_for(place) { return none }
  }

  progress
}

fn Progress.accounts_for(self, place: Int) -> Bool {
  if place < retreating_at {
    place < @confirmed * marks_per_step + @tries
  } else if place == retreating_at {
    @is_retreating
  } else {
    place < settled_at + @settled
  }
}

// A mark goes to a blank byte, and reads back as soon as any of its bits is cleared.
pub proof fn a_mark_reads_back(
  marks: [u8; mark_count],
  now: Progress,
  mark: Mark,
  written: [u8; mark_count],
) {
  require now.is_shown_by(marks), now.allows(mark)
  require every place in 0..mark_count {
    place == now.place_of(mark) or written[place] == marks[place]
  }

  claim marks[now.place_of(mark)] == blank
  claim if written[now.place_of(mark)] == blank {
    now.is_shown_by(written)
  } else {
    now.after(mark).is_shown_by(written)
  }
}
