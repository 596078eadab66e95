// The main board's answer to the Start button. It goes by what the boards say that they're running,
// so it doesn't depend on the plan or the journal being right.
import ./boards { Board, Combination, Version }
import ./bus { Boards }
import ./compatibility { Table }

pub port Drum {
  start()
}

// Returns whether the wash started.
pub fn press_start(table: Table) -> Bool {
  claim before Drum.start() {
    last ask_versions returned some(versions) and table.works(versions)
  }

  claim ask_versions called
  claim if last ask_versions returned some(versions) and table.works(versions) { result }
  claim result == Drum.start called

  versions = ask_versions() else return false
  if table.find_conflict(versions) is not none { return false }
  Drum.start()
  true
}

// Returns none if a board didn't boot.
pub fn ask_versions() -> Combination? {
  claim (result is none) == Boards.running returned none
  claim if result is some(versions) {
    every board: Board {
      any Boards.running(asked) returned answer {
        asked == board and answer?.image.version == versions[Int(board)]
      }
    }
  }

  [
    try ask_version(:motor),
    try ask_version(:display),
    try ask_version(:heater),
    try ask_version(:radio),
  ]
}

fn ask_version(board: Board) -> Version? { Boards.running(board)?.image.version }
