// The main board's answer to the Start button. It goes by what the boards say that they're running,
// so it doesn't depend on the plan or the journal being right.
import ./compatibility { Table }
import ./roll_call

pub port Drum {
  start()
}

// Returns whether the wash started.
pub fn press_start(table: Table) -> Bool {
  claim before Drum.start() {
    last roll_call.ask_versions returned some(versions) and table.works(versions)
  }

  claim roll_call.ask_versions called
  claim if last roll_call.ask_versions returned some(versions) and table.works(versions) { result }
  claim result == Drum.start called

  versions = roll_call.ask_versions() else return false
  if table.find_conflict(versions) is not none { return false }
  Drum.start()
  true
}
