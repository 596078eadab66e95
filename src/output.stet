// All that a run puts out: its report, its warnings and the file that it saves.
import io
import ./command { Stop }
import ./manifest { Manifest }
import ./planner { Change }
import ./rehearsal { Tally }
import ./report

pub fn print(text: Str) {
  io.write_stdout(text) catch e { fail Stop { exit_code: 3, message: "output was lost: {e}" } }
}

// `change` has a safe order, but there's no need to look at it. `planner.find_order` claims that it
// puts an updated board last exactly if that board's old version can talk to the others' new ones,
// which is what `not_last_text` asks. For a board that gets no image, those are the versions that
// the update ends on, so there's no warning.
pub fn warn_if_not_last(change: Change, update: Manifest) {
  board = update.last_board else return
  warning = report.not_last_text(board, change, update.table) else return
  io.print_error("fourboards: warning: {warning}")
}

// `name` is what a message calls the bytes. A machine is stuck if it has no safe order.
pub fn save_if_safe(name: Str, bytes: [u8], out: Path?, runs: Tally, is_any_stuck: Bool) {
  claim (fails Stop { exit_code: 4, .. }) == (runs.unsafe != 0)

  if runs.unsafe != 0 {
    fail Stop { exit_code: 4, message: "the rehearsal went wrong, so nothing was changed" }
  }

  if is_any_stuck {
    fail Stop { exit_code: 1, message: "some machines have no safe order, so nothing was changed" }
  }

  if out is some(path) {
    io.save(path, bytes) catch e {
      fail Stop { exit_code: 3, message: "the {name} wasn't saved: {e}" }
    }
  }
}
