// fourboards FOLDER
//
// Reads the update in a folder, and searches for a safe order in which to switch the boards.
import cli
import io
import system
import ./manifest { Manifest }
import ./planner { Change }
import ./report

const manifest_name = "update.txt"

// Plans and rehearses a firmware update of a washing machine's four boards.
data Options {
  folder: cli.File,  // holds update.txt and the new images
}

Options is cli.Cli { folder as "FOLDER" }

// A run that ends with an exit code other than 0.
type Stop { exit_code: u8, message: Text }

fn bad_input(message: Str) -> Stop { Stop { exit_code: 2, message } }

fn read_manifest(folder: Path) -> Manifest {
  text = io.read_text("{folder}/{manifest_name}") catch e { fail bad_input("{e}") }
  manifest.parse(text) catch e { fail bad_input("{manifest_name}: {e.message}") }
}

fn print(text: Str) {
  io.write_stdout(text) catch e { fail Stop { exit_code: 3, message: "output was lost: {e}" } }
}

fn run(options: Options) {
  update = read_manifest(options.folder.path())
  change = Change { running: update.running, target: update.target() }
  order = planner.find_order(change, update.table) else {
    obstacle = planner.find_obstacle(change, update.table) else panic("something is in the way")
    print("No safe order\n{report.obstacle_text(obstacle, change)}")
    fail Stop { exit_code: 1, message: "no safe order exists, so nothing was changed" }
  }

  print(report.order_text(order, change))
}

fn main() -> u8 {
  options = cli.read<Options>("fourboards") catch e { return cli.report(e) }
  run(options) catch stop {
    return io.report(stop.exit_code, "fourboards: {system.unquoted_line(stop.message)}")
  }

  0
}
