// fourboards FOLDER
//
// Reads the update in a folder, and says what it changes.
import cli
import io
import system
import ./boards { Board }
import ./manifest { Manifest }

const manifest_name = "update.txt"

// Plans and rehearses a firmware update of a washing machine's four boards.
data Options {
  folder: cli.File,  // holds update.txt and the new images
}

Options is cli.Cli { folder as "FOLDER" }

// A run that ends with an exit code other than 0.
type Stop { exit_code: u8, message: Text }

fn bad_input(message: Str) -> Stop { Stop { exit_code: 2, message } }

fn read_manifest(folder: Path) -> Manifest {
  text = io.read_text("{folder}/{manifest_name}") catch e { fail bad_input("{e}") }
  manifest.parse(text) catch e { fail bad_input("{manifest_name}: {e.message}") }
}

fn run(options: Options) {
  update = read_manifest(options.folder.path())
  target = update.target()
  for at, board in Board.all {
    Console.print("{board} {update.running[at]} -> {target[at]}")
  }
}

fn main() -> u8 {
  options = cli.read<Options>("fourboards") catch e { return cli.report(e) }
  run(options) catch stop {
    return io.report(stop.exit_code, "fourboards: {system.unquoted_line(stop.message)}")
  }

  0
}
