// What the command can be asked to do, and how it says that it didn't.
import cli

// Plans and rehearses a firmware update of a washing machine's four boards.
pub data Options {
  folder: cli.File,      // holds update.txt and the new images
  out: cli.File?,        // save the scheme, or a fleet's bundle, in this file
  cuts: CutsInARow = 2,  // rehearse up to N power cuts in a row
  each: Bool,            // list each interruption on a line of its own
  fleet: Bool,           // plan for each combination in the folder's fleet.txt
} where not (fleet and each), "--each can't be used with --fleet"

// Each one multiplies the work by about 20, so more than this would take days.
pub type CutsInARow = Int where 1 <= it <= 6

pub Options is cli.Cli { folder as "FOLDER", out as "-o --out FILE" }

// A run that ends with an exit code other than 0.
pub data Stop { exit_code: u8, message: Text }
