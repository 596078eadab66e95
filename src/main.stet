// fourboards FOLDER [--out FILE] [--cuts N] [--each | --fleet]
//
// Reads the update in a folder, searches for a safe order in which to switch the boards, prints it
// as a boot journal scheme, and rehearses that. It saves the scheme only if every run was safe.
// With --fleet, it does that for each combination in fleet.txt, and saves the schemes as a bundle.
import cli
import io
import system
import ./command { Options }
import ./fleet_run
import ./single_run

pub fn main() -> u8 {
  claim every single_run.run(_) failed stop { result == stop.exit_code }
  claim every fleet_run.run(_) failed stop { result == stop.exit_code }
  claim single_run.run called or fleet_run.run called or cli.read failed _
  claim before single_run.run(options) { not options.fleet }
  claim before fleet_run.run(options) { options.fleet }
  claim never uses files except [single_run.run, fleet_run.run]

  options = cli.read<Options>("fourboards") catch e { return cli.report(e) }
  (if options.fleet { fleet_run.run(options) } else { single_run.run(options) }) catch stop {
    return io.report(stop.exit_code, "fourboards: {system.unquoted_line(stop.message)}")
  }

  0
}
