// fourboards FOLDER [--out FILE] [--cuts N] [--each | --fleet]
//
// Reads the update in a folder, searches for a safe order in which to switch the boards, prints it
// as a boot journal scheme, and rehearses that. It saves the scheme only if every run was safe.
// With --fleet, it does that for each combination in fleet.txt, and saves the schemes as a bundle.
import cli
import io
import system
import ./boards { board_count }
import ./bundle
import ./command { CutsInARow, Options, Stop }
import ./compatibility { Table }
import ./fleet
import ./input
import ./manifest { Manifest }
import ./output
import ./planner { Change }
import ./rehearsal { Tally }
import ./release { Plan }
import ./report

spec fn were_read(change: Change, table: Table) -> Bool {
  last manifest.parse returned update
    and identical(table, update.table)
    and change == Change { running: update.running, target: update.target() }
}

fn run(options: Options) {
  // Nothing is saved unless there's a safe order, and its rehearsal went well.
  claim before io.save(_, _) { last planner.find_order returned some(_) }
  claim before io.save(_, _) { last rehearsal.tally returned total and total.unsafe == 0 }
  claim before io.save(_, bytes) {
    last rehearsal.rehearse(rehearsed, _, _, _, _) returned scenarios
      and rehearsal.went_well(scenarios)
      and bytes == rehearsed.encode()
  }

  // Whatever the rehearsal says, the scheme switches the boards in a safe order.
  claim before rehearsal.rehearse(planned, _, change, table, _) {
    last planner.find_order returned some(order)
      and planner.is_safe(order, change, table)
      and planner.carries_out(planned, order, change)
  }

  // It's the order that update.txt asks for, with or without a last line.
  claim before rehearsal.rehearse(_, _, change, table, _) {
    last manifest.parse returned update
      and last planner.find_order returned some(order)
      and planner.is_preferred(order, change, table, update.last_board)
  }

  // The order and the scheme that were printed are those that are rehearsed, and so saved.
  claim report.order_text.calls.size <= 1 and rehearsal.rehearse.calls.size <= 1
  claim before rehearsal.rehearse(planned, _, change, _, _) {
    last report.order_text(shown, change) returned text
      and output.print(text) returned _
      and planner.carries_out(planned, shown, change)
  }

  claim before rehearsal.rehearse(planned, _, _, _, _) {
    last report.scheme_text(planned) returned text and output.print(text) returned _
  }

  // The search and the rehearsal both go by the versions and the table that were read.
  claim before planner.find_order(change, table, _) { were_read(change, table) }
  claim before rehearsal.rehearse(_, _, change, table, cuts) {
    were_read(change, table) and cuts == options.cuts
  }

  // An image that's too large for its slot is never planned for, reported on or rehearsed.
  claim before planner.find_order(_, _, _) {
    last input.read_images returned images and input.fit_stated_slots(images.contents)
  }

  claim before output.print(_) { planner.find_order called }
  claim before rehearsal.rehearse(_, contents, _, _, _) { input.fit_stated_slots(contents) }

  // It exits with 1 only if there's no safe order, and with 0 only after a rehearsal that went
  // well.
  claim if fails Stop { exit_code: 1, .. } { planner.find_order returned none }
  claim after planner.find_order(_, _, _) returned none {
    output.print failed _ or fails Stop { exit_code: 1, .. }
  }

  claim never fails Stop { exit_code: 0, .. }
  claim if succeeds {
    last rehearsal.rehearse returned scenarios and rehearsal.went_well(scenarios)
  }

  claim never uses files except [files.read, io.is_same_file, io.save]

  // It exits with 4 exactly if a run was unsafe, unless the report was lost.
  claim if fails Stop { exit_code: 4, .. } {
    last rehearsal.rehearse returned scenarios and not rehearsal.went_well(scenarios)
  }

  claim after rehearsal.rehearse(_, _, _, _, _) returned scenarios {
    rehearsal.went_well(scenarios) or output.print failed _ or fails Stop { exit_code: 4, .. }
  }

  (update, images) = input.read_update(options)
  change = Change { running: update.running, target: update.target() }
  order = planner.choose_order(change, update.table, update.last_board) catch obstacle {
    output.print("No safe order\n{report.obstacle_text(obstacle, change)}")
    fail Stop { exit_code: 1, message: "no safe order exists, so nothing was changed" }
  }

  output.print(report.order_text(order, change))
  scheme = planner.make_scheme(order, change.running, images.described)
  output.print(report.scheme_text(scheme))

  scenarios = rehearsal.rehearse(scheme, images.contents, change, update.table, options.cuts)
  output.print(report.rehearsal_text(scenarios, scheme, options.each))
  output.warn_if_not_last(change, update)
  runs = rehearsal.tally(scenarios)
  output.save_if_safe("scheme", scheme.encode(), options.out?.path(), runs, is_any_stuck: false)
}

// If the plan has a scheme, that went well on a machine that was offered this bundle.
spec fn was_rehearsed(plan: Plan, bytes: [u8]) -> Bool {
  if plan.verdict is :update(planned) {
    any rehearsal.rehearse(rehearsed, _, change, _, _, offered) returned scenarios {
      rehearsed == planned
        and change == plan.change
        and offered == bytes
        and rehearsal.went_well(scenarios)
    }
  }
}

spec fn every_rehearsal_went_well() -> Bool {
  every rehearsal.rehearse(_, _, _, _, _, _) returned scenarios { rehearsal.went_well(scenarios) }
}

fn run_fleet(options: Options) {
  // Every listed machine is up to date, or has a safe, rehearsed scheme in the bundle that's saved.
  claim before io.save(_, bytes) {
    last fleet.parse returned listed
      and last manifest.parse returned update
      and last input.read_images returned images
      and last release.plan_all returned plans
      and bundle.holds(bytes, plans.filter_map(plan => plan.scheme()))
      and every running, _ in listed {
        any plan in plans {
          plan.change.running == running
            and plan.is_right(images.described, update.table, update.last_board)
            and plan.verdict is not :no_safe_order(_)
            and was_rehearsed(plan, bytes)
        }
      }
  }

  // Each scheme that's rehearsed, and so each that's saved, is the one whose block was just
  // printed.
  claim before rehearsal.rehearse(planned, _, change, _, _, _) {
    last report.plan_text(shown) returned text
      and last output.print(text) returned _
      and shown.change == change
      and shown.verdict == :update(planned)
  }

  // The rehearsal goes by the table and the images that were read.
  claim before rehearsal.rehearse(_, contents, _, table, cuts, _) {
    last manifest.parse returned update
      and identical(table, update.table)
      and last input.read_images returned images
      and contents == images.contents
      and cuts == options.cuts
  }

  // An image that's too large for its slot is never planned for, reported on or rehearsed.
  claim before release.plan_all(_, _, _, _) {
    last input.read_images returned images and input.fit_stated_slots(images.contents)
  }

  claim before output.print(_) { release.plan_all called }
  claim before rehearsal.rehearse(_, contents, _, _, _, _) { input.fit_stated_slots(contents) }

  // It exits with 4 if any run was unsafe, and with 1 only if some machines have no safe order.
  claim output.print failed _
    or (fails Stop { exit_code: 4, .. }) == not every_rehearsal_went_well()
  claim if fails Stop { exit_code: 1, .. } {
    last release.plan_all returned plans and any plan in plans { plan.verdict is :no_safe_order(_) }
  }

  claim if succeeds {
    last release.plan_all returned plans
      and every plan in plans { plan.verdict is not :no_safe_order(_) }
  }

  claim never fails Stop { exit_code: 0, .. }
  claim never uses files except [files.read, io.is_same_file, io.save]

  (update, images) = input.read_update(options)
  machines = input.read_fleet(options.folder.path())
  plans = release.plan_all(machines, images.described, update.table, update.last_board)
  offered = bundle.encode(plans.filter_map(plan => plan.scheme()))
  runs = rehearse_fleet(plans, offered, images.contents, update.table, options.cuts)
  output.print(report.machines_text(plans))
  warn_where_not_last(plans, update)
  output.save_if_safe("bundle", offered, options.out?.path(), runs, is_any_stuck(plans))
}

// Prints each plan's block as soon as it's rehearsed, and returns the runs of them all.
fn rehearse_fleet(
  plans: [Plan],
  offered: [u8],
  contents: [List<u8>; board_count],
  table: Table,
  cuts: CutsInARow,
) -> Tally {
  claim if succeeds and result.unsafe == 0 {
    every plan in plans { was_rehearsed(plan, offered) }
  }

  claim if succeeds { (result.unsafe == 0) == every_rehearsal_went_well() }
  claim if fails { output.print failed _ and fails Stop { exit_code: 3, .. } }

  // The sort is stable, so ties stay in version order.
  by_count = plans.sorted_by(plan => -plan.machines)
  var total = Tally {}
  for at, plan in by_count {
    invariant if total.unsafe == 0 {
      every earlier in by_count[..at] { was_rehearsed(earlier, offered) }
    }

    output.print(report.plan_text(plan))
    planned = plan.scheme() else continue
    runs = rehearsal.tally(rehearsal.rehearse(planned, contents, plan.change, table, cuts, offered))
    output.print("  {report.runs_text(runs)}")
    total.merge(runs)
  }

  total
}

fn warn_where_not_last(plans: [Plan], update: Manifest) {
  for plan in plans {
    if plan.verdict is :update(_) { output.warn_if_not_last(plan.change, update) }
  }
}

fn is_any_stuck(plans: [Plan]) -> Bool { plans.any(plan => plan.verdict is :no_safe_order(_)) }

pub fn main() -> u8 {
  claim every run(_) failed stop { result == stop.exit_code }
  claim every run_fleet(_) failed stop { result == stop.exit_code }
  claim run called or run_fleet called or cli.read failed _
  claim before run(options) { not options.fleet }
  claim before run_fleet(options) { options.fleet }
  claim never uses files except [run, run_fleet]

  options = cli.read<Options>("fourboards") catch e { return cli.report(e) }
  (if options.fleet { run_fleet(options) } else { run(options) }) catch stop {
    return io.report(stop.exit_code, "fourboards: {system.unquoted_line(stop.message)}")
  }

  0
}
