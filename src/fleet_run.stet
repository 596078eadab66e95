// A run with --fleet. It plans and rehearses the update for each combination in fleet.txt, and
// saves the schemes as one bundle.
import io
import ./boards { board_count }
import ./bundle
import ./command { CutsInARow, Options, Stop }
import ./compatibility { Table }
import ./fleet
import ./input
import ./manifest { Manifest }
import ./output
import ./rehearsal { Tally }
import ./release { Plan }
import ./report

// If the plan has a scheme, that went well on a machine that was offered this bundle.
spec fn was_rehearsed(plan: Plan, bytes: [u8]) -> Bool {
  if plan.verdict is :update(planned) {
    any rehearsal.rehearse(rehearsed, _, change, _, _, offered) returned scenarios {
      rehearsed == planned
        and change == plan.change
        and offered == bytes
        and rehearsal.went_well(scenarios)
    }
  }
}

spec fn every_rehearsal_went_well() -> Bool {
  every rehearsal.rehearse(_, _, _, _, _, _) returned scenarios { rehearsal.went_well(scenarios) }
}

pub fn run(options: Options) {
  // Every listed machine is up to date, or has a safe, rehearsed scheme in the bundle that's saved.
  claim before io.save(_, bytes) {
    last fleet.parse returned listed
      and last manifest.parse returned update
      and last input.read_images returned images
      and last release.plan_all returned plans
      and bundle.holds(bytes, plans.filter_map(plan => plan.scheme()))
      and every running, _ in listed {
        any plan in plans {
          plan.change.running == running
            and plan.is_right(images.described, update.table, update.last_board)
            and plan.verdict is not :no_safe_order(_)
            and was_rehearsed(plan, bytes)
        }
      }
  }

  // Each scheme that's rehearsed, and so each that's saved, is the one whose block was just
  // printed.
  claim before rehearsal.rehearse(planned, _, change, _, _, _) {
    last report.plan_text(shown) returned text
      and last output.print(text) returned _
      and shown.change == change
      and shown.verdict == :update(planned)
  }

  // The rehearsal goes by the table and the images that were read.
  claim before rehearsal.rehearse(_, contents, _, table, cuts, _) {
    last manifest.parse returned update
      and identical(table, update.table)
      and last input.read_images returned images
      and contents == images.contents
      and cuts == options.cuts
  }

  // An image that's too large for its slot is never planned for, reported on or rehearsed.
  claim before release.plan_all(_, _, _, _) {
    last input.read_images returned images and input.fit_stated_slots(images.contents)
  }

  claim before output.print(_) { release.plan_all called }
  claim before rehearsal.rehearse(_, contents, _, _, _, _) { input.fit_stated_slots(contents) }

  // It exits with 4 if any run was unsafe, and with 1 only if some machines have no safe order.
  claim output.print failed _
    or (fails Stop { exit_code: 4, .. }) == not every_rehearsal_went_well()
  claim if fails Stop { exit_code: 1, .. } {
    last release.plan_all returned plans and any plan in plans { plan.verdict is :no_safe_order(_) }
  }

  claim if succeeds {
    last release.plan_all returned plans
      and every plan in plans { plan.verdict is not :no_safe_order(_) }
  }

  claim never fails Stop { exit_code: 0, .. }
  claim never uses files except [files.read, io.is_same_file, io.save]

  (update, images) = input.read_update(options)
  plans =
    release.plan_all(input.read_fleet(options), images.described, update.table, update.last_board)
  offered = bundle.encode(plans.filter_map(plan => plan.scheme()))
  runs = rehearse_fleet(plans, offered, images.contents, update.table, options.cuts)
  output.print(report.machines_text(plans))
  warn_where_not_last(plans, update)
  output.save_if_safe("bundle", offered, options.out?.path(), runs, is_any_stuck(plans))
}

// Prints each plan's block as soon as it's rehearsed, and returns the runs of them all.
fn rehearse_fleet(
  plans: [Plan],
  offered: [u8],
  contents: [List<u8>; board_count],
  table: Table,
  cuts: CutsInARow,
) -> Tally {
  claim if succeeds and result.unsafe == 0 {
    every plan in plans { was_rehearsed(plan, offered) }
  }

  claim if succeeds { (result.unsafe == 0) == every_rehearsal_went_well() }
  claim if fails { output.print failed _ and fails Stop { exit_code: 3, .. } }

  // The sort is stable, so ties stay in version order.
  by_count = plans.sorted_by(plan => -plan.machines)
  var total = Tally {}
  for at, plan in by_count {
    invariant if total.unsafe == 0 {
      every earlier in by_count[..at] { was_rehearsed(earlier, offered) }
    }

    output.print(report.plan_text(plan))
    planned = plan.scheme() else continue
    runs = rehearsal.tally(rehearsal.rehearse(planned, contents, plan.change, table, cuts, offered))
    output.print("  {report.runs_text(runs)}")
    total.merge(runs)
  }

  total
}

fn warn_where_not_last(plans: [Plan], update: Manifest) {
  for plan in plans {
    if plan.verdict is :update(_) { output.warn_if_not_last(plan.change, update) }
  }
}

fn is_any_stuck(plans: [Plan]) -> Bool { plans.any(plan => plan.verdict is :no_safe_order(_)) }
