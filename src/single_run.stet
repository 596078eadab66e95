// A run without --fleet. It plans and rehearses the update for the one combination that update.txt
// starts on, and saves its scheme.
import io
import ./command { Options, Stop }
import ./compatibility { Table }
import ./input
import ./manifest
import ./output
import ./planner { Change }
import ./rehearsal
import ./report

spec fn were_read(change: Change, table: Table) -> Bool {
  last manifest.parse returned update
    and identical(table, update.table)
    and change == Change { running: update.running, target: update.target() }
}

pub fn run(options: Options) {
  // Nothing is saved unless there's a safe order, and its rehearsal went well.
  claim before io.save(_, _) { last planner.find_order returned some(_) }
  claim before io.save(_, _) { last rehearsal.tally returned total and total.unsafe == 0 }
  claim before io.save(_, bytes) {
    last rehearsal.rehearse(rehearsed, _, _, _, _) returned scenarios
      and rehearsal.went_well(scenarios)
      and bytes == rehearsed.encode()
  }

  // Whatever the rehearsal says, the scheme switches the boards in a safe order.
  claim before rehearsal.rehearse(planned, _, change, table, _) {
    last planner.find_order returned some(order)
      and planner.is_safe(order, change, table)
      and planner.carries_out(planned, order, change)
  }

  // It's the order that update.txt asks for, with or without a last line.
  claim before rehearsal.rehearse(_, _, change, table, _) {
    last manifest.parse returned update
      and last planner.find_order returned some(order)
      and planner.is_preferred(order, change, table, update.last_board)
  }

  // The order and the scheme that were printed are those that are rehearsed, and so saved.
  claim report.order_text.calls.size <= 1 and rehearsal.rehearse.calls.size <= 1
  claim before rehearsal.rehearse(planned, _, change, _, _) {
    last report.order_text(shown, change) returned text
      and output.print(text) returned _
      and planner.carries_out(planned, shown, change)
  }

  claim before rehearsal.rehearse(planned, _, _, _, _) {
    last report.scheme_text(planned) returned text and output.print(text) returned _
  }

  // The search and the rehearsal both go by the versions and the table that were read.
  claim before planner.find_order(change, table, _) { were_read(change, table) }
  claim before rehearsal.rehearse(_, _, change, table, cuts) {
    were_read(change, table) and cuts == options.cuts
  }

  // An image that's too large for its slot is never planned for, reported on or rehearsed.
  claim before planner.find_order(_, _, _) {
    last input.read_images returned images and input.fit_stated_slots(images.contents)
  }

  claim before output.print(_) { planner.find_order called }
  claim before rehearsal.rehearse(_, contents, _, _, _) { input.fit_stated_slots(contents) }

  // It exits with 1 only if there's no safe order, and with 0 only after a rehearsal that went
  // well.
  claim if fails Stop { exit_code: 1, .. } { planner.find_order returned none }
  claim after planner.find_order(_, _, _) returned none {
    output.print failed _ or fails Stop { exit_code: 1, .. }
  }

  claim never fails Stop { exit_code: 0, .. }
  claim if succeeds {
    last rehearsal.rehearse returned scenarios and rehearsal.went_well(scenarios)
  }

  claim never uses files except [files.read, io.is_same_file, io.save]

  // It exits with 4 exactly if a run was unsafe, unless the report was lost.
  claim if fails Stop { exit_code: 4, .. } {
    last rehearsal.rehearse returned scenarios and not rehearsal.went_well(scenarios)
  }

  claim after rehearsal.rehearse(_, _, _, _, _) returned scenarios {
    rehearsal.went_well(scenarios) or output.print failed _ or fails Stop { exit_code: 4, .. }
  }

  (update, images) = input.read_update(options)
  change = Change { running: update.running, target: update.target() }
  order = planner.choose_order(change, update.table, update.last_board) catch obstacle {
    output.print("No safe order\n{report.obstacle_text(obstacle, change)}")
    fail Stop { exit_code: 1, message: "no safe order exists, so nothing was changed" }
  }

  output.print(report.order_text(order, change))
  scheme = planner.make_scheme(order, change.running, images.described)
  output.print(report.scheme_text(scheme))

  scenarios =
    rehearsal.rehearse(scheme, images.contents, change, update.table, options.cuts, offered: none)
  output.print(report.rehearsal_text(scenarios, scheme, options.each))
  output.warn_if_not_last(change, update)
  runs = rehearsal.tally(scenarios)
  output.save_if_safe("scheme", scheme.encode(), options.out?.path(), runs, is_any_stuck: false)
}
