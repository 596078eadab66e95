// Words the results for the person who runs the command.
import codec
import unicode { Align }
import ./boards { Board, Combination }
import ./compatibility { Conflict, Table }
import ./machine { Area, Fault }
import ./planner { Change, Obstacle, Order }
import ./progress { Action }
import ./rehearsal { Cut, Ending, Operation, Scenario, Tally }
import ./release { Plan }
import ./scheme { Scheme }

pub fn order_text(order: Order, change: Change) -> Text {
  var text = "Safe order\n"
  for at, board in order {
    (running, target) = (change.running[Int(board)], change.target[Int(board)])
    move = if running == target { "stays on {running}" } else { "{running} -> {target}" }
    text.add("  {at + 1}. {board} {move}\n")
  }

  text
}

pub fn obstacle_text(obstacle: Obstacle, change: Change) -> Text {
  match obstacle {
    :running_conflict(pair) => "  Even before the update, {conflict_text(pair, change.running)}.\n"
    :target_conflict(pair) => "  After the update, {conflict_text(pair, change.target)}.\n"
    :ring(ring) => {
      var text = ""
      for at, board in ring {
        other = ring[(at + 1) % ring.size]
        text.add("  {firmware(board, change.target)} can't talk to ")
        text.add("{firmware(other, change.running)}, so {other} has to go before {board}.\n")
      }

      text
    }
  }
}

// For a change that has a safe order, says why none ends on this board, if that's so.
pub fn not_last_text(board: Board, change: Change, table: Table) -> Text? {
  versions = change.all_but(board)
  pair = try table.find_conflict(versions)
  "{board} doesn't switch last on {combination_text(change.running)}, "
    + "since {conflict_text(pair, versions)}"
}

// A combination's block in a fleet's report, apart from its line on runs.
pub fn plan_text(plan: Plan) -> Text {
  var text = "{plan.machines.with_commas()} on {combination_text(plan.change.running)}\n"
  match plan.verdict {
    :up_to_date => text.add("  Up to date\n")
    :update(planned) => text.add("  Safe order: {updated_names(planned).join(", ")}\n")
    :no_safe_order(obstacle) => {
      text.add("  No safe order\n")
      for reason in obstacle_text(obstacle, plan.change).lines() { text.add("  {reason}\n") }
    }
  }

  text
}

pub fn machines_text(plans: [Plan]) -> Text {
  var to_update = 0, up_to_date = 0, stuck = 0
  for plan in plans {
    match plan.verdict {
      :update(_) => to_update += plan.machines
      :up_to_date => up_to_date += plan.machines
      :no_safe_order(_) => stuck += plan.machines
    }
  }

  "Machines: {to_update.with_commas()} to update, {up_to_date.with_commas()} up to date, "
    + "{stuck.with_commas()} with no safe order\n"
}

// The boards that get an image, in switching order.
fn updated_names(planned: Scheme) -> List<Text> {
  planned.steps.filter(step => step.new is not none).map(step => "{step.board}")
}

fn combination_text(versions: Combination) -> Text {
  Board.all.map(board => firmware(board, versions)).join(", ")
}

fn conflict_text(pair: Conflict, versions: Combination) -> Text {
  "{firmware(pair.first, versions)} can't talk to {firmware(pair.second, versions)}"
}

fn firmware(board: Board, versions: Combination) -> Text { "{board} {versions[Int(board)]}" }

// Lines up an indented table. The first `number_columns` are aligned to the right.
fn table_text(rows: [List<Text>], number_columns: Int) -> Text {
  alignments =
    List.filled_by(rows[0].size, at => if at < number_columns { Align.right } else { :left })
  var text = ""
  for line in unicode.format_table(rows, alignments).lines() { text.add("  {line.trim_end()}\n") }
  text
}

pub fn scheme_text(planned: Scheme) -> Text {
  var text = "\nBoot journal scheme: {scheme.encoded_size} bytes, "
  text.add("with {progress.mark_count} one-byte marks to record progress\n")
  encoded = planned.encode()
  for line in encoded.chunks(32) { text.add("  {codec.hex(line)}\n") }

  names = updated_names(planned)
  var rows: List<List<Text>> = [["last confirmed", "to continue", "to retreat"]]
  var confirmed = "nothing"
  for at, name in names {
    rows.push([confirmed, "try {name}", "restore {names[..at + 1].reversed().join(", ")}"])
    confirmed = name
  }

  rows.push([confirmed, "erase the old images", "never"])
  text.add("\n{table_text(rows, 0)}")
  text.add(
    "  The main board retreats if a trial fails, or is cut short {progress.max_tries} times.\n"
  )
  text.add("  It also retreats if a confirmed board stops answering.\n")
  text
}

// With `lists_each_cut`, every cut of every scenario has a row. Otherwise cuts with the same
// outcome share one, and a failed trial is only summed up, unless something went wrong in it.
pub fn rehearsal_text(scenarios: [Scenario], planned: Scheme, lists_each_cut: Bool) -> Text {
  var text = ""
  var summary: List<List<Text>> = [["failed trial boot", "ends on", "with power cuts too"]]
  for at, scenario in scenarios {
    total = rehearsal.tally(scenarios[at..at + 1])
    if scenario.fault is none or lists_each_cut or total.unsafe > 0 {
      text.add("\nPower cuts when {fault_text(scenario.fault)}, and the versions that wake up\n")
      text.add(cuts_text(scenario.cuts, planned, lists_each_cut))
    }

    if scenario.fault is not none {
      summary.push([
        fault_text(scenario.fault),
        ending_text(scenario.uncut),
        tally_text(rehearsal.tally_cuts(scenario.cuts)),
      ])
    }
  }

  total = rehearsal.tally(scenarios)
  text.add("\nFailed trial boots\n{table_text(summary, 0)}")
  text.add(
    "\nWith no cut and no failed trial, the boards end on {ending_text(scenarios[0].uncut)}.\n"
  )
  text.add(runs_text(total))
  text
}

pub fn runs_text(total: Tally) -> Text {
  var text = "Of {(total.all_new + total.all_old + total.unsafe).with_commas()} runs in all, "
  text.add("{total.all_new.with_commas()} ended on the new images, ")
  text.add(
    "{total.all_old.with_commas()} on the old, and {total.unsafe.with_commas()} were unsafe.\n"
  )
  text
}

fn cuts_text(cuts: [Cut], planned: Scheme, lists_each_cut: Bool) -> Text {
  var rows: List<List<Text>> = [[if lists_each_cut { "cut" } else { "cuts" }, "during"]]
  rows[0].append(Board.all.map(board => "{board}"))
  rows[0].extend(["main board", "ends on", "if cut again"])
  if lists_each_cut { rows[0].push("where") }

  var first = 0, further = Tally {}
  for at, cut in cuts {
    further.merge(cut.further)
    if not lists_each_cut and cuts.get(at + 1) is some(next) and is_alike(cut, next) { continue }

    var row = List<Text>()
    row.push(if first == at { "{at + 1}" } else { "{first + 1}-{at + 1}" })
    row.push(stage_text(cut, planned))
    for index in 0..Board.all.size {
      row.push(if cut.outcome.woke is some(woke) { "{woke[index]}" } else { "?" })
    }

    row.push(response_text(cut.outcome.first_action))
    row.extend([ending_text(cut.outcome.ending), tally_text(further)])
    if lists_each_cut { row.push(place_text(cut)) }
    rows.push(row)
    (first, further) = (at + 1, Tally {})
  }

  table_text(rows, 1)
}

fn is_alike(a: Cut, b: Cut) -> Bool {
  a.during == b.during
    and (a.during is not none or board_of(a.operation) == board_of(b.operation))
    and a.outcome.woke == b.outcome.woke
    and a.outcome.ending == b.outcome.ending
    and response_text(a.outcome.first_action) == response_text(b.outcome.first_action)
}

// Returns none for the main board.
fn board_of(operation: Operation) -> Board? {
  match operation {
    :erase(area, _) | :program(area, _) => match area {
      :journal => none
      :selector(board) | :slot(board, _) => board
    }
    :trial(board) => board
  }
}

fn stage_text(cut: Cut, planned: Scheme) -> Text {
  match cut.during {
    none => if board_of(cut.operation) is some(board) {
      "staging {board}"
    } else {
      "opening the journal"
    }
    some(:try_new(at)) | some(:restore_old(at)) | some(:erase_old(at))
      if planned.steps[at].new is none => "passing over {planned.steps[at].board}"
    some(:try_new(at)) => "trying {planned.steps[at].board}"
    some(:restore_old(at)) => "restoring {planned.steps[at].board}"
    some(:erase_old(at)) => "erasing old {planned.steps[at].board}"
    some(:give_up) => "giving up"
    some(:finished) => panic("a finished update writes nothing")
  }
}

fn place_text(cut: Cut) -> Text {
  operation = match cut.operation {
    :erase(area, sector) => "erasing sector {sector} of {area_text(area)}"
    :program(area, at) => "programming at byte {at} of {area_text(area)}"
    :trial(board) => return "in {board}'s trial boot"
  }

  if cut.tear is some(tear) { "{operation}: {tear.words}" } else { "before {operation}" }
}

fn area_text(area: Area) -> Text {
  match area {
    :journal => "the journal"
    :selector(board) => "{board}'s selector"
    :slot(board, slot) => "{board}'s slot {slot}"
  }
}

fn response_text(first_action: Action?) -> Str {
  match first_action {
    none | some(:finished) => "is idle"
    some(:try_new(_)) | some(:erase_old(_)) => "continues"
    some(:give_up) | some(:restore_old(_)) => "retreats"
  }
}

fn ending_text(ending: Ending) -> Text {
  match ending {
    :all_new => "all new"
    :all_old => "all old"
    :unsafe(hazard) => "UNSAFE: {hazard.words}"
  }
}

fn fault_text(fault: Fault?) -> Text {
  if fault is some(found) { "{found.board} {found.flaw.words}" } else { "every trial passes" }
}

fn tally_text(tally: Tally) -> Text {
  counts = [(tally.all_new, "new"), (tally.all_old, "old"), (tally.unsafe, "UNSAFE")]
  parts = counts.filter(count => count.0 > 0).map(((count, word)) => "{count.with_commas()} {word}")
  if parts.is_empty() { "-" } else { parts.join(", ") }
}
