import sim
import tasks
import ./bundle
import ./image { Image }
import ./samples { NamedMark, change, table_for }

fn rehearse_sample(table: Table, cuts_in_a_row: Int) -> List<Scenario> {
  rehearse(samples.scheme_from(1), samples.contents(1), change, table, cuts_in_a_row, offered: none)
}

fn sample_rig() -> Rig {
  table = table_for(samples.order)
  Rig.used(samples.scheme_from(1), samples.contents(1), change, table, offered: none)
}

fn Rig.stage_sample(edit self) {
  @stage(samples.scheme_from(1), samples.contents(1), offered: none)
}

test "the only safe order survives any two cuts, with or without a failed trial" {
  scenarios = rehearse_sample(table_for(samples.order), 2)
  expect scenarios.size == 9 and tally(scenarios).unsafe == 0
  expect scenarios[0].uncut == :all_new and tally(scenarios[1..]).all_new == 0

  // Staging has 4 writes for each board and 4 for the journal. Each board then has a trial, 3
  // marks, 2 writes to its selector and an erase.
  expect scenarios[0].cuts.size == 4 * (4 * 4 + 4) + 4 * (1 + 4 * 6)

  // One cut loses the update only if it comes before the journal is open.
  for cut in scenarios[0].cuts {
    expect cut.outcome.ending == if cut.during is none { :all_old } else { :all_new }
  }

  // Two cuts in one board's trials use up its tries.
  expect scenarios[0].cuts.any(cut => cut.further.all_old > 0)
}

// Staging would refuse an unsafe order, so the table is swapped for one that forbids it afterward.
fn rehearse_unsafe_order(cuts_in_a_row: Int) -> List<Scenario> {
  var rig = sample_rig()
  rig.stage_sample()
  rig.machine.forget_history()
  rig.table = table_for([:radio, :motor, :display, :heater])
  rig.run_scenarios(samples.scheme_from(1), [], cuts_in_a_row)
}

test "an unsafe order is caught" {
  scenarios = rehearse_unsafe_order(1)
  expect scenarios[0].uncut == :all_new and tally(scenarios).unsafe > 0
  for cut in scenarios[0].cuts {
    is_bad = cut.outcome.woke is some(woke) and woke.map(version => version.major) == [1, 2, 1, 2]
    expect is_bad == (cut.outcome.ending == :unsafe(:incompatible))
  }
}

test "a dead board, an early erase and a mixed ending are caught" {
  var rig = sample_rig()
  start = rig.machine.checkpoint()
  with Boards = edit rig.machine { Boards.erase(:radio, :b, 0) }
  expect rig.finish() == :unsafe(:dead_board)

  rig.machine.go_back(start)
  with Boards = edit rig.machine { Boards.select(:radio, :a) }
  expect rig.finish() == :unsafe(:wrong_ending)
  with Boards = edit rig.machine { Boards.erase(:radio, :b, 0) }
  expect rig.finish() == :unsafe(:early_erase)

  // Every board is now on its new image, but none has had a trial.
  with Boards = edit rig.machine {
    for at, board in Board.all { Boards.select(board, old_slots[at].other()) }
  }

  expect rig.finish() == :unsafe(:early_erase)
}

// Cuts the power in a copy of the whole machine, with no checkpoints.
fn plain_cut(rig: Rig, log: [Event], at: Int, tear: Tear?) -> Rig {
  var cut = copy rig
  for event in log[..at] { cut.machine.replay(event) }
  if tear is some(how) and log[at] is :write(area, write) {
    cut.machine.tear(area, write, how, u64(at))
  }

  cut.machine.power_cycle()
  cut
}

// Runs whatever the main board has left to do, or else offers it the update if it hasn't had it.
fn next_log(rig: Rig) -> List<Event> {
  var ahead = copy rig
  if ahead.pending_action() is none and ahead.versions() == change.running { ahead.stage_sample() }

  _ = ahead.recover()
  ahead.machine.take_log()
}

test "the rehearsal agrees with cutting a fresh copy of the machine each time" {
  var rig = sample_rig()
  rig.stage_sample()
  _ = rig.machine.take_log()
  scenario = rehearse_sample(rig.table, 1)[each(0..9)]
  rig.machine.fault = scenario.fault
  log = next_log(rig)
  var expected = List<(Combination?, Ending)>()
  for at, event in log {
    tears: List<Tear?> = if event is :write(_, _) {
      [none, :early, :late, :scattered]
    } else {
      [none]
    }

    for tear in tears {
      var cut = plain_cut(rig, log, at, tear)
      expected.push((cut.versions(), cut.finish()))
    }
  }

  cuts = scenario.cuts.filter(cut => cut.during is not none)
  expect cuts.map(cut => (cut.outcome.woke, cut.outcome.ending)) == expected
}

test "after any run of cuts and fresh offers, the update can still be made" (
  cuts: [(u8, Tear?, Fault?)],
) {
  var rig = sample_rig()
  for (at, tear, fault) in cuts {
    rig.machine.fault = fault
    log = next_log(rig)
    if log.is_empty() { break }
    rig = plain_cut(rig, log, Int(at) % log.size, tear)
    expect rig.find_hazard() is none
  }

  rig.machine.fault = none
  if rig.finish() is :all_old { rig.stage_sample() }
  expect rig.finish() == :all_new

  // The update after it goes back to the first slots.
  samples.begin(edit rig.machine, samples.scheme_from(2), 2)
  samples.resume(edit rig.machine)
  expect samples.wake(edit rig.machine) == samples.versions(3)
}

test "an unsafe run is counted, whether it had no cut, one or more" {
  bad = Ending.unsafe(:early_erase)
  outcome = Outcome { woke: none, first_action: none, ending: :all_new }
  cut = Cut { operation: :trial(:radio), tear: none, during: none, outcome, further: Tally {} }
  cuts: List<Cut> = [
    Cut { ..cut, outcome: Outcome { ..outcome, ending: bad } },
    Cut { ..cut, further: Tally { all_new: 10, all_old: 20, unsafe: 30 } },
  ]

  scenarios = [
    Scenario { fault: none, uncut: bad, cuts },
    Scenario { fault: none, uncut: :all_old, cuts: [cut] },
  ]
  expect tally(scenarios) == Tally { all_new: 12, all_old: 21, unsafe: 32 }
}

test "an unsafe combination that only a second cut reaches is caught" {
  scenarios = rehearse_unsafe_order(2)
  first = scenarios[0].cuts.first_where(cut => cut.during is not none) else panic("it was staged")
  expect first.outcome.ending == :all_new

  // The recovery from that cut is the whole update, and so is cut in all the same places.
  expect first.further.unsafe > 0
  expect first.further.unsafe == scenarios[0].cuts.count(cut => cut.outcome.ending is :unsafe(_))
}

test "a main board that halts is caught, though the machine still works" {
  var rig = sample_rig()
  rig.stage_sample()
  stray = each(NamedMark.radio_confirmed, :heater_confirmed)
  samples.add_stray_marks(edit rig.machine, [stray])
  expect rig.find_hazard() is none
  expect rig.wake().ending == :unsafe(:unfinished)
}

test "an update that doesn't go through, with no cut or fault to stop it, is caught" {
  var rig = sample_rig()
  rig.stage_sample()
  samples.add_stray_marks(edit rig.machine, [:retreating])
  expect rig.run_uncut() == :unsafe(:wrong_ending)
  expect rig.versions() == change.running
}

test "ending on an image that fails its trials is caught" {
  var rig = sample_rig()
  rig.stage_sample()
  expect rig.finish() == :all_new
  rig.machine.fault = Fault { board: :motor, flaw: :fails_self_test }
  expect rig.finish() == :unsafe(:wrong_ending)
}

test "a scheme that leaves out a board's new image is caught" {
  scheme = samples.scheme_from(1, stays: [:heater])
  scenarios =
    rehearse(scheme, samples.contents(1), change, table_for(samples.order), 1, offered: none)
  expect scenarios[0].uncut == :unsafe(:early_erase)
}

test "an image that ends at the edge of a page or a sector is staged over used flash" {
  var contents = samples.contents(1), steps = samples.scheme_from(1).steps
  contents[Int(Board.radio)] = List.filled(each(1, 256, 257, 3840, 3841, 4096), u8(0))
  steps[0].new = Image.describe(change.target[0], contents[Int(Board.radio)])
  scenarios =
    rehearse(Scheme { steps }, contents, change, table_for(samples.order), 1, offered: none)
  expect scenarios[0].uncut == :all_new and tally(scenarios).unsafe == 0
}

test "the trials of the update before don't count as confirmations" {
  expect not sample_rig().machine.has_passed_trial(each(Board.all))
}

test "every cut in a trial boot comes while its board is being tried" {
  stays = Board.all.filter(_ => each(false, true))
  if stays.size == board_count { return }
  scheme = samples.scheme_from(1, stays)
  var target = change.target
  for step in scheme.steps { target[Int(step.board)] = step.final_version() }
  (partial, table) = (Change { ..change, target }, samples.table_of(none))
  scenarios = rehearse(scheme, samples.contents(1), partial, table, 1, offered: none)
  for scenario in scenarios {
    for cut in scenario.cuts {
      if cut.operation is :trial(board) {
        expect cut.during is some(:try_new(at)) and scheme.steps[at].board == board
      }
    }
  }
}

fn rehearse_from_bundle(schemes: [Scheme]) -> List<Scenario> {
  table = table_for(samples.order)
  rehearse(samples.scheme_from(1), samples.contents(1), change, table, 1, bundle.encode(schemes))
}

test "a scheme in a bundle gets the rehearsal that it would get alone" {
  schemes = [samples.scheme_from(0), samples.scheme_from(1), samples.scheme_from(2)]
  expect rehearse_from_bundle(schemes) == rehearse_sample(table_for(samples.order), 1)
}

test "a bundle that lacks the scheme stops the rehearsal with a panic" {
  other = each(samples.scheme_from(2), samples.scheme_from(1, stays: [:heater]))
  sim.allow_panics(1)
  expect tasks.isolated(() => rehearse_from_bundle([other])) fails tasks.StopReport { .. }
}
