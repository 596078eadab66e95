// Runs the main board's own code on the simulated machine, and cuts the power everywhere.
//
// The code is deterministic, so a run that's cut short is the start of one that isn't. Each run is
// therefore made once and logged. The log is then replayed, and at each event the rehearsal cuts
// the power, lets the main board recover, judges the result and goes back.
import ./boards { Board, Combination, board_count }
import ./bootloader { Slot }
import ./bus { Boards, PowerCut }
import ./compatibility { Table }
import ./flash { Tear }
import ./hazards { Hazard, Observation }
import ./journal { JournalFlash }
import ./machine { Area, Event, Fault, Flaw, Machine }
import ./planner { Change }
import ./progress { Action }
import ./roll_call
import ./scheme { Scheme }
import ./staging
import ./updater
import ./wash { Drum }

pub type Ending = all_new | all_old | unsafe(Hazard)

// What the boards boot at a power-up, what the main board does first, and where that leads.
pub data Outcome { woke: Combination?, first_action: Action?, ending: Ending }

pub data Tally { all_new: Size = 0, all_old: Size = 0, unsafe: Size = 0 }

// An event without its bytes.
pub type Operation = erase(Area, sector: Int) | program(Area, at: Int) | trial(Board)

pub data Cut {
  operation: Operation,
  tear: Tear?,      // none if the operation had changed nothing yet
  during: Action?,  // none before the journal is open
  outcome: Outcome,
  further: Tally,  // the endings when the power is cut again in the recovery
}

pub data Scenario { fault: Fault?, uncut: Ending, cuts: List<Cut> }

// No run that begins with one of these cuts is unsafe, however it's cut again.
spec fn are_safe(cuts: [Cut]) -> Bool {
  every cut in cuts {
    cut.outcome.ending is not :unsafe(_) and cut.further.unsafe == 0
  }
}

pub spec fn went_well(scenarios: [Scenario]) -> Bool {
  every scenario in scenarios { scenario.uncut is not :unsafe(_) and are_safe(scenario.cuts) }
}

pub fn Tally.add(edit self, ending: Ending) {
  match ending {
    :all_new => @all_new += 1
    :all_old => @all_old += 1
    :unsafe(_) => @unsafe += 1
  }
}

pub fn Tally.merge(edit self, other: Tally) {
  @all_new += other.all_new
  @all_old += other.all_old
  @unsafe += other.unsafe
}

// Counts the runs that begin with these cuts.
pub fn tally_cuts(cuts: [Cut]) -> Tally {
  claim (result.unsafe == 0) == are_safe(cuts)

  var total = Tally {}
  for cut in cuts {
    total.add(cut.outcome.ending)
    total.merge(cut.further)
  }

  total
}

// Counts every run in the scenarios, with or without cuts.
pub fn tally(scenarios: [Scenario]) -> Tally {
  claim (result.unsafe == 0) == went_well(scenarios)

  var total = Tally {}
  for scenario in scenarios {
    total.add(scenario.uncut)
    total.merge(tally_cuts(scenario.cuts))
  }

  total
}

// A mix, so that boards switch in both directions.
const old_slots: [Slot; board_count] = [:a, :b, :a, :b]

// `change` and `table` are what the result is judged by. They don't come from the scheme. The main
// board has this table too, both for staging and for the Start button.
type Rig { machine: Machine, change: Change, table: Table }

spec fn every_waking_was_safe() -> Bool {
  every Rig.wake(_) returned outcome { outcome.ending is not :unsafe(_) }
}

// Returns a scenario in which every trial passes, and then one for each flaw in each new image.
// `contents` has the new images, in the order of `Board.all`. `offered` is a bundle in which the
// machine has to find the scheme, or none if it's given the scheme itself. It panics if staging
// refuses, or takes another scheme.
pub fn rehearse(
  scheme: Scheme,
  contents: [List<u8>; board_count],
  change: Change,
  table: Table,
  cuts_in_a_row: Int,
  offered: [u8]?,
) -> List<Scenario> {
  require cuts_in_a_row >= 1

  // No unsafe run is lost on its way here, however many cuts deep it was.
  claim if went_well(result) {
    every_waking_was_safe() and Rig.run_uncut never returned :unsafe(_)
  }

  claim every scenario in result {
    any Rig.run_uncut(_) returned ending { ending == scenario.uncut }
  }

  // An update that nothing disturbs is safe only if it goes through.
  claim every scenario in result { scenario.fault is not none or scenario.uncut is not :all_old }

  // The main board has this one table.
  claim before staging.begin(_, _, held) { identical(held, table) }
  claim before wash.press_start(held) { identical(held, table) }

  // The machine is offered the whole bundle, and it's this scheme that it takes.
  claim before staging.begin_from_bundle(bytes, _, _) { bytes == offered }
  claim offered is none or staging.begin_from_bundle returned _
  claim if succeeds {
    every staging.begin_from_bundle(_, _, _) returned taken { taken == scheme }
  }

  var rig = Rig.used(scheme, contents, change, table, offered)
  start = rig.machine.checkpoint()
  rig.stage(scheme, contents, offered)
  staging_log = rig.machine.take_log()
  rig.machine.go_back(start)
  staging_cuts = rig.cut_everywhere(staging_log, cuts_in_a_row)
  rig.machine.forget_history()
  rig.run_scenarios(scheme, staging_cuts, cuts_in_a_row)
}

// Runs each scenario on a machine that has been staged.
fn Rig.run_scenarios(
  edit self,
  scheme: Scheme,
  take staging_cuts: List<Cut>,
  cuts_in_a_row: Int,
) -> List<Scenario> {
  claim if went_well(result) { are_safe(old staging_cuts) and every_waking_was_safe() }

  // A cut in staging never leads to a trial, so only the first scenario has those.
  var scenarios = List<Scenario>(), cuts = staging_cuts
  staged = @machine.checkpoint()
  for fault in faults(scheme) {
    invariant if went_well(scenarios) and are_safe(cuts) {
      are_safe(old staging_cuts) and every_waking_was_safe()
    }

    @machine.fault = fault
    uncut = @run_uncut()
    log = @machine.take_log()
    @machine.go_back(staged)
    cuts.append(@cut_everywhere(log, cuts_in_a_row))
    @machine.go_back(staged)
    scenarios.push(Scenario { fault, uncut, cuts: replace(edit cuts, []) })
  }

  scenarios
}

fn faults(scheme: Scheme) -> List<Fault?> {
  claim result.size > 0

  var all: List<Fault?> = [none]
  for step in scheme.steps.filter(step => step.new is not none) {
    for flaw in Flaw.all { all.push(Fault { board: step.board, flaw }) }
  }

  all
}

// Blank flash would hide mistakes. So this machine has been offered the update before and retreated
// at the last trial, which leaves images in its spare slots, and records in its journal.
fn Rig.used(
  scheme: Scheme,
  contents: [List<u8>; board_count],
  change: Change,
  table: Table,
  offered: [u8]?,
) -> Rig {
  var sizes = [Size(0); board_count]
  for at, bytes in contents { sizes[at] = bytes.size }
  var rig = Rig { machine: Machine.new(change.running, old_slots, sizes), change, table }
  rig.stage(scheme, contents, offered)
  last = scheme.steps.last_where(step => step.new is not none) else panic("something changes")
  rig.machine.fault = Fault { board: last.board, flaw: :fails_self_test }
  _ = rig.recover()
  rig.machine.fault = none
  rig.machine.forget_history()
  rig
}

fn Rig.stage(edit self, scheme: Scheme, contents: [List<u8>; board_count], offered: [u8]?) {
  with Boards, JournalFlash = edit @machine {
    if offered is some(bytes) {
      taken = staging.begin_from_bundle(bytes, contents, @table)
      if taken != scheme { panic("the machine took another scheme from the bundle") }
    } else {
      staging.begin(scheme, contents, @table)
    }
  } catch e {
    panic("the scheme doesn't fit its own machine: {e}")
  }
}

// With no cut and no fault, there's no reason to end on the old images.
fn Rig.run_uncut(edit self) -> Ending {
  claim if result is :all_old { (old self).machine.fault is not none }
  claim result is :unsafe(_) or (last Rig.finish returned ending and ending == result)

  may_retreat = @machine.fault is not none
  ending = @finish()
  if ending is :all_old and not may_retreat { :unsafe(:wrong_ending) } else { ending }
}

// Replays a log, and cuts the power before each event and partway through each write.
fn Rig.cut_everywhere(edit self, log: [Event], cuts_in_a_row: Int) -> List<Cut> {
  claim if are_safe(result) { every_waking_was_safe() }

  var cuts = List<Cut>(), during: Action? = none
  for at, event in log {
    // A trial belongs to the action that has just marked it. The journal only says what a cut would
    // lead to, and after the last try's mark that's giving up.
    if event is not :trial(_, _) { during = @pending_action() }

    operation = operation_of(event)
    before = @machine.checkpoint()
    (outcome, further) = @power_up(cuts_in_a_row - 1)
    cuts.push(Cut { operation, tear: none, during, outcome, further })
    @machine.go_back(before)

    if event is :write(area, write) {
      for tear in Tear.all {
        @machine.tear(area, write, tear, u64(at))
        (torn_outcome, torn_further) = @power_up(cuts_in_a_row - 1)
        cuts.push(Cut { operation, tear, during, outcome: torn_outcome, further: torn_further })
        @machine.go_back(before)
      }
    }

    @machine.replay(event)
  }

  cuts
}

fn operation_of(event: Event) -> Operation {
  match event {
    :write(area, :erase(sector)) => :erase(area, sector)
    :write(area, :program(at, _)) => :program(area, at)
    :trial(board, _) => :trial(board)
  }
}

// Brings the power back and lets the main board recover, and then tries cutting that recovery too.
fn Rig.power_up(edit self, cuts_left: Int) -> (Outcome, Tally) {
  claim if result.0.ending is not :unsafe(_) and result.1.unsafe == 0 { every_waking_was_safe() }

  asleep = @machine.checkpoint()
  outcome = @wake()
  log = @machine.take_log()
  if cuts_left == 0 { return (outcome, Tally {}) }

  @machine.go_back(asleep)
  (outcome, tally_cuts(@cut_everywhere(log, cuts_left)))
}

fn Rig.wake(edit self) -> Outcome {
  // A run is safe only if the machine is, both when it wakes and when it has recovered.
  claim before Rig.finish(_) { Rig.find_hazard called }
  claim if result.ending is not :unsafe(_) {
    Rig.find_hazard never returned some(_)
      and last Rig.finish returned ending
      and ending == result.ending
  }

  @machine.power_cycle()
  woke = @versions()
  first_action = @pending_action()
  hazard = @find_hazard()
  var ending = @finish()
  if hazard is some(found) { ending = :unsafe(found) }
  Outcome { woke, first_action, ending }
}

// Runs the main board until it has nothing left to do, and returns whether it got there.
fn Rig.recover(edit self) -> Bool {
  claim if result {
    last updater.resume returned _ and last Rig.pending_action returned none
  }

  for _ in 0..=progress.max_tries {
    with Boards, JournalFlash = edit @machine { updater.resume() } catch e {
      if e is not PowerCut(_) { return false }
      @machine.power_cycle()
      continue
    }

    return @pending_action() is none
  }

  false
}

// Judges where the boards end up, after one more power cut to show that it lasts.
fn Rig.finish(edit self) -> Ending {
  claim before Rig.find_hazard(_) {
    after Rig.recover(_) returned _ { Machine.power_cycle called }
  }

  claim if result is not :unsafe(_) {
    Rig.recover returned true and last Rig.find_hazard returned none
  }

  claim if result is :all_old {
    last Rig.versions returned some(found) and found == @change.running
  }

  claim if result is :all_new {
    last Rig.versions returned some(found) and found == @change.target and @machine.fault is none
  }

  if not @recover() { return :unsafe(:unfinished) }
  @machine.power_cycle()
  if @find_hazard() is some(hazard) { return :unsafe(hazard) }
  versions = @versions()
  if versions == @change.running { return :all_old }
  if versions == @change.target and @machine.fault is none { return :all_new }
  :unsafe(:wrong_ending)
}

// Judges a machine that has just been powered up.
fn Rig.find_hazard(edit self) -> Hazard? {
  claim last Rig.observe returned seen and (result is none) == seen.is_safe(@change, @table)

  @observe().find_hazard(@change, @table)
}

// Presses Start, before anything is repaired.
fn Rig.observe(edit self) -> Observation {
  claim last wash.press_start returned has_started and result.has_washed == has_started

  washes_before = @machine.wash_count
  _ = with Boards, Drum = edit @machine { wash.press_start(@table) }

  var has_passed_trial = [false; board_count], has_old_image = [false; board_count]
  for at, board in Board.all {
    has_passed_trial[at] = @machine.has_passed_trial(board)
    held = with Boards = edit @machine { Boards.inspect(board, old_slots[at]) }
    has_old_image[at] = held?.version == @change.running[at]
  }

  has_washed = @machine.wash_count > washes_before
  Observation { versions: @versions(), has_washed, has_passed_trial, has_old_image }
}

fn Rig.versions(edit self) -> Combination? {
  with Boards = edit @machine { roll_call.ask_versions() }
}

fn Rig.pending_action(edit self) -> Action? {
  :journal(open) = (with JournalFlash = edit @machine { journal.load() }) else return none
  action = open.progress.next_action()
  if action is :finished { none } else { action }
}
