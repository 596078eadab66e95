import ./journal { JournalFlash }
import ./machine { Event, Fault, Machine }
import ./progress
import ./samples { NamedMark }
import ./wash { Drum }

test "staging fills the spare slots and opens the journal, and switches nothing" {
  var machine = samples.new_machine()
  scheme = samples.scheme_from(1)
  samples.begin(edit machine, scheme, 1)
  expect samples.wake(edit machine) == samples.versions(1)
  with Boards, JournalFlash = edit machine {
    expect Boards.inspect(:radio, :b) == scheme.steps[0].new
    expect journal.load() is :journal(open) and open.old_slots == [:a, :b, :a, :b]
  }
}

test "an update that doesn't fit the machine is refused before any write" {
  var machine = samples.new_machine()
  expect samples.begin(edit machine, samples.scheme_from(2), 2) fails :wrong_version(:radio)
  expect samples.begin(edit machine, samples.scheme_from(1), 2) fails :wrong_image(:radio)
  expect machine.take_log().is_empty()

  samples.begin(edit machine, samples.scheme_from(1), 1)
  _ = machine.take_log()
  expect samples.begin(edit machine, samples.scheme_from(1), 1) fails :update_in_progress
  expect machine.take_log().is_empty()
}

test "the journal isn't opened if an image doesn't read back"
    with Boards, JournalFlash = samples.new_machine() {
  Boards.inspect.answer_next(none)
  table = samples.table_for(samples.order)
  expect begin(samples.scheme_from(1), samples.contents(1), table) fails :not_stored(:radio)
  expect journal.load() is :nothing
}

// The sample update is staged and only radio has switched, so its spare slot has its old image.
fn half_updated() -> Machine {
  var machine = samples.staged()
  with Boards = edit machine { Boards.select(:radio, :b) }
  _ = machine.take_log()
  machine
}

// A radio update that was made for the versions of `half_updated`.
fn radio_update() -> Scheme {
  var steps = samples.scheme_from(1, stays: Board.all).steps
  steps[0] = samples.scheme_from(2).steps[0]
  Scheme { steps }
}

fn offer_radio_update(edit machine: Machine) { samples.begin(edit machine, radio_update(), 2) }

test "impossible marks don't let the next update erase an old image" {
  var machine = half_updated()
  samples.add_stray_marks(edit machine, [:radio_tried, :radio_confirmed, :heater_confirmed])
  expect offer_radio_update(edit machine) fails :damaged_journal
  expect machine.take_log().is_empty()
}

test "a damaged head doesn't let the next update erase an old image" {
  var machine = half_updated()
  samples.add_stray_marks(edit machine, [:radio_tried, :radio_confirmed])
  machine.tear(:journal, :program(each(0, journal.slots_at), [0, 0]), :early, 0)
  expect offer_radio_update(edit machine) fails :damaged_journal
  expect machine.take_log().is_empty()
}

fn mark_as_ended(edit machine: Machine, has_retreated: Bool) {
  ending: List<NamedMark> = if has_retreated {
    [:retreating, :first_settled]
  } else {
    samples.all_confirmed + [:first_settled, :second_settled, :third_settled, :fourth_settled]
  }

  samples.add_stray_marks(edit machine, [NamedMark.radio_tried] + ending)
}

test "marks that wrongly say that an update has ended don't let the next one erase an old image" {
  var machine = half_updated()
  mark_as_ended(edit machine, has_retreated: each(true, false))
  expect offer_radio_update(edit machine) fails :boards_disagree
  expect machine.take_log().is_empty()
}

test "no set of marks lets the next update erase an old image" {
  var machine = half_updated()
  start = machine.checkpoint()
  for chosen in 0..1 << progress.mark_count {
    for place in 0..progress.mark_count {
      if (chosen >> place) & 1 == 1 { samples.add_stray_mark_at(edit machine, place) }
    }

    with Boards, JournalFlash = edit machine {
      expect refuse_if_journal_is_needed(roll_call.ask_all()) fails _
    }

    machine.go_back(start)
  }
}

test "an update is refused if any board didn't boot" {
  var machine = samples.new_machine()
  board = each(Board.all)
  samples.silence(edit machine, board)
  expect samples.begin(edit machine, samples.scheme_from(1), 1) fails :wrong_version(board)
  expect machine.take_log().is_empty()
}

test "a machine whose table lacks the new versions still washes after it's offered them" {
  var machine = samples.new_machine()
  table = samples.table_of(samples.versions(1)[0])
  expect samples.begin(edit machine, samples.scheme_from(1), 1, table) fails :outdated_table
  samples.resume(edit machine)
  with Boards, Drum = edit machine { expect wash.press_start(table) }
  expect machine.take_log().is_empty()
}

test "an update is refused exactly when the table lacks a pair that it starts on or reaches" {
  (is_radio_new, is_motor_new) = (each(false, true), each(false, true))
  motor_stays = each(false, true)
  scheme = samples.scheme_from(1, stays: if motor_stays { [:motor] } else { [] })
  table = samples.table_without([((:radio, is_radio_new), (:motor, is_motor_new))])
  var machine = samples.new_machine()

  // Radio switches first, so its old version never meets the new motor.
  if not is_motor_new or (is_radio_new and not motor_stays) {
    expect samples.begin(edit machine, scheme, 1, table) fails :outdated_table
    expect machine.take_log().is_empty()
  } else {
    samples.begin(edit machine, scheme, 1, table)
    samples.resume(edit machine)
    with Boards, Drum = edit machine { expect wash.press_start(table) }
  }
}

fn offer(edit machine: Machine, offered: [u8], table: Table = samples.table_of(none)) -> Scheme {
  with Boards, JournalFlash = edit machine {
    begin_from_bundle(offered, samples.contents(1), table)
  }
}

// The sample update, for a machine on which one board already runs its new version.
fn scheme_with_new(board: Board) -> Scheme {
  var steps = samples.scheme_from(1, stays: [board]).steps
  for edit step in steps {
    if step.board == board { step.old_version = samples.change.target[0] }
  }

  Scheme { steps }
}

test "a machine takes its own scheme from a bundle, and writes just what it would for that alone" {
  own = samples.scheme_from(1)
  var schemes = Board.all.map(scheme_with_new)
  schemes.insert(each(0..=4), own)
  var machine = samples.new_machine(), alone = samples.new_machine()
  expect offer(edit machine, bundle.encode(schemes)) == own
  samples.begin(edit alone, own, 1)
  expect machine.take_log() == alone.take_log()
}

test "a bundle is refused before any write unless it's whole, and exactly one scheme matches" {
  var machine = samples.new_machine()
  own = samples.scheme_from(1)
  others = Board.all.map(scheme_with_new)
  expect offer(edit machine, bundle.encode([])) fails :no_scheme
  expect offer(edit machine, bundle.encode(others)) fails :no_scheme
  for second in [own, samples.scheme_from(1, stays: [:motor])] {
    expect offer(edit machine, bundle.encode([own] + others + [second])) fails :several_schemes
  }

  var damaged = bundle.encode([own] + others)
  damaged[damaged.size - 10] ^= 1
  expect offer(edit machine, damaged) fails :damaged_bundle
  expect offer(edit machine, own.encode()) fails :damaged_bundle
  expect machine.take_log().is_empty()
}

test "a bundle is refused before any write if a board is silent" {
  var machine = samples.new_machine()
  board = each(Board.all)
  samples.silence(edit machine, board)
  expect offer(edit machine, bundle.encode([samples.scheme_from(1)])) fails :silent_board
  expect machine.take_log().is_empty()
}

test "a half-updated machine refuses a bundle, even one that has a scheme for its versions" {
  var machine = half_updated()
  schemes = [samples.scheme_from(1), scheme_with_new(:radio)]
  expect schemes[1].starts_on(try samples.wake(edit machine))
  offered = bundle.encode(schemes[..each(1, 2)])
  expect offer(edit machine, offered) fails :update_in_progress

  start = machine.checkpoint()
  samples.add_stray_marks(edit machine, [:radio_tried, :radio_confirmed, :heater_confirmed])
  expect offer(edit machine, offered) fails :damaged_journal
  machine.go_back(start)
  mark_as_ended(edit machine, has_retreated: true)
  expect offer(edit machine, offered) fails :boards_disagree
  expect machine.take_log().is_empty()
}

test "a bundle's scheme is refused for an outdated table or a wrong image, as it is alone" {
  var machine = samples.new_machine()
  outdated = samples.table_of(samples.versions(1)[0])
  expect offer(
    edit machine,
    bundle.encode([samples.scheme_from(1)]),
    outdated,
  ) fails :outdated_table

  var steps = samples.scheme_from(1).steps
  steps[0].new = samples.scheme_from(2).steps[0].new
  expect offer(edit machine, bundle.encode([Scheme { steps }])) fails :wrong_image(:radio)
  expect machine.take_log().is_empty()
}

// The sample update has gone through, or has been undone after its last trial.
fn after_update(has_retreated: Bool) -> Machine {
  var machine = samples.staged()
  if has_retreated {
    machine.fault = Fault { board: :heater, flaw: :fails_self_test }
  }

  samples.resume(edit machine)
  machine.fault = none
  _ = machine.take_log()
  machine
}

test "a machine that's repaired after an update takes the next" {
  var machine = after_update(has_retreated: false)
  samples.fit_new_board(edit machine, :radio, :a, 2, samples.contents(1)[Int(Board.radio)])
  samples.begin(edit machine, samples.scheme_from(2), 2)
  samples.resume(edit machine)
  expect samples.wake(edit machine) == samples.versions(3)
}

test "a machine that's repaired after a retreat takes its scheme from a bundle" {
  var machine = after_update(has_retreated: true)
  samples.fit_new_board(edit machine, :radio, :b, 1)
  expect offer(edit machine, bundle.encode([samples.scheme_from(1)])) == samples.scheme_from(1)
  samples.resume(edit machine)
  expect samples.wake(edit machine) == samples.versions(2)
}

// What a slot may hold. `rebuilt` has the sample update's new version, but isn't its image.
type Held = nothing | old_version | new_image | rebuilt | unplanned

fn put(edit machine: Machine, board: Board, slot: Slot, held: Held) {
  match held {
    :nothing => with Boards = edit machine { Boards.erase(board, slot, 0) }
    :old_version => samples.install(edit machine, board, slot, 1)
    :new_image => samples.install(edit machine, board, slot, 2, samples.contents(1)[Int(board)])
    :rebuilt => samples.install(edit machine, board, slot, 2)
    :unplanned => samples.install(edit machine, board, slot, 7)
  }
}

// Offers an update to 3.0 from whatever the boards run, and returns any refusal and the writes.
fn offer_next(take machine: Machine, is_bundled: Bool) -> (Refusal?, List<Event>) {
  var steps = samples.scheme_from(2).steps
  for edit step in steps {
    answer = with Boards = edit machine { Boards.running(step.board) }
    if answer is some(running) { step.old_version = running.image.version }
  }

  _ = machine.take_log()
  (next, contents, table) = (Scheme { steps }, samples.contents(2), samples.table_of(none))
  with Boards, JournalFlash = edit machine {
    if is_bundled {
      _ = begin_from_bundle(bundle.encode([next]), contents, table)
    } else {
      begin(next, contents, table)
    }
  } catch refusal {
    return (refusal, machine.take_log())
  }

  (none, machine.take_log())
}

test "whatever board is fitted, an ended update is as good as none unless it may be unfinished" {
  var machine = samples.staged(stays: [:heater])
  :journal(open) = (with JournalFlash = edit machine { journal.load() }) else panic("it's staged")
  (has_retreated, switched, are_old_images_kept) =
    (each(false, true), each(0..=3), each(false, true))
  mark_as_ended(edit machine, has_retreated)

  // For each step: whether its board boots its new slot, and what its old and new slots hold.
  var states = [(false, Held.old_version, Held.new_image); board_count]
  for edit state in states[..switched] {
    state = (true, if are_old_images_kept { :old_version } else { :nothing }, :new_image)
  }

  states[each(0..board_count)] = (each(false, true), each(Held.all), each(Held.all))
  for at, (boots_new_slot, in_old_slot, in_new_slot) in states {
    (board, old_slot) = (samples.order[at], open.old_slots[at])
    put(edit machine, board, old_slot, in_old_slot)
    put(edit machine, board, old_slot.other(), in_new_slot)
    if boots_new_slot {
      with Boards = edit machine { Boards.select(board, old_slot.other()) }
    }
  }

  is_bundled = each(false, true)
  outcome = offer_next(machine, is_bundled)
  updated = states[..3]
  is_borne_out = not has_retreated and updated.all(state => state is (true, _, :new_image))
  if updated.has((true, :old_version, :new_image)) and not is_borne_out {
    expect outcome.0 == :boards_disagree and outcome.1.is_empty()
  } else {
    for sector in 0..2 { machine.replay(:write(:journal, :erase(sector))) }
    expect outcome == offer_next(machine, is_bundled)
  }
}

test "a return to the old versions can be offered again, wherever its staging is cut" {
  var machine = after_update(has_retreated: false), steps = samples.scheme_from(0).steps
  for edit step in steps { step.old_version = samples.change.target[0] }
  var uncut = copy machine
  samples.begin(edit uncut, Scheme { steps }, 0)
  for event in uncut.take_log() {
    var cut = copy machine
    samples.begin(edit cut, Scheme { steps }, 0)
    samples.resume(edit cut)
    expect samples.wake(edit cut) == samples.versions(1)
    machine.replay(event)
  }
}

test "a switched board that is slow to answer doesn't lose its old image to stray marks" {
  var machine = half_updated()
  mark_as_ended(edit machine, has_retreated: each(false, true))
  with Boards, JournalFlash = edit machine {
    for _ in 0..each(1..=board_count) { Boards.running.answer_next(none) }
    expect begin(radio_update(), samples.contents(2), samples.table_of(none)) fails _
  }

  expect machine.take_log().is_empty()
}
