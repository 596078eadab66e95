import ./boards { Board }
import ./bootloader { Slot }
import ./bus { PowerCut }
import ./flash { Write }
import ./image { Image }
import ./machine { Event, Fault, Machine }
import ./progress { Mark, Progress }
import ./samples { fit_new_board, reflash_selected_slot, silence, spare_slot, staged }

fn count_old_images(edit machine: Machine) -> Int {
  with Boards = edit machine {
    Board.all.sum(board => Slot.all.count(slot => Boards.inspect(board, slot)?.version.major == 1))
  }
}

fn switches(edit machine: Machine) -> List<Board> {
  machine.take_log().filter_map(event => {
    if event is :write(:selector(board), :program(_, _)) { board } else { none }
  })
}

test "the boards switch in order, and then the old images go" {
  var machine = staged()
  samples.resume(edit machine)
  expect switches(edit machine) == [:radio, :display, :motor, :heater]
  expect samples.wake(edit machine) == samples.versions(2)
  expect count_old_images(edit machine) == 0

  samples.resume(edit machine)
  expect machine.take_log().is_empty()
}

test "a board with no new image is left alone" {
  var machine = staged(stays: [:display])
  samples.resume(edit machine)
  expect switches(edit machine) == [:radio, :motor, :heater]
  expect count_old_images(edit machine) == 1
}

test "after a failed trial, the boards switch back in reverse" {
  var machine = staged()
  machine.fault = Fault { board: :motor, flaw: :fails_self_test }
  samples.resume(edit machine)
  expect switches(edit machine) == [:radio, :display, :display, :radio]
  expect samples.wake(edit machine) == samples.versions(1)
  expect count_old_images(edit machine) == 4
}

test "an image that trips the power gets two tries" {
  var machine = staged()
  machine.fault = Fault { board: each(Board.all), flaw: :trips_power }
  for _ in 0..2 {
    expect samples.resume(edit machine) fails PowerCut {}
    machine.power_cycle()
  }

  samples.resume(edit machine)
  expect samples.wake(edit machine) == samples.versions(1)
}

test "stray marks don't get an old image erased" {
  var damaged = staged(), misleading = staged()
  samples.add_stray_marks(edit damaged, [:heater_confirmed])
  samples.add_stray_marks(edit misleading, samples.all_confirmed)
  expect samples.resume(edit damaged) fails :damaged_journal
  expect samples.resume(edit misleading) fails :boards_disagree
  expect damaged.take_log().is_empty() and misleading.take_log().is_empty()
}

test "a stray mark doesn't get a board switched out of turn" {
  var machine = staged()
  samples.add_stray_marks(edit machine, samples.all_confirmed[..each(1..=3)])
  expect samples.resume(edit machine) fails :boards_disagree
  expect machine.take_log().is_empty()
}

// The first boards in the order have been switched and confirmed, and then the power has failed.
fn confirmed(count: Int, stays: [Board] = []) -> Machine {
  var machine = staged(stays)
  start = machine.checkpoint()
  samples.resume(edit machine)
  log = machine.take_log()
  machine.go_back(start)
  for event in log {
    open = with JournalFlash = edit machine { journal.load() }
    if open is :journal(found) and found.progress.confirmed == count { break }
    machine.replay(event)
  }

  machine.power_cycle()
  machine
}

// The boards' major versions, in switching order.
fn wake_in_order(edit machine: Machine) -> List<u16>? {
  versions = try samples.wake(edit machine)
  samples.order.map(board => versions[Int(board)].major)
}

test "a stray mark doesn't get a board switched back out of turn" {
  // Motor has failed its trial and been restored. The last mark wrongly says that display has too.
  var machine = confirmed(2)
  samples.add_stray_marks(edit machine, [
    :motor_tried,
    :retreating,
    :first_settled,
    :second_settled,
  ])
  expect samples.resume(edit machine) fails :boards_disagree
  expect wake_in_order(edit machine) == [2, 2, 1, 1]
}

test "a retreat revives a confirmed board whose new image has been damaged" {
  var machine = confirmed(2)
  samples.add_stray_marks(edit machine, [:motor_tried, :retreating])
  with Boards = edit machine { Boards.erase(:radio, :b, 0) }
  expect samples.wake(edit machine) is none
  samples.resume(edit machine)
  expect samples.wake(edit machine) == samples.versions(1)
}

test "a board isn't switched back to an old image that has been damaged" {
  var machine = confirmed(2)
  machine.fault = Fault { board: :motor, flaw: :fails_self_test }
  machine.tear(:slot(:radio, :a), :program(bootloader.image_start, [0]), :early, 0)
  expect samples.resume(edit machine) fails :old_image_lost
  expect wake_in_order(edit machine) == [2, 1, 1, 1]
}

test "a board isn't switched to firmware that the scheme doesn't name" {
  var machine = confirmed(1)
  samples.install(edit machine, :display, :a, 7)
  samples.resume(edit machine)
  expect wake_in_order(edit machine) == [1, 1, 1, 1]
}

type SwitchCount = Int where 0 <= it <= 4

// The claim in damage.stet leaves out a run that panics, and has no bytes in its slots.
test "whatever the marks and the spare slots hold, the boards stay on the safe order" (
  switched: SwitchCount,
  history: [Mark],
  spares: [(Board, u16?)],
  fault: Fault?,
) {
  var machine = staged()
  machine.fault = fault
  for board in samples.order[..switched] {
    spare = spare_slot(machine, board)
    with Boards = edit machine { Boards.select(board, spare) }
  }

  var told = Progress {}
  for mark in history {
    if not told.allows(mark) { continue }
    samples.add_stray_mark_at(edit machine, told.place_of(mark))
    told = told.after(mark)
  }

  for (board, other_major) in spares {
    spare = spare_slot(machine, board)
    with Boards = edit machine { Boards.erase(board, spare, 0) }
    if other_major is some(major) { samples.install(edit machine, board, spare, major) }
  }

  _ = machine.take_log()
  start = machine.checkpoint()
  samples.resume(edit machine) catch _ {}
  log = machine.take_log()
  machine.go_back(start)
  for event in log {
    machine.replay(event)
    expect wakes_on_safe_order(edit machine)
  }
}

fn wakes_on_safe_order(edit machine: Machine) -> Bool {
  wake_in_order(edit machine) is some(majors)
    and majors.all(major => major is 1 | 2)
    and majors.reversed().is_sorted()
}

test "an update waits while a board runs a version that the scheme doesn't name" {
  heater_stays = each(true, false)
  var machine = staged(stays: if heater_stays { [:heater] } else { [] })
  reflash_selected_slot(edit machine, :heater, 7)
  expect samples.resume(edit machine) fails :unplanned_version
  expect machine.take_log().is_empty()

  reflash_selected_slot(edit machine, :heater, 1)
  samples.resume(edit machine)
  expect wake_in_order(edit machine) == [2, 2, 2, if heater_stays { 1 } else { 2 }]
}

test "the old images are kept while a board with no new image is silent" {
  var machine = staged(stays: [:heater])
  silence(edit machine, :heater)
  expect samples.resume(edit machine) fails :boards_disagree
  expect count_old_images(edit machine) == 3

  reflash_selected_slot(edit machine, :heater, 1)
  samples.resume(edit machine)
  expect wake_in_order(edit machine) == [2, 2, 2, 1] and count_old_images(edit machine) == 1
}

// Returns what the main board would go on to do, through any cuts that an image causes.
fn events_ahead(take machine: Machine) -> List<Event> {
  for _ in 0..=progress.max_tries {
    samples.resume(edit machine) catch PowerCut(_) {}
    machine.power_cycle()
  }

  machine.take_log()
}

test "an unplanned version stops an update or a retreat at any point" {
  var machine = staged(stays: [:display])
  faults: List<Fault?> = [
    none,
    Fault { board: :heater, flaw: :fails_self_test },
    Fault { board: :heater, flaw: :trips_power },
  ]
  machine.fault = faults[each(0..3)]
  board = each(Board.all)
  for event in events_ahead(machine) {
    var changed = copy machine
    reflash_selected_slot(edit changed, board, 7)
    expect samples.resume(edit changed) fails :unplanned_version
    expect changed.take_log().is_empty()

    machine.replay(event)
    machine.power_cycle()
  }
}

test "a confirmed board that stops answering starts a retreat" {
  var machine = confirmed(2)
  silence(edit machine, :radio)
  samples.resume(edit machine)
  expect switches(edit machine) == [:display, :radio]
  expect samples.wake(edit machine) == samples.versions(1)

  samples.begin(edit machine, samples.scheme_from(1), 1)
  samples.resume(edit machine)
  expect samples.wake(edit machine) == samples.versions(2)
}

fn progress_of(edit machine: Machine) -> Progress {
  found = with JournalFlash = edit machine { journal.load() }
  :journal(open) = found else panic("it was staged")
  open.progress
}

// The machine ends on its old versions, even if the power fails before any event on the way.
fn expect_full_retreat(take machine: Machine) {
  log = events_ahead(machine)
  expect not log.is_empty()
  for event in log {
    cut = machine.checkpoint()
    machine.power_cycle()
    samples.resume(edit machine)
    expect samples.wake(edit machine) == samples.versions(1)
    expect progress_of(edit machine).next_action() is :finished
    machine.go_back(cut)
    machine.replay(event)
  }
}

test "whichever confirmed boards die before the last confirmation, the old images bring them back" {
  var machine = staged(stays: if each(false, true) { [each(Board.all)] } else { [] })
  dies = [each(false, true), each(false, true), each(false, true)]
  for event in events_ahead(machine) {
    machine.replay(event)
    count = progress_of(edit machine).confirmed
    if count == board_count { break }

    majors = wake_in_order(edit machine) else panic("nothing has died yet")
    var damaged = copy machine
    for at, board in samples.order[..count] {
      if dies[at] and majors[at] == 2 { silence(edit damaged, board) }
    }

    if samples.wake(edit damaged) is none { expect_full_retreat(damaged) }
  }
}

test "a board that dies after the last confirmation halts the update" {
  var machine = confirmed(4)
  silence(edit machine, each(Board.all))
  expect samples.resume(edit machine) fails :boards_disagree
  expect machine.take_log().is_empty()
}

test "a dead board starts no retreat while another contradicts the journal or the scheme" {
  var machine = confirmed(2)
  (dead, replaced) = each((Board.radio, Board.display), (Board.display, Board.radio))
  silence(edit machine, dead)

  reflash_selected_slot(edit machine, replaced, 7)
  expect samples.resume(edit machine) fails :unplanned_version
  expect machine.take_log().is_empty()

  reflash_selected_slot(edit machine, replaced, 1)
  expect samples.resume(edit machine) fails :boards_disagree
  expect machine.take_log().is_empty()
}

test "a retreat goes past a motor that runs its old version from its other slot, and revives radio" {
  var machine = confirmed(2)
  silence(edit machine, :radio)
  fit_new_board(edit machine, :motor, :b, 1)
  samples.resume(edit machine)
  expect switches(edit machine) == [:display, :radio]
  expect samples.wake(edit machine) == samples.versions(1)

  samples.begin(edit machine, samples.scheme_from(1), 1)
  samples.resume(edit machine)
  expect samples.wake(edit machine) == samples.versions(2)
}

// A refitted board has only its old version, in what the journal calls its new slot.
type Mishap = unharmed | dead | spare_erased | refitted

test "a retreat ends all old exactly when each board runs its old version or can go back to it" {
  count = each(0..board_count)
  stays: List<Board> = if each(false, true) { [each(Board.all)] } else { [] }
  var machine = confirmed(count, stays)
  samples.add_stray_marks(edit machine, [:retreating])

  unused = samples.new_machine()
  var can_end = true, refitted = List<Board>()
  for at, board in samples.order {
    (spare, has_switched) = (spare_slot(machine, board), at < count and not stays.has(board))
    mishap = each(Mishap.all)
    if mishap == (if has_switched { :spare_erased } else { :dead }) { can_end = false }
    match mishap {
      :unharmed => {}
      :dead => silence(edit machine, board)
      :spare_erased => machine.replay(:write(:slot(board, spare), :erase(0)))
      :refitted => {
        fit_new_board(edit machine, board, spare_slot(unused, board), 1)
        refitted.push(board)
      }
    }
  }

  var ahead = copy machine
  if can_end {
    expect_full_retreat(machine)
    samples.resume(edit ahead)
  } else {
    expect samples.resume(edit ahead) fails :old_image_lost | :boards_disagree
  }

  // Either way, a machine that works goes on working, and a refitted board is left alone.
  for event in ahead.take_log() {
    if event is :write(:selector(board) | :slot(board, _), _) { expect not refitted.has(board) }
    was_working = wakes_on_safe_order(edit machine)
    machine.replay(event)
    if was_working { expect wakes_on_safe_order(edit machine) }
  }
}

// A machine whose radio goes silent, or comes up on another version, during a trial boot.
type FickleRadio { machine: Machine, major: u16? }

FickleRadio is Boards {
  fn running(self, board: Board) -> Running? {
    with Boards = copy @machine { Boards.running(board) }
  }

  fn inspect(self, board: Board, slot: Slot) -> Image? {
    with Boards = copy @machine { Boards.inspect(board, slot) }
  }

  fn select(edit self, board: Board, slot: Slot) {
    with Boards = edit @machine { Boards.select(board, slot) }
  }

  fn erase(edit self, board: Board, slot: Slot, sector: Size) {
    with Boards = edit @machine { Boards.erase(board, slot, sector) }
  }

  fn program(edit self, board: Board, slot: Slot, at: Size, bytes: [u8]) {
    with Boards = edit @machine { Boards.program(board, slot, at, bytes) }
  }

  fn trial_boot(edit self, board: Board, slot: Slot) -> Bool fails PowerCut {
    silence(edit @machine, :radio)
    if @major is some(major) { reflash_selected_slot(edit @machine, :radio, major) }
    with Boards = edit @machine { Boards.trial_boot(board, slot) }
  }
}

FickleRadio is JournalFlash {
  fn read(self, at: Size, edit into: [u8]) {
    with JournalFlash = copy @machine { JournalFlash.read(at, edit into) }
  }

  fn write(edit self, write: Write) {
    with JournalFlash = edit @machine { JournalFlash.write(write) }
  }
}

test "a confirmed board that dies during the last trial starts a retreat" {
  var fickle = FickleRadio { machine: confirmed(3), major: none }
  with Boards, JournalFlash = edit fickle { resume() }
  expect samples.wake(edit fickle.machine) == samples.versions(1)
}

test "an unplanned version that turns up during a trial stops the switch" {
  var fickle = FickleRadio { machine: confirmed(3), major: 7 }
  with Boards, JournalFlash = edit fickle { expect resume() fails :unplanned_version }
  expect wake_in_order(edit fickle.machine) == [7, 2, 2, 1]
}
