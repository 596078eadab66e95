import ./boards { Version }

const factory = Version { major: 1, minor: 0 }
const upgrade = Version { major: 2, minor: 0 }

// The motor boots slot a, and has a new image in slot b.
fn staged_machine() -> Machine {
  var machine = Machine.new([factory; 4], [:a, :b, :a, :b], [3; 4])
  machine.program(:motor, :b, bootloader.image_start, "new")
  machine.program(:motor, :b, 0, bootloader.header(Image.describe(upgrade, "new") else panic("")))
  machine
}

fn motor_version(machine: Machine) -> Version? { machine.running(:motor)?.image.version }

test "a trial lasts until the power fails, and a selection lasts for good" {
  var machine = staged_machine()
  expect machine.running(:display)?.slot == :b
  expect machine.trial_boot(:motor, :b) and motor_version(machine) == upgrade
  machine.power_cycle()
  expect motor_version(machine) == factory
  machine.select(:motor, :b)
  machine.power_cycle()
  expect motor_version(machine) == upgrade
}

test "a flawed image or an empty slot doesn't pass its trial" {
  var machine = staged_machine()
  expect not machine.trial_boot(:heater, :b)
  machine.fault = Fault { board: :motor, flaw: :fails_self_test }
  expect not machine.trial_boot(:motor, :b) and motor_version(machine) == factory
  machine.fault = Fault { board: :motor, flaw: :trips_power }
  expect machine.trial_boot(:motor, :b) fails PowerCut {}
  expect not machine.has_passed_trial(:motor)
}

test "a board whose selected slot is damaged doesn't boot" {
  var machine = staged_machine()
  machine.tear(:slot(:motor, :a), :erase(0), each(Tear.early, :scattered), 0)
  machine.power_cycle()
  expect machine.running(:motor) is none
}

test "going back undoes every write, and replaying redoes them" (
  writes: [(Board, Slot, Bool)],
  tear: Tear,
) {
  var machine = staged_machine()
  _ = machine.take_log()
  (before, start) = (copy machine, machine.checkpoint())
  for (board, slot, is_erase) in writes {
    if is_erase { machine.erase(board, slot, 0) } else { machine.select(board, slot) }
  }

  log = machine.take_log()
  after = copy machine
  machine.tear(:slot(:motor, :b), :erase(0), tear, 0)
  machine.go_back(start)
  expect machine == before

  for event in log { machine.replay(event) }
  machine.power_cycle()
  expect machine == after
}
