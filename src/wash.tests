import ./boards { Board, Version }
import ./bootloader { Slot }
import ./bus { Boards }
import ./machine { Machine }
import ./samples

const known = Version { major: 1, minor: 0 }

fn washes(take machine: Machine) -> Bool {
  has_started = with Boards, Drum = edit machine { press_start(samples.table_of(known)) }
  expect machine.wash_count == Int(has_started)
  has_started
}

test "a wash starts when all the boards can talk" {
  expect washes(Machine.new([known; 4], [Slot.a; 4], [1; 4]))
}

test "no wash starts if any board has a version that the table lacks" {
  var versions = [known; 4]
  versions[each(0..4)].patch = 1
  expect not washes(Machine.new(versions, [Slot.a; 4], [1; 4]))
}

test "no wash starts if any board didn't boot" {
  var machine = Machine.new([known; 4], [Slot.a; 4], [1; 4])
  with Boards = edit machine { Boards.select(each(Board.all), :b) }
  expect not washes(machine)
}
