fn marks_at(places: [Int]) -> [u8; mark_count] {
  var marks = [blank; mark_count]
  for place in places { marks[place] = 0 }
  marks
}

fn action_at(places: [Int]) -> Action? { read(marks_at(places)).map(found => found.next_action()) }

test "what the main board does about the marks that it finds" {
  expect action_at([]) == :try_new(0)
  expect action_at([0, 2, 3]) == :try_new(1)
  expect action_at([0, 2, 3, 4]) == :give_up
  expect action_at([0, 2, 3, 12]) == :restore_old(1)
  expect action_at([0, 2, 3, 12, 13]) == :restore_old(0)
  expect action_at([0, 2, 3, 12, 13, 14]) == :finished
  expect action_at([2, 5, 8, 11]) == :erase_old(0)
  expect action_at([2, 5, 8, 11, 13, 14, 15, 16]) == :finished
}

test "marks that no update could have left are refused" {
  expect action_at([11]) is none
  expect action_at([1]) is none
  expect action_at([2, 5, 8, 13]) is none
  expect action_at([2, 5, 8, 11, 12]) is none
  expect action_at([12, 13, 14]) is none
}

// Writes each mark that's allowed next, whole or torn, and so follows every history of an update.
fn follow_every_history(marks: [u8; mark_count], progress: Progress, byte: u8) {
  expect read(marks) == progress
  for mark in Mark.all.filter(mark => progress.allows(mark)) {
    var written = marks
    expect written[progress.place_of(mark)] == blank
    written[progress.place_of(mark)] = byte
    follow_every_history(written, progress.after(mark), byte)
  }
}

test "every history reads back from its marks" {
  follow_every_history([blank; mark_count], Progress {}, each(0, 0x7f, 0xfe))
}
