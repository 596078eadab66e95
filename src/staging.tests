import ./journal { JournalFlash }
import ./samples

test "staging fills the spare slots and opens the journal, and switches nothing" {
  var machine = samples.new_machine()
  scheme = samples.scheme_from(1)
  samples.begin(edit machine, scheme, 1)
  expect samples.wake(edit machine) == samples.versions(1)
  with Boards, JournalFlash = edit machine {
    expect Boards.inspect(:radio, :b) == scheme.steps[0].new
    expect journal.load() is :journal(open) and open.old_slots == [:a, :b, :a, :b]
  }
}

test "an update that doesn't fit the machine is refused before any write" {
  var machine = samples.new_machine()
  expect samples.begin(edit machine, samples.scheme_from(2), 2) fails :wrong_version(:radio)
  expect samples.begin(edit machine, samples.scheme_from(1), 2) fails :wrong_image(:radio)
  expect machine.take_log().is_empty()

  samples.begin(edit machine, samples.scheme_from(1), 1)
  _ = machine.take_log()
  expect samples.begin(edit machine, samples.scheme_from(1), 1) fails :update_in_progress
  expect machine.take_log().is_empty()
}

test "the journal isn't opened if an image doesn't read back"
    with Boards, JournalFlash = samples.new_machine() {
  Boards.inspect.answer_next(none)
  expect begin(samples.scheme_from(1), samples.contents(1)) fails :not_stored(:radio)
  expect journal.load() is :nothing
}
