import ./boards { Version }
import ./flash { Tear }
import ./planner

// Takes `writes_left` more writes, tears the next, and ignores the rest.
type FadingFlash {
  cells: List<u8> = List.filled(flash_size, blank),
  writes_left: Int = 99,
  tear: Tear = :early,
}

FadingFlash is JournalFlash {
  fn read(self, at: Size, edit into: [u8]) { into.copy_from(@cells[at..at + into.size]) }

  fn write(edit self, write: Write) {
    if @writes_left > 0 { write.apply(edit @cells) }
    if @writes_left == 0 { write.apply_torn(edit @cells, @tear, 0) }
    @writes_left -= 1
  }
}

with JournalFlash = FadingFlash {}

fn scheme_from(major: u16) -> Scheme {
  planner.make_scheme(
    [:radio, :motor, :heater, :display],
    [Version { major, minor: 0 }; 4],
    [none; 4],
  )
}

test "a journal reads back as it was written" (old_slots: [Slot; 4]) {
  expect load() is :nothing
  start(scheme_from(1), old_slots)
  var now = Progress {}
  for new in [Mark.trying, :confirmed, :trying, :retreating, :settled] {
    mark(edit now, new)
    expect load() == :journal(Journal { scheme: scheme_from(1), old_slots, progress: now })
  }
}

test "a cut while the journal is replaced never revives the earlier update" {
  start(scheme_from(1), [Slot.a; 4])
  var now = Progress {}
  for new in [Mark.trying, :retreating, :settled] { mark(edit now, new) }
  finished = load()

  JournalFlash.writes_left = each(0..4)
  JournalFlash.tear = each(Tear.all)
  start(scheme_from(2), [Slot.b; 4])
  expect load() is :nothing or load() == finished
}

test "a stray mark is reported as damage" {
  start(scheme_from(1), [Slot.a; 4])
  JournalFlash.cells[marks_at + 11] = 0xfe
  expect load() is :damaged
}

test "a flipped bit in the head of an update that has begun is reported as damage" {
  start(scheme_from(1), [Slot.a; 4])
  var now = Progress {}
  mark(edit now, :trying)
  for bit in 0..head_size * 8 {
    JournalFlash.cells[bit / 8] ^= u8(1) << (bit % 8)
    expect load() is :damaged
    JournalFlash.cells[bit / 8] ^= u8(1) << (bit % 8)
  }
}
