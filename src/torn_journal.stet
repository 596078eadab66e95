// What each of the journal's writes can leave in its bytes, whole or torn. This is only for proofs.
import ./flash { Write, blank, is_blank, is_void, seal_size, unseal }
import ./journal { Found, Head, Journal, Marks, head_size, marks_at, slots_at }
import ./progress { Mark, mark_count }

pub type Cells = [u8; journal.flash_size]

pub fn head_of(cells: Cells) -> Head {
  claim result == cells[..head_size]

  var head = [blank; head_size]
  head.copy_from(cells[..head_size])
  head
}

pub fn marks_of(cells: Cells) -> Marks {
  claim result == cells[marks_at..marks_at + mark_count]

  var marks = [blank; mark_count]
  marks.copy_from(cells[marks_at..marks_at + mark_count])
  marks
}

pub spec fn found_in(cells: Cells) -> Found {
  opaque
  journal.decode(head_of(cells), marks_of(cells))
}

// One write, and the journal's flash before and after it.
pub spec data Attempt { write: Write, was: Cells, left: Cells, is_whole: Bool }

spec fn Attempt.is_possible(self) -> Bool {
  @write.may_leave(@was, @left) and if @is_whole { @write.leaves(@was, @left) }
}

spec fn Attempt.erases_head(self) -> Bool {
  marks_of(@left) == marks_of(@was)
    and (if @is_whole or is_void(head_of(@was), slots_at) { is_void(head_of(@left), slots_at) })
    and if @is_whole or is_blank(head_of(@was)) { is_blank(head_of(@left)) }
}

proof fn erasing_the_head(tried: Attempt) {
  require tried.is_possible(), tried.write == :erase(0)

  claim tried.erases_head()
}

spec fn Attempt.erases_marks(self) -> Bool {
  head_of(@left) == head_of(@was) and if @is_whole { is_blank(marks_of(@left)) }
}

proof fn erasing_the_marks(tried: Attempt) {
  require tried.is_possible(), tried.write == :erase(1)

  claim tried.erases_marks()
}

spec fn Attempt.writes_scheme(self, encoded: [u8]) -> Bool {
  if encoded.size == slots_at and is_blank(head_of(@was)) {
    marks_of(@left) == marks_of(@was)
      and is_blank(head_of(@left)[slots_at..])
      and is_void(head_of(@left), slots_at)
      and if @is_whole { head_of(@left)[..slots_at] == encoded }
  }
}

proof fn writing_the_scheme(tried: Attempt, encoded: [u8]) {
  require tried.is_possible(), tried.write is :program(0, bytes) and bytes == encoded

  claim tried.writes_scheme(encoded)
}

spec fn Attempt.writes_seal(self, sealed: [u8]) -> Bool {
  if sealed.size == seal_size
      and unseal(sealed, 0) is some(value)
      and is_blank(head_of(@was)[slots_at..]) {
    marks_of(@left) == marks_of(@was)
      and head_of(@left)[..slots_at] == head_of(@was)[..slots_at]
      and (unseal(head_of(@left), slots_at) == value
        or (not @is_whole and is_void(head_of(@left), slots_at)))
  }
}

proof fn writing_the_seal(tried: Attempt, sealed: [u8]) {
  require tried.is_possible(),
    tried.write is :program(at, bytes) and at == slots_at and bytes == sealed

  claim tried.writes_seal(sealed)

  // A torn seal is the whole one with some bits still set, and those make it void.
  if sealed.size == seal_size
      and unseal(sealed, 0) is not none
      and is_blank(head_of(tried.was)[slots_at..]) {
    head = head_of(tried.left)
    prove if tried.is_whole {
      every i in 0..seal_size { head[slots_at + i] == sealed[i] }
    }

    flash.stray_bits_void_a_seal(sealed, head, slots_at)
  }
}

proof fn clearing_a_byte(tried: Attempt, place: Size) {
  require tried.is_possible(), place < mark_count
  require tried.write is :program(at, [0]) and at == marks_at + place

  claim head_of(tried.left) == head_of(tried.was)
  claim every other in 0..mark_count {
    other == place or marks_of(tried.left)[other] == marks_of(tried.was)[other]
  }

  claim if tried.is_whole { marks_of(tried.left)[place] != blank }
}

// The journal reads as it does with the mark, or if that was torn, perhaps as it did before.
spec fn Attempt.writes_mark(self, open: Journal, mark: Mark) -> Bool {
  if open.progress.allows(mark)
      and @write is :program(at, [0])
      and at == marks_at + open.progress.place_of(mark) {
    found_in(@left) == :journal(Journal { ..open, progress: open.progress.after(mark) })
      or (not @is_whole and found_in(@left) == :journal(open))
  }
}

proof fn writing_a_mark(tried: Attempt, open: Journal, mark: Mark) {
  require tried.is_possible(), found_in(tried.was) == :journal(open)

  claim tried.writes_mark(open, mark)

  if open.progress.allows(mark)
      and tried.write is :program(at, [0])
      and at == marks_at + open.progress.place_of(mark) {
    clearing_a_byte(tried, open.progress.place_of(mark))
    progress.a_mark_reads_back(marks_of(tried.was), open.progress, mark, marks_of(tried.left))
  }
}

pub spec fn Attempt.has_its_effect(self) -> Bool {
  match @write {
    :erase(0) => @erases_head()
    :erase(1) => @erases_marks()
    :program(0, bytes) => @writes_scheme(bytes)
    :program(at, bytes) if at == slots_at => @writes_seal(bytes)
    else => if found_in(@was) is :journal(open) {
      every mark: Mark { @writes_mark(open, mark) }
    }
  }
}

pub proof fn every_write_has_its_effect(tried: Attempt) {
  require tried.is_possible()

  claim tried.has_its_effect()

  if tried.write is :erase(0) { erasing_the_head(tried) }
  if tried.write is :erase(1) { erasing_the_marks(tried) }
  if tried.write is :program(0, bytes) { writing_the_scheme(tried, bytes) }
  if tried.write is :program(at, bytes) and at == slots_at { writing_the_seal(tried, bytes) }
  if found_in(tried.was) is :journal(open) {
    prove every mark: Mark { tried.writes_mark(open, mark) } by {
      writing_a_mark(tried, open, mark)
    }
  }
}
