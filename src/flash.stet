// NOR flash. An erase sets every bit of a sector, and programming clears bits within one page. If
// the power fails during either, only some of those bits have changed.

pub const sector_size = 4096
pub const page_size = 256
pub const blank: u8 = 0xff

pub type Write = erase(sector: Size) | program(at: Size, bytes: List<u8>)

// Which of a write's bits have changed when the power fails.
pub table Tear | words: Str {
  early        | "first bits only"
  late         | "last bits only"
  scattered    | "scattered bits"
}

// Returns the start and the end of the bytes that a write touches.
pub fn Write.span(self) -> (Int, Int) {
  match self {
    :erase(sector) => (sector * sector_size, (sector + 1) * sector_size)
    :program(at, bytes) => (at, at + bytes.size)
  }
}

// What a whole write leaves in the cell at `at`, if that held `cell`.
pub spec fn Write.goal(self, at: Int, cell: u8) -> u8 {
  match self {
    :erase(sector) => if sector * sector_size <= at < (sector + 1) * sector_size {
      blank
    } else {
      cell
    }
    :program(start, bytes) => if start <= at < start + bytes.size {
      cell & bytes[at - start]
    } else {
      cell
    }
  }
}

// Each bit is as it was, or as it was to be.
pub spec fn is_partway(cell: u8, was: u8, goal: u8) -> Bool { (cell ^ was) & (cell ^ goal) == 0 }

pub spec fn Write.leaves(self, was: [u8], cells: [u8]) -> Bool {
  cells.size == was.size and every at in 0..was.size { cells[at] == @goal(at, was[at]) }
}

// What the proofs assume of a power cut: any of the write's bits have changed, from none to all.
pub spec fn Write.may_leave(self, was: [u8], cells: [u8]) -> Bool {
  cells.size == was.size
    and every at in 0..was.size { is_partway(cells[at], was[at], @goal(at, was[at])) }
}

// Panics if a write breaks the chip's rules, since only a bug in the firmware could ask for that.
pub fn Write.apply(self, edit cells: [u8]) {
  claim @leaves(old cells, cells)
  claim if self is :program(at, bytes) {
    at / page_size == (at + bytes.size - 1) / page_size
      and every cell in (old cells)[at..at + bytes.size] { cell == blank }
  }

  (start, end) = @span()
  match self {
    :erase(_) => cells[start..end].fill(blank)
    :program(_, bytes) => {
      if start / page_size != (end - 1) / page_size { panic("a write crosses a page") }
      if cells[start..end].any(cell => cell != blank) { panic("a write isn't to blank flash") }
      cells[start..end].copy_from(bytes)
    }
  }
}

// Applies part of a write. `seed` picks the scattered bits.
pub fn Write.apply_torn(self, edit cells: [u8], tear: Tear, seed: u64) {
  claim @may_leave(old cells, cells)

  (start, end) = @span()
  var noise = (seed +% 1) *% 0x9e37_79b9_7f4a_7c15
  for at, edit cell in cells[start..end] {
    // The bits of this byte that are in the first half of the write's bits.
    early: u8 = match 2 * at + 1 - (end - start) {
      0 => 0x0f
      past if past < 0 => 0xff
      else => 0
    }

    noise = noise *% 6_364_136_223_846_793_005 +% 1_442_695_040_888_963_407
    reached = match tear {
      :early => early
      :late => ~early
      :scattered => u8(noise >> 56)
    }

    goal = match self {
      :erase(_) => blank
      :program(_, bytes) => cell & bytes[at]
    }

    cell = partway(cell, goal, reached)
  }
}

// Returns a cell in which just the `reached` bits have got to their goal.
pub fn partway(was: u8, goal: u8, reached: u8) -> u8 {
  claim is_partway(result, was, goal)

  (goal & reached) | (was & ~reached)
}

// Stores a number beside its complement. A write or an erase that's cut short can only leave too
// many bits set, and so never makes the two halves agree on another number.
pub fn seal(value: u32) -> List<u8> {
  claim result.size == seal_size and unseal(result, 0) == value

  concat([value.le_bytes(), (~value).le_bytes()])
}

pub const seal_size = 8

pub fn unseal(cells: [u8], at: Size) -> u32? {
  require at + seal_size <= cells.size
  claim if is_void(cells, at) { result is none }
  claim never panics

  agreed_value(cells.load_le32(at), cells.load_le32(at + 4))
}

fn agreed_value(value: u32, complement: u32) -> u32? {
  if complement == ~value { value } else { none }
}

pub proof fn a_torn_seal_is_never_misread(value: u32, stray: u32, more_stray: u32) {
  claim agreed_value(value, ~value) == value
  claim if agreed_value(value | stray, ~value | more_stray) is some(found) { found == value }
}

pub spec fn is_blank(cells: [u8]) -> Bool {
  every cell in cells { cell == blank }
}

// Some bit is set in both halves. This isn't a seal, and no torn erase can make it one.
pub spec fn is_void(cells: [u8], at: Int) -> Bool {
  0 <= at <= cells.size - seal_size and any i in 0..4 { cells[at + i] & cells[at + i + 4] != 0 }
}

// A seal that has gained any bits is void.
pub proof fn stray_bits_void_a_seal(sealed: [u8], cells: [u8], at: Size) {
  require sealed.size == seal_size, at + seal_size <= cells.size, unseal(sealed, 0) is not none
  require every i in 0..seal_size { cells[at + i] & sealed[i] == sealed[i] }

  claim is_void(cells, at) or unseal(cells, at) == unseal(sealed, 0)
}
