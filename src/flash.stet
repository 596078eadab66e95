// NOR flash. An erase sets every bit of a sector, and programming clears bits within one page. If
// the power fails during either, only some of those bits have changed.

pub const sector_size = 4096
pub const page_size = 256
pub const blank: u8 = 0xff

pub type Write = erase(sector: Size) | program(at: Size, bytes: List<u8>)

// Which of a write's bits have changed when the power fails.
pub table Tear | words: Str {
  early        | "first bits only"
  late         | "last bits only"
  scattered    | "scattered bits"
}

// Returns the start and the end of the bytes that a write touches.
pub fn Write.span(self) -> (Int, Int) {
  match self {
    :erase(sector) => (sector * sector_size, (sector + 1) * sector_size)
    :program(at, bytes) => (at, at + bytes.size)
  }
}

// Panics if a write breaks the chip's rules, since only a bug in the firmware could ask for that.
pub fn Write.apply(self, edit cells: [u8]) {
  (start, end) = @span()
  match self {
    :erase(_) => cells[start..end].fill(blank)
    :program(_, bytes) => {
      if start / page_size != (end - 1) / page_size { panic("a write crosses a page") }
      if cells[start..end].any(cell => cell != blank) { panic("a write isn't to blank flash") }
      cells[start..end].copy_from(bytes)
    }
  }
}

// Applies part of a write. `seed` picks the scattered bits.
pub fn Write.apply_torn(self, edit cells: [u8], tear: Tear, seed: u64) {
  (start, end) = @span()
  var noise = (seed +% 1) *% 0x9e37_79b9_7f4a_7c15
  for at, edit cell in cells[start..end] {
    // The bits of this byte that are in the first half of the write's bits.
    early: u8 = match 2 * at + 1 - (end - start) {
      0 => 0x0f
      past if past < 0 => 0xff
      else => 0
    }

    noise = noise *% 6_364_136_223_846_793_005 +% 1_442_695_040_888_963_407
    reached = match tear {
      :early => early
      :late => ~early
      :scattered => u8(noise >> 56)
    }

    match self {
      :erase(_) => cell |= reached
      :program(_, bytes) => cell &= bytes[at] | ~reached
    }
  }
}

// Stores a number beside its complement. A write or an erase that's cut short can only leave too
// many bits set, and so never makes the two halves agree on another number.
pub fn seal(value: u32) -> List<u8> { concat([value.le_bytes(), (~value).le_bytes()]) }

pub const seal_size = 8

pub fn unseal(cells: [u8], at: Size) -> u32? {
  agreed_value(cells.load_le32(at), cells.load_le32(at + 4))
}

fn agreed_value(value: u32, complement: u32) -> u32? {
  if complement == ~value { value } else { none }
}

pub proof fn a_torn_seal_is_never_misread(value: u32, stray: u32, more_stray: u32) {
  claim agreed_value(value, ~value) == value
  claim if agreed_value(value | stray, ~value | more_stray) is some(found) { found == value }
}
