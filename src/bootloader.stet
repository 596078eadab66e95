// What each board keeps in its own flash, and how its bootloader chooses a slot.
//
// A slot's first page holds a header, which is the image's description and that description's
// CRC-32, and the image follows. The header is written last and erased first, so a slot that has
// been partly written holds no image.
//
// The selector has two sectors. Each begins with a sealed number, which is twice the count of
// switches plus the slot, and the higher one wins. A switch rewrites the other sector, so if it's
// cut short the board boots either the slot that it had, or the one that it was switching to.
import crc
import ./flash { Write, page_size, sector_size }
import ./image { Image }

pub table Slot {
  a
  b
}

pub fn Slot.other(self) -> Slot {
  claim result != self

  if self is :a { :b } else { :a }
}

pub const image_start = page_size
const header_size = image.encoded_size + 4
pub const selector_size = 2 * sector_size

pub fn sectors_for(image_size: Size) -> Size { (image_start + image_size).ceil_div(sector_size) }

pub fn header(described: Image) -> [u8; header_size] {
  var out = [u8(0); header_size]
  image.store(edit out[..image.encoded_size], described)
  out.store_le32(image.encoded_size, crc.crc32(0, out[..image.encoded_size]))
  out
}

// Returns the image in a slot, if all of it is there.
pub fn inspect(slot: [u8]) -> Image? {
  claim never panics

  if slot.size < image_start { return none }
  description = slot[..image.encoded_size]
  if slot.load_le32(image.encoded_size) != crc.crc32(0, description) { return none }
  described = try image.load(description)
  contents = try slot.slice(image_start, image_start + described.size)
  if described.matches(contents) { described } else { none }
}

data Record { sector: Size, number: u32 }

// A selector that has never been written chooses slot a.
fn latest(selector: [u8]) -> Record {
  require selector.size == selector_size

  first = flash.unseal(selector, 0) else 0
  second = flash.unseal(selector, sector_size) else 0
  if first > second {
    Record { sector: 0, number: first }
  } else {
    Record { sector: 1, number: second }
  }
}

pub fn selected(selector: [u8]) -> Slot {
  require selector.size == selector_size
  claim never panics

  Slot.all[latest(selector).number % 2]
}

// Returns the writes that make the selector choose a slot. The flash would wear out long before the
// count of switches overflowed.
pub fn writes_to_select(selector: [u8], slot: Slot) -> List<Write> {
  claim result.size == if selected(selector) == slot { 0 } else { 2 }

  if selected(selector) == slot { return [] }
  record = latest(selector)
  sector = 1 - record.sector
  number = (record.number / 2 + 1) * 2 + u32(Int(slot))
  [:erase(sector), :program(sector * sector_size, flash.seal(number))]
}

// A switch that's carried through takes effect, whatever earlier cuts have left in the selector.
pub proof fn a_whole_switch_selects_its_slot(
  selector: [u8],
  slot: Slot,
  erase: Write,
  erased: [u8],
  program: Write,
  written: [u8],
) {
  require selector.size == selector_size
  require writes_to_select(selector, slot) == [erase, program]
  require erase.leaves(selector, erased), program.leaves(erased, written)

  claim selected(written) == slot

  kept = latest(selector).sector * sector_size
  prove flash.unseal(written, kept) == flash.unseal(selector, kept)
  if program is :program(at, sealed) {
    prove every i in 0..flash.seal_size { written[at + i] == sealed[i] }
    prove flash.unseal(written, at) == flash.unseal(sealed, 0)
  }
}
