// The boot journal, in two sectors of the main board's flash.
//
//   sector 0   the scheme, and then a sealed number whose bit n is the old slot of step n's board
//   sector 1   the marks (see progress.stet)
//
// The marks have a sector to themselves because an erase that's cut short can turn a finished
// update's marks into an unfinished one's. So the scheme is erased first, and they then mean
// nothing.
import ./boards { board_count }
import ./bootloader { Slot }
import ./flash { Write, blank, sector_size }
import ./progress { Mark, Progress, mark_count }
import ./scheme { Scheme }

pub const flash_size = 2 * sector_size
pub const slots_at = scheme.encoded_size
pub const head_size = slots_at + flash.seal_size
pub const marks_at = sector_size

pub port JournalFlash {
  read(at: Size, edit into: [u8]) readonly
  write(write: Write)
}

// `old_slots` is in the order of the steps.
pub data Journal { scheme: Scheme, old_slots: [Slot; board_count], progress: Progress }

pub type Found = nothing | journal(Journal) | damaged

// What's in use of each sector.
pub type Head = [u8; head_size]
pub type Marks = [u8; mark_count]

pub fn load() -> Found {
  var head = [blank; head_size], marks = [blank; mark_count]
  JournalFlash.read(0, edit head)
  JournalFlash.read(marks_at, edit marks)
  decode(head, marks)
}

pub fn decode(head: Head, marks: Marks) -> Found {
  now = progress.read(marks)
  if flash.unseal(head, slots_at) is some(slot_bits)
      and scheme.decode(head[..slots_at]) is some(saved) {
    return :journal(Journal {
      scheme: saved,
      old_slots: unpack_slots(slot_bits),
      progress: now else return :damaged,
    })
  }

  // A cut in `start` leaves part of a head only beside marks that are finished or blank. Beside any
  // others, it's the head of an update that may have switched some boards.
  is_idle = now is some(found) and (found == Progress {} or found.next_action() is :finished)
  if is_idle or head.all(byte => byte == blank) { :nothing } else { :damaged }
}

fn pack_slots(old_slots: [Slot; board_count]) -> u32 {
  claim unpack_slots(result) == old_slots

  var slot_bits = u32(0)
  for step, slot in old_slots { slot_bits |= u32(Int(slot)) << step }
  slot_bits
}

fn unpack_slots(slot_bits: u32) -> [Slot; board_count] {
  var old_slots = [Slot.a; board_count]
  for step, edit slot in old_slots { slot = Slot.all[(slot_bits >> step) & 1] }
  old_slots
}

// Blank flash, a finished journal, or what any number of cuts in `start` can make of those.
pub spec fn is_closed(head: Head, marks: Marks) -> Bool {
  (progress.read(marks) is some(found) and found.next_action() is :finished)
    or (flash.is_void(head, slots_at) and (flash.is_blank(head) or flash.is_blank(marks)))
}

// So a cut in `start` never revives the update before, or looks like damage.
pub proof fn a_closed_journal_has_nothing_to_do(head: Head, marks: Marks) {
  require is_closed(head, marks)

  claim match decode(head, marks) {
    :nothing => true
    :damaged => false
    :journal(found) => found.progress.next_action() is :finished
  }
}

// Replaces a finished journal. The new one takes effect with the last write.
pub fn start(planned: Scheme, old_slots: [Slot; board_count]) {
  JournalFlash.write(:erase(0))
  JournalFlash.write(:erase(1))
  JournalFlash.write(:program(0, copy planned.encode()[..]))
  JournalFlash.write(:program(slots_at, flash.seal(pack_slots(old_slots))))
}

pub fn mark(edit now: Progress, new: Mark) {
  require now.allows(new)
  claim now == (old now).after(new)

  JournalFlash.write(:program(marks_at + now.place_of(new), [0]))
  now = now.after(new)
}
