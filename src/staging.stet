// The first half of an update: the main board copies the new images to the spare slots, and then
// opens the journal. A power cut before that leaves the machine as it was, apart from those slots,
// and the update has to be offered again.
import ./boards { Board, board_count }
import ./bootloader { Slot }
import ./bundle
import ./bus { Boards, Running }
import ./compatibility { Table }
import ./flash { page_size }
import ./image { Image }
import ./journal { Journal, JournalFlash }
import ./planner { Change, Order }
import ./progress { StepIndex }
import ./roll_call { Roll }
import ./scheme { Scheme }

pub type Refusal =
  | update_in_progress
  | damaged_journal       // There's no telling whether an update is in progress.
  | boards_disagree       // The journal says that an update has ended, but it may be unfinished.
  | wrong_version(Board)  // It isn't running what the plan was made for.
  | wrong_image(Board)    // Its image isn't the one that the scheme describes.
  | outdated_table        // The main board wouldn't wash at some point in this update.
  | not_stored(Board)     // Its image didn't read back from the spare slot.
  | damaged_bundle
  | silent_board     // There's no telling which of a bundle's schemes is this machine's.
  | no_scheme        // None in the bundle starts on this machine's versions.
  | several_schemes  // More than one does.

// This step's board has answered with its new image, from its new slot.
spec fn heard_new_image(ended: Journal, at: StepIndex) -> Bool {
  step = ended.scheme.steps[at]
  step.new is some(new)
    and any Boards.running(asked) returned answer {
      asked == step.board and answer == Running { slot: ended.old_slots[at].other(), image: new }
    }
}

// This step's old slot has been inspected, and holds its old version or doesn't.
spec fn saw_old_slot(ended: Journal, at: StepIndex, holds_old_version: Bool) -> Bool {
  step = ended.scheme.steps[at]
  any Boards.inspect(asked, slot) returned held {
    asked == step.board
      and slot == ended.old_slots[at]
      and (held?.version == step.old_version) == holds_old_version
  }
}

// There's no journal, or its update has ended. Either it went through and every updated board has
// borne that out, or no board that was ever heard on its new image has an old one to lose.
spec fn found_no_open_update() -> Bool {
  last journal.load returned found and match found {
    :nothing => true
    :damaged => false
    :journal(ended) => ended.progress.next_action() is :finished
      and ((ended.progress.confirmed == board_count and every at in 0..board_count {
        ended.scheme.steps[at].new is none or heard_new_image(ended, at)
      })
        or every at in 0..board_count {
          if heard_new_image(ended, at) { saw_old_slot(ended, at, holds_old_version: false) }
        })
  }
}

// This is what power_cuts.stet and damage.stet need of a table, to show that it always allows a
// wash.
spec fn allows_washing_throughout(table: Table, scheme: Scheme) -> Bool {
  any order: Order {
    any change: Change {
      planner.carries_out(scheme, order, change) and planner.is_safe(order, change, table)
    }
  }
}

// `contents` has the new images, in the order of `Board.all`. `table` is the one that the Start
// button uses.
pub fn begin(scheme: Scheme, contents: [List<u8>; board_count], table: Table) fails Refusal {
  // Staging switches nothing, and never writes to the slot that a board is running from.
  claim Boards.select never called and Boards.trial_boot never called
  claim before Boards.erase(board, slot, _) {
    any Boards.running(asked) returned answer { asked == board and answer?.slot == slot.other() }
  }

  claim before Boards.program(board, slot, _, _) {
    any Boards.running(asked) returned answer { asked == board and answer?.slot == slot.other() }
  }

  // An unfinished update may have its old images in the slots that look spare, and only its journal
  // says so. Neither is touched unless there's known to be no such update.
  claim before Boards.erase(_, _, _) { found_no_open_update() }
  claim before Boards.program(_, _, _, _) { found_no_open_update() }
  claim before JournalFlash.write(_) { found_no_open_update() }

  // An update that has ended blocks this one only for the sake of a switched board's old image.
  claim if fails :boards_disagree {
    last journal.load returned :journal(ended) and any at in 0..board_count {
      heard_new_image(ended, at) and saw_old_slot(ended, at, holds_old_version: true)
    }
  }

  // Nothing is erased while a board is silent, or on a version that the scheme wasn't made for.
  claim before Boards.erase(_, _, _) {
    every step in scheme.steps {
      any Boards.running(asked) returned answer {
        asked == step.board and answer?.image.version == step.old_version
      }
    }
  }

  // Nothing is written for an update that the machine's own table would stop it washing on.
  claim before Boards.erase(_, _, _) { allows_washing_throughout(table, scheme) }
  claim before Boards.program(_, _, _, _) { allows_washing_throughout(table, scheme) }
  claim before JournalFlash.write(_) { allows_washing_throughout(table, scheme) }
  claim if fails :outdated_table { not allows_washing_throughout(table, scheme) }

  // The journal is opened only with the slots that the boards are running the old versions from,
  // and once each new image has read back from the other. power_cuts.stet starts from that.
  claim before journal.start(planned, slots) {
    planned == scheme and every at, step in scheme.steps {
      (any Boards.running(asked) returned answer {
        asked == step.board
          and answer?.slot == slots[at]
          and answer?.image.version == step.old_version
      })
        and (step.new is none
          or any Boards.inspect(asked, slot) returned held {
            asked == step.board and slot == slots[at].other() and held == step.new
          })
    }
  }

  claim succeeds == journal.start called

  // The boards are asked once, so one that's silent for this check can't go on to be written to.
  roll = roll_call.ask_all()
  refuse_if_journal_is_needed(roll)

  var old_slots = [Slot.a; board_count]
  for at, step in scheme.steps {
    running = roll[Int(step.board)] else fail :wrong_version(step.board)
    if running.image.version != step.old_version { fail :wrong_version(step.board) }
    if step.new is some(new) and not new.matches(contents[Int(step.board)]) {
      fail :wrong_image(step.board)
    }

    old_slots[at] = running.slot
  }

  (order, change) = planner.plan_of(scheme)
  if not planner.check_order(order, change, table) { fail :outdated_table }

  for at, step in scheme.steps {
    new = step.new else continue
    spare = old_slots[at].other()
    store(step.board, spare, new, contents[Int(step.board)])
    if Boards.inspect(step.board, spare) != new { fail :not_stored(step.board) }
  }

  journal.start(scheme, old_slots)
}

// Stages the scheme in a bundle that starts on this machine's versions, and returns it.
pub fn begin_from_bundle(offered: [u8], contents: [List<u8>; board_count], table: Table) -> Scheme
    fails Refusal {
  // It writes only by way of `begin`, so it refuses whatever that does.
  claim never uses Boards except [Boards.running, Boards.inspect, begin]
  claim never uses JournalFlash.write except [begin]
  claim begin.calls.size <= 1
  claim before begin(_, _, held) { identical(held, table) }
  claim if succeeds { begin(result) returned _ }

  // The bundle is whole, and this is its only scheme for the versions that all four boards gave.
  claim before begin(taken, _, _) {
    last bundle.decode(offered) returned some(schemes)
      and bundle.holds(offered, schemes)
      and last roll_call.ask_versions returned some(versions)
      and schemes.filter(listed => listed.starts_on(versions)) == [taken]
  }

  // A machine never takes a scheme that was made for another.
  claim before begin(taken, _, _) {
    every step in taken.steps {
      any Boards.running(asked) returned answer {
        asked == step.board and answer?.image.version == step.old_version
      }
    }
  }

  // This comes first so that a half-updated machine gives the real reason, whatever it matches.
  refuse_if_journal_is_needed(roll_call.ask_all())

  schemes = bundle.decode(offered) else fail :damaged_bundle
  versions = roll_call.ask_versions() else fail :silent_board
  matching = schemes.filter(listed => listed.starts_on(versions))
  if matching.size > 1 { fail :several_schemes }
  [chosen] = matching else fail :no_scheme
  begin(chosen, contents, table)
  chosen
}

// The next update overwrites the journal and the old images. They may still be needed if the
// journal is open or damaged, or says that its update has ended when that may be unfinished.
fn refuse_if_journal_is_needed(roll: Roll) fails Refusal {
  match journal.load() {
    :nothing => {}
    :damaged => fail :damaged_journal
    :journal(found) => {
      if found.progress.next_action() is not :finished { fail :update_in_progress }
      if roll_call.may_be_unfinished(found, roll) { fail :boards_disagree }
    }
  }
}

fn store(board: Board, slot: Slot, new: Image, contents: [u8]) {
  for sector in 0..bootloader.sectors_for(contents.size) { Boards.erase(board, slot, sector) }
  for at in 0..contents.size by page_size {
    page = contents[at..min(at + page_size, contents.size)]
    Boards.program(board, slot, bootloader.image_start + at, page)
  }

  Boards.program(board, slot, 0, bootloader.header(new))
}
