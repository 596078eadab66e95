// Why any number of power cuts is safe. This file has only proofs.
//
// At any moment at most one board is in doubt, and the journal's marks say which. The boards before
// it are on their new images, and those after it on their old ones. updater.stet claims that it
// switches only that board, and when it writes each mark. These lemmas show that doing so keeps the
// boards in step with the journal, and that boards which are in step can all talk. A power cut
// changes neither the marks nor the selected slots, so it doesn't need a case of its own.
// power_cuts.stet carries this down to the updater's own code, and to torn bytes.
import ./boards { Combination, board_count }
import ./compatibility { Table }
import ./planner { Change, Order }
import ./progress { Mark, Progress }

// It's 4 once every board is confirmed, and -1 once every board is restored.
pub spec fn step_in_doubt(now: Progress) -> Int {
  if now.is_retreating { now.confirmed - now.settled } else { now.confirmed }
}

spec fn is_new(versions: Combination, order: Order, change: Change, at: Int) -> Bool {
  0 <= at < board_count and versions[Int(order[at])] == change.target[Int(order[at])]
}

spec fn is_old(versions: Combination, order: Order, change: Change, at: Int) -> Bool {
  0 <= at < board_count and versions[Int(order[at])] == change.running[Int(order[at])]
}

// `versions` is what the boards would boot if the power failed now.
pub spec fn is_in_step(versions: Combination, now: Progress, order: Order, change: Change) -> Bool {
  every at in 0..board_count {
    (at <= step_in_doubt(now) and is_new(versions, order, change, at))
      or (at >= step_in_doubt(now) and is_old(versions, order, change, at))
  }
}

pub proof fn starts_in_step(order: Order, change: Change) {
  claim is_in_step(change.running, Progress {}, order, change)
}

pub proof fn a_switch_keeps_step(
  versions: Combination,
  switched: Combination,
  now: Progress,
  order: Order,
  change: Change,
) {
  require is_in_step(versions, now, order, change)
  require is_new(switched, order, change, step_in_doubt(now))
    or is_old(switched, order, change, step_in_doubt(now))
  require every at, board in order {
    at == step_in_doubt(now) or switched[Int(board)] == versions[Int(board)]
  }

  claim is_in_step(switched, now, order, change)
}

pub proof fn a_mark_keeps_step(
  versions: Combination,
  now: Progress,
  mark: Mark,
  order: Order,
  change: Change,
) {
  require is_in_step(versions, now, order, change), now.allows(mark)
  require if mark is :confirmed { is_new(versions, order, change, step_in_doubt(now)) }
  require if mark is :settled and now.is_retreating {
    is_old(versions, order, change, step_in_doubt(now))
  }

  claim is_in_step(versions, now.after(mark), order, change)
}

pub proof fn boards_in_step_can_talk(
  versions: Combination,
  now: Progress,
  order: Order,
  change: Change,
  table: Table,
) {
  require planner.is_safe(order, change, table), is_in_step(versions, now, order, change)

  claim table.works(versions)
  claim if now.next_action() is :erase_old(_) { versions == change.target }
  claim if now.next_action() is :finished {
    versions == if now.is_retreating { change.running } else { change.target }
  }
}
