// What the journal's marks say about the boards' versions. The proof that power cuts are safe is in
// power_cuts.stet, so start there. This file only has a lemma that it shares with damage.stet.
//
// At any moment at most one board is in doubt, and the marks say which. The boards match the marks
// if those before it are on their new images, and those after it on their old ones. They're then
// somewhere on the safe order, and so they can all talk.
import ./boards { Combination, board_count }
import ./compatibility { Table }
import ./planner { Change, Order }
import ./progress { Progress }

// It's 4 once every board is confirmed, and -1 once every board is restored.
pub spec fn step_in_doubt(now: Progress) -> Int {
  if now.is_retreating { now.confirmed - now.settled } else { now.confirmed }
}

spec fn is_new(versions: Combination, order: Order, change: Change, at: Int) -> Bool {
  0 <= at < board_count and versions[Int(order[at])] == change.target[Int(order[at])]
}

spec fn is_old(versions: Combination, order: Order, change: Change, at: Int) -> Bool {
  0 <= at < board_count and versions[Int(order[at])] == change.running[Int(order[at])]
}

// `versions` is what the boards would boot if the power failed now.
pub spec fn matches_marks(
  versions: Combination,
  now: Progress,
  order: Order,
  change: Change,
) -> Bool {
  every at in 0..board_count {
    (at <= step_in_doubt(now) and is_new(versions, order, change, at))
      or (at >= step_in_doubt(now) and is_old(versions, order, change, at))
  }
}

pub proof fn boards_that_match_can_talk(
  versions: Combination,
  now: Progress,
  order: Order,
  change: Change,
  table: Table,
) {
  require planner.is_safe(order, change, table), matches_marks(versions, now, order, change)

  claim table.works(versions)
  claim if now.next_action() is :erase_old(_) { versions == change.target }
  claim if now.next_action() is :finished {
    versions == if now.is_retreating { change.running } else { change.target }
  }
}
