// Searches for an order in which the boards can switch one at a time, and can all talk throughout.
//
// Each board switches once. Letting boards switch back and forth wouldn't help: a conflict only
// ever says that one board can't be new while another is old, and in a ring of those, no board can
// be the first to move.
import ./boards { Board, Combination, board_count }
import ./compatibility { Conflict, Table }
import ./image { Image }
import ./scheme { Scheme, Step }

// A board that has no new image has its turn too, in which nothing changes.
pub type Order = [Board; board_count]

pub data Change { running: Combination, target: Combination }

// Why there's no safe order.
pub type Obstacle =
  | running_conflict(Conflict)
  | target_conflict(Conflict)
  | ring(List<Board>)  // Each has to wait for the next, and the last for the first.

pub fn Change.updates(self, board: Board) -> Bool { @target[Int(board)] != @running[Int(board)] }

// What the boards run once the first `count` of them have switched.
pub fn Change.after(self, order: Order, count: Int) -> Combination {
  require 0 <= count <= board_count
  claim every board: Board {
    result[Int(board)]
      == if order[..count].has(board) { @target[Int(board)] } else { @running[Int(board)] }
  }

  var versions = @running
  for board in order[..count] { versions[Int(board)] = @target[Int(board)] }
  versions
}

// What the boards run once all but this one have switched.
pub fn Change.all_but(self, board: Board) -> Combination {
  var versions = @target
  versions[Int(board)] = @running[Int(board)]
  versions
}

// Every board has a turn, and the boards can all talk at the start and after each turn.
pub spec fn is_safe(order: Order, change: Change, table: Table) -> Bool {
  (every board: Board { order.has(board) })
    and every count in 0..=board_count { table.works(change.after(order, count)) }
}

// If a board is named, and it gets a new image, it has the last turn.
pub spec fn puts_last(order: Order, change: Change, last_board: Board?) -> Bool {
  if last_board is some(board) and change.running[Int(board)] != change.target[Int(board)] {
    order[3] == board
  }
}

// No safe order is better. One that puts the named board last is better than one that doesn't, and
// otherwise it's the one that comes first by motor, display, heater, radio.
pub spec fn is_preferred(order: Order, change: Change, table: Table, last_board: Board?) -> Bool {
  every other: Order {
    if is_safe(other, change, table) {
      if puts_last(other, change, last_board) == puts_last(order, change, last_board) {
        rank_of(order) <= rank_of(other)
      } else {
        puts_last(order, change, last_board)
      }
    }
  }
}

// Returns the order that `find_order` does, or fails with the reason why there's none.
pub fn choose_order(change: Change, table: Table, last_board: Board?) -> Order fails Obstacle {
  if find_order(change, table, last_board) is some(order) { return order }
  obstacle = find_obstacle(change, table) else panic("something is in the way")
  fail obstacle
}

// Returns the first safe order that ends on `last_board`. If that board gets no new image, or no
// safe order ends on it, it's just the first safe order.
pub fn find_order(change: Change, table: Table, last_board: Board?) -> Order? {
  claim if result is some(order) { is_safe(order, change, table) }
  claim if result is none {
    every order: Order { not is_safe(order, change, table) }
  }

  claim if result is some(order) { is_preferred(order, change, table, last_board) }

  // The named board goes last exactly if its old version can talk to the others' new ones.
  claim if result is some(order) and last_board is some(board) {
    puts_last(order, change, board) == table.works(change.all_but(board))
  }

  if last_board is some(board)
      and change.updates(board)
      and first_safe_order(change, table, board) is some(order) {
    return order
  }

  order = try first_safe_order(change, table, none)
  proof moving_to_end_is_safe(order, change, table, last_board else order[3])
  order
}

spec fn moved_to_end(order: Order, board: Board) -> Order {
  if order[0] == board { return [order[1], order[2], order[3], board] }
  if order[1] == board { return [order[0], order[2], order[3], board] }
  if order[2] == board { return [order[0], order[1], order[3], board] }
  order
}

proof fn moving_to_end_is_safe(order: Order, change: Change, table: Table, board: Board) {
  require is_safe(order, change, table)
  claim moved_to_end(order, board)[3] == board
  claim if table.works(change.all_but(board)) { is_safe(moved_to_end(order, board), change, table) }

  if table.works(change.all_but(board)) {
    prove every count in 0..=board_count {
      table.works(change.after(moved_to_end(order, board), count))
    } by {
      still_works(order, change, table, board, count)
    }
  }
}

// The other boards meet each other as they did before, so only this one's old version is in doubt.
proof fn still_works(order: Order, change: Change, table: Table, board: Board, count: Int) {
  require is_safe(order, change, table), table.works(change.all_but(board))
  require 0 <= count <= board_count
  claim table.works(change.after(moved_to_end(order, board), count))

  now = change.after(moved_to_end(order, board), count)
  if count == board_count {
    prove now == change.after(order, count)
    return
  }

  earlier = change.after(order, if order[..count].has(board) { count + 1 } else { count })
  prove change.after(order, 0) == change.running
  prove table.works(change.running) and table.works(earlier)
  prove now[Int(board)] == change.running[Int(board)]
  prove every other: Board { other == board or now[Int(other)] == earlier[Int(other)] }
}

// Tries every order, or just those that end on a given board.
fn first_safe_order(change: Change, table: Table, ends_on: Board?) -> Order? {
  claim if result is some(order) {
    is_safe(order, change, table) and (ends_on is none or ends_on == order[3])
  }

  claim every other: Order {
    if is_safe(other, change, table) and (ends_on is none or ends_on == other[3]) {
      result is some(order) and rank_of(order) <= rank_of(other)
    }
  }

  for rank in 0..sequence_count {
    invariant every order: Order {
      if rank_of(order) < rank and (ends_on is none or ends_on == order[3]) {
        not is_safe(order, change, table)
      }
    }

    order = sequence_at(rank)
    if ends_on is some(board) and order[board_count - 1] != board { continue }
    if check_order(order, change, table) { return order }
  }

  none
}

// Every sequence of four boards has a rank, which is the sequence read as a number in base 4.
const sequence_count = 256

spec fn rank_of(order: Order) -> Int {
  Int(order[0]) * 64 + Int(order[1]) * 16 + Int(order[2]) * 4 + Int(order[3])
}

fn sequence_at(rank: Int) -> Order {
  require 0 <= rank < sequence_count
  claim every order: Order {
    if rank_of(order) == rank { order == result }
  }

  [Board.all[rank / 64], Board.all[rank / 16 % 4], Board.all[rank / 4 % 4], Board.all[rank % 4]]
}

pub fn check_order(order: Order, change: Change, table: Table) -> Bool {
  claim result == is_safe(order, change, table)

  if not Board.all.all(board => order.has(board)) { return false }
  for count in 0..=board_count {
    if table.find_conflict(change.after(order, count)) is not none { return false }
  }

  true
}

// Returns none if nothing is in the way.
pub fn find_obstacle(change: Change, table: Table) -> Obstacle? {
  if table.find_conflict(change.running) is some(pair) { return :running_conflict(pair) }
  if table.find_conflict(change.target) is some(pair) { return :target_conflict(pair) }
  :ring(try Board.all.filter_map(board => find_ring([board], change, table)).min_by(r => r.size))
}

// Returns the shortest ring that begins with `chain`, in which each board waits for the next.
fn find_ring(chain: [Board], change: Change, table: Table) -> List<Board>? {
  last = chain[chain.size - 1]
  if waits_for(last, chain[0], change, table) { return copy chain }
  Board.all
    .filter(next => not chain.has(next) and waits_for(last, next, change, table))
    .filter_map(next => find_ring(chain + [next], change, table))
    .min_by(ring => ring.size)
}

// Whether a board's new version can't talk to another's old one, which then has to switch first.
fn waits_for(board: Board, other: Board, change: Change, table: Table) -> Bool {
  board != other
    and not table.can_talk(board, change.target[Int(board)], other, change.running[Int(other)])
}

// The scheme takes each board, in this order, from the version that it runs to its target.
pub spec fn carries_out(planned: Scheme, order: Order, change: Change) -> Bool {
  every at, step in planned.steps {
    step.board == order[at]
      and step.old_version == change.running[Int(step.board)]
      and (step.new?.version else step.old_version) == change.target[Int(step.board)]
  }
}

// `images` is in the order of `Board.all`.
pub fn make_scheme(order: Order, running: Combination, images: [Image?; board_count]) -> Scheme {
  require Board.all.all(board => order.has(board))
  claim every at, board in order {
    result.steps[at] == Step { board, old_version: running[Int(board)], new: images[Int(board)] }
  }

  var steps = [Step { board: :motor, old_version: running[0], new: none }; board_count]
  for at, board in order {
    steps[at] = Step { board, old_version: running[Int(board)], new: images[Int(board)] }
  }

  Scheme { steps }
}

// Returns the order and the change that a scheme carries out.
pub fn plan_of(planned: Scheme) -> (Order, Change) {
  claim carries_out(planned, result.0, result.1)
  claim every order: Order {
    every change: Change {
      if carries_out(planned, order, change) { result == (order, change) }
    }
  }

  var order = [Board.motor; board_count]
  var running = [planned.steps[0].old_version; board_count], target = running
  for at, step in planned.steps {
    order[at] = step.board
    running[Int(step.board)] = step.old_version
    target[Int(step.board)] = step.final_version()
  }

  (order, Change { running, target })
}
