import ./samples { Firmware, table_without }

const all_change = samples.change
const old_version = all_change.running[0]
const new_version = all_change.target[0]

// A table in which the first board of each pair can't be new while the second is old.
fn table_of_waits(waits: [(Board, Board)]) -> Table {
  table_without(waits.map(((board, other)) => ((board, true), (other, false))))
}

test "a board switches after those that it needs" {
  table = table_of_waits([(:motor, :display), (:heater, :motor), (:display, :radio)])
  expect find_order(all_change, table, last_board: none) == [:radio, :display, :motor, :heater]
  expect find_obstacle(all_change, table) is none
}

test "a ring has no order, and just its boards are named" {
  table =
    table_of_waits([(:motor, :display), (:display, :radio), (:radio, :heater), (:heater, :display)])
  expect find_order(all_change, table, last_board: none) is none
  expect find_obstacle(all_change, table) == :ring([:display, :radio, :heater])
}

test "there's no order from or to a combination that doesn't work" {
  pair = Conflict { first: :display, second: :radio }
  broken_now = table_without([((:radio, false), (:display, false))])
  broken_later = table_without([((:radio, true), (:display, true))])
  broken = each(broken_now, broken_later, Table.new())
  expect find_order(all_change, broken, last_board: none) is none
  expect find_obstacle(all_change, broken_now) == :running_conflict(pair)
  expect find_obstacle(all_change, broken_later) == :target_conflict(pair)
}

// Walks through all 16 combinations, switching any board either way.
fn can_reach_all_new(waits: [(Board, Board)]) -> Bool {
  var reached: List<Int> = [0], at = 0
  while at < reached.size {
    for flipped in 0..4 {
      next = reached[at] ^ (1 << flipped)
      if waits.all(((a, b)) => (next >> Int(a)) & 1 <= (next >> Int(b)) & 1) {
        _ = reached.push_unique(next)
      }
    }

    at += 1
  }

  reached.has(15)
}

// Each of the 12 pairs of boards has a bit in `chosen`.
fn waits_of(chosen: Int) -> List<(Board, Board)> {
  pairs = Board.all.flat_map(a => Board.all.filter(b => b != a).map(b => (a, b)))
  var waits = List<(Board, Board)>()
  for at, pair in pairs {
    if (chosen >> at) & 1 == 1 { waits.push(pair) }
  }

  waits
}

test "on all 4,096 tables of waits, an order is found if any path exists, or else a true ring" {
  for chosen in 0..4096 {
    waits = waits_of(chosen)
    table = table_of_waits(waits)
    expect (find_order(all_change, table, last_board: none) is not none) == can_reach_all_new(waits)
    if find_obstacle(all_change, table) is some(:ring(ring)) {
      for at, board in ring { expect waits.has((board, ring[(at + 1) % ring.size])) }
    } else {
      expect can_reach_all_new(waits)
    }
  }
}

test "there's an obstacle exactly when there's no order" (
  gaps: [(Firmware, Firmware)],
  stays: [Bool; 4],
) {
  var change = all_change
  for at, is_staying in stays {
    if is_staying { change.target[at] = old_version }
  }

  table = table_without(gaps)
  expect (find_order(change, table, last_board: none) is none)
    == (find_obstacle(change, table) is not none)
}

test "the board that's named goes last, and the others keep their order" {
  table = table_of_waits([(:motor, :heater)])
  expect find_order(all_change, table, last_board: none) == [:display, :heater, :motor, :radio]
  expect find_order(all_change, table, :display) == [:heater, :motor, :radio, :display]
  expect find_order(all_change, table, :motor) == [:display, :heater, :radio, :motor]
}

test "it goes after a board that stays, but isn't moved if it stays itself" {
  var change = all_change
  change.target[Int(Board.display)] = old_version
  change.target[Int(Board.radio)] = old_version
  table = table_of_waits([])
  expect find_order(change, table, :heater) == [:motor, :display, :radio, :heater]
  expect find_order(change, table, :display) == [:motor, :display, :heater, :radio]
}

test "naming a board that another has to wait for doesn't lose the safe order" {
  table = table_of_waits([(:motor, :display)])
  expect find_order(all_change, table, :display) == [:display, :motor, :heater, :radio]
}

// Takes the first board that waits for none of those that are left, again and again. The named
// board is held back if it's updated and no board waits for it.
fn model_order(waits: [(Board, Board)], change: Change, named: Board?) -> List<Board>? {
  updated = Board.all.filter(board => change.target[Int(board)] == new_version)
  binding = waits.filter(((a, b)) => a != b and updated.has(a))
  held_back = updated.filter(board => named == board and not binding.any(wait => wait.1 == board))
  if binding.any(wait => not updated.has(wait.1)) { return none }

  var left = Board.all.filter(board => not held_back.has(board)), order = List<Board>()
  while not left.is_empty() {
    at = try left.find_where(board => not left.any(other => binding.has((board, other))))
    order.push(left.remove(at))
  }

  order + held_back
}

fn expect_model_order(waits: [(Board, Board)], change: Change) {
  table = table_of_waits(waits)
  choices: [Board?; 5] = [none, :motor, :display, :heater, :radio]
  for named in choices {
    found = find_order(change, table, named).map(order => order.map(board => board))
    expect found == model_order(waits, change, named)
  }
}

test "on all 4,096 tables of waits, the order is the model's, whichever board is named" {
  for chosen in 0..4096 { expect_model_order(waits_of(chosen), all_change) }
}

test "the order is the model's when some boards stay" (waits: [(Board, Board)], stays: [Bool; 4]) {
  var change = all_change
  for at, is_staying in stays {
    if is_staying { change.target[at] = old_version }
  }

  expect_model_order(waits, change)
}
