// Words the results for the person who runs the command.
import ./boards { Board, Combination }
import ./compatibility { Conflict }
import ./planner { Change, Obstacle, Order }

pub fn order_text(order: Order, change: Change) -> Text {
  var text = "Safe order\n"
  for at, board in order {
    (running, target) = (change.running[Int(board)], change.target[Int(board)])
    move = if running == target { "stays on {running}" } else { "{running} -> {target}" }
    text.add("  {at + 1}. {board} {move}\n")
  }

  text
}

pub fn obstacle_text(obstacle: Obstacle, change: Change) -> Text {
  match obstacle {
    :running_conflict(pair) => "  Even before the update, {conflict_text(pair, change.running)}.\n"
    :target_conflict(pair) => "  After the update, {conflict_text(pair, change.target)}.\n"
    :ring(ring) => {
      var text = ""
      for at, board in ring {
        other = ring[(at + 1) % ring.size]
        text.add("  {firmware(board, change.target)} can't talk to ")
        text.add("{firmware(other, change.running)}, so {other} has to go before {board}.\n")
      }

      text
    }
  }
}

fn conflict_text(pair: Conflict, versions: Combination) -> Text {
  "{firmware(pair.first, versions)} can't talk to {firmware(pair.second, versions)}"
}

fn firmware(board: Board, versions: Combination) -> Text { "{board} {versions[Int(board)]}" }
