// Plans one set of new images for each combination in a fleet.
import ./boards { Board, Combination, board_count }
import ./compatibility { Table }
import ./fleet { Fleet }
import ./image { Image }
import ./planner { Change, Obstacle, Order }
import ./scheme { Scheme }

pub type Verdict = up_to_date | update(Scheme) | no_safe_order(Obstacle)

// What's to be done with the machines that run one combination.
pub data Plan { machines: Int, change: Change, verdict: Verdict }

pub fn Plan.scheme(self) -> Scheme? {
  if @verdict is :update(planned) { planned } else { none }
}

// Each board ends on its new image, or stays as it is if there's none. The verdict is true of that.
pub spec fn Plan.is_right(
  self,
  images: [Image?; board_count],
  table: Table,
  last_board: Board?,
) -> Bool {
  (every at, image in images {
    @change.target[at] == (image?.version else @change.running[at])
  })
    and match @verdict {
      :up_to_date => @change.running == @change.target and table.works(@change.running)
      :update(planned) => @change.running != @change.target
        and (any order: Order {
          planner.is_safe(order, @change, table)
            and planner.is_preferred(order, @change, table, last_board)
            and planner.carries_out(planned, order, @change)
        })
        and every step in planned.steps {
          step.new
            == if @change.target[Int(step.board)] == step.old_version {
              none
            } else {
              images[Int(step.board)]
            }
        }
      :no_safe_order(_) => every order: Order { not planner.is_safe(order, @change, table) }
    }
}

// Returns the plans in version order. `images` is in the order of `Board.all`.
pub fn plan_all(
  fleet: Fleet,
  images: [Image?; board_count],
  table: Table,
  last_board: Board?,
) -> List<Plan> {
  claim every plan in result { plan.is_right(images, table, last_board) }
  claim result.size == fleet.size and every running, machines in fleet {
    any plan in result { plan.change.running == running and plan.machines == machines }
  }

  var plans = List<Plan>()
  for running, machines in fleet {
    plans.push(plan_one(running, machines, images, table, last_board))
  }

  plans.sort_by(plan => plan.change.running)
  plans
}

fn plan_one(
  running: Combination,
  machines: Int,
  images: [Image?; board_count],
  table: Table,
  last_board: Board?,
) -> Plan {
  claim result.change.running == running and result.machines == machines
  claim result.is_right(images, table, last_board)

  var target = running, needed: [Image?; board_count] = [none; board_count]
  for at, image in images {
    if image is some(new) and new.version != running[at] {
      target[at] = new.version
      needed[at] = new
    }
  }

  change = Change { running, target }
  order = planner.choose_order(change, table, last_board) catch obstacle {
    return Plan { machines, change, verdict: :no_safe_order(obstacle) }
  }

  if target == running { return Plan { machines, change, verdict: :up_to_date } }
  Plan { machines, change, verdict: :update(planner.make_scheme(order, running, needed)) }
}
