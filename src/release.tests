import ./boards { Board, Version }
import ./compatibility { Conflict }
import ./samples

// Version 2.0 of each board but the radio.
fn images() -> [Image?; board_count] {
  new = Image.describe(samples.change.target[0], "new")
  [new, new, new, none]
}

fn on(majors: [u16; board_count]) -> Combination {
  var versions = samples.versions(0)
  for at, major in majors { versions[at].major = major }
  versions
}

fn plan_for(majors: [u16; board_count], table: Table) -> Plan {
  plan_one(on(majors), 7, images(), table, last_board: none)
}

test "a board gets its image unless it already runs that version, even from a higher one" {
  plan = plan_for([1, 2, 3, 4], samples.table_of(none))
  expect plan.change.target == on([2, 2, 2, 4])
  expect plan.scheme()
    == planner.make_scheme([:motor, :display, :heater, :radio], on([1, 2, 3, 4]), [
      images()[0],
      none,
      images()[2],
      none,
    ])
}

test "a combination that needs no image is up to date only if its boards can talk" {
  table = samples.table_of(samples.change.target[0])
  expect plan_for([2, 2, 2, 2], table).verdict == :up_to_date
  expect plan_for([2, 2, 2, 1], table).verdict
    == :no_safe_order(:running_conflict(Conflict { first: :motor, second: :radio }))
}

test "each combination gets its own order" {
  table = samples.table_for([:heater, :display, :motor, :radio])
  for (majors, switched) in [
    ([u16(1), 1, 1, 1], "[heater, display, motor]"),
    ([1, 1, 2, 1], "[display, motor]"),
    ([1, 2, 2, 1], "[motor]"),
  ] {
    planned = try plan_for(majors, table).scheme()
    updated = planned.steps.filter(step => step.new is not none)
    expect "{updated.map(step => step.board)}" == switched
  }
}

test "plans are in version order, by number and then by board" {
  ascending: List<Text> = [
    "1.9 5.0 1.1 9.0",
    "1.9 5.0 1.1 10.0",
    "1.9 5.0 1.1.1 1.0",
    "1.9 5.1 1.0 1.0",
    "1.10 1.0 1.0 1.0",
    "2.0 1.0 1.0 1.0",
    "256.0 1.0 1.0 1.0",
  ]

  listed = fleet.parse(ascending.reversed().map(line => "1 {line}").join("\n"))
  plans = plan_all(listed, images(), samples.table_of(none), last_board: none)
  expect plans.map(plan => plan.change.running.map(version => "{version}").join(" ")) == ascending
}
