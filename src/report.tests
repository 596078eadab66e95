import ./rehearsal { Outcome }
import ./samples

fn cut_ending(ending: Ending) -> Cut {
  Cut {
    operation: :trial(:radio),
    tear: none,
    during: :try_new(0),
    outcome: Outcome { woke: samples.versions(1), first_action: :give_up, ending },
    further: Tally { all_old: 2 },
  }
}

test "an unsafe cut is never folded into safe ones, even in a failed trial" {
  endings = [Ending.all_old, :all_old, :unsafe(:early_erase), :all_old]
  fault = Fault { board: :radio, flaw: :trips_power }
  scenarios = [Scenario { fault, uncut: :all_old, cuts: endings.map(cut_ending) }]
  text = rehearsal_text(scenarios, samples.scheme_from(1), false)
  lines = text.lines().map(line => line.words().list().join(" "))
  expect lines[3..6] == [
    "1-2 trying radio 1.0 1.0 1.0 1.0 retreats all old 4 old",
    "3 trying radio 1.0 1.0 1.0 1.0 retreats UNSAFE: an old image is erased too soon 2 old",
    "4 trying radio 1.0 1.0 1.0 1.0 retreats all old 2 old",
  ]

  expect text.contains("11 old, 1 UNSAFE") and text.ends_with("1 were unsafe.\n")
}

test "a cut's row shows the unsafe runs that follow it" {
  cut = Cut { ..cut_ending(:all_old), further: Tally { all_old: 1, unsafe: 3 } }
  fault = Fault { board: :radio, flaw: :trips_power }
  text = rehearsal_text(
    [Scenario { fault, uncut: :all_old, cuts: [cut] }],
    samples.scheme_from(1),
    false,
  )
  expect text.lines()[3].ends_with("1 old, 3 UNSAFE") and text.ends_with("3 were unsafe.\n")
}
