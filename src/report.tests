import ./rehearsal { Outcome }
import ./release { Verdict }
import ./samples

fn cut_ending(ending: Ending) -> Cut {
  Cut {
    operation: :trial(:radio),
    tear: none,
    during: :try_new(0),
    outcome: Outcome { woke: samples.versions(1), first_action: :give_up, ending },
    further: Tally { all_old: 2 },
  }
}

test "an unsafe cut is never folded into safe ones, even in a failed trial" {
  endings = [Ending.all_old, :all_old, :unsafe(:early_erase), :all_old]
  fault = Fault { board: :radio, flaw: :trips_power }
  scenarios = [Scenario { fault, uncut: :all_old, cuts: endings.map(cut_ending) }]
  text = rehearsal_text(scenarios, samples.scheme_from(1), false)
  lines = text.lines().map(line => line.words().list().join(" "))
  expect lines[3..6] == [
    "1-2 trying radio 1.0 1.0 1.0 1.0 retreats all old 4 old",
    "3 trying radio 1.0 1.0 1.0 1.0 retreats UNSAFE: an old image is erased too soon 2 old",
    "4 trying radio 1.0 1.0 1.0 1.0 retreats all old 2 old",
  ]

  expect text.contains("11 old, 1 UNSAFE") and text.ends_with("1 were unsafe.\n")
}

test "a cut's row shows the unsafe runs that follow it" {
  cut = Cut { ..cut_ending(:all_old), further: Tally { all_old: 1, unsafe: 3 } }
  fault = Fault { board: :radio, flaw: :trips_power }
  text = rehearsal_text(
    [Scenario { fault, uncut: :all_old, cuts: [cut] }],
    samples.scheme_from(1),
    false,
  )
  expect text.lines()[3].ends_with("1 old, 3 UNSAFE") and text.ends_with("3 were unsafe.\n")
}

fn sample_plan(machines: Int, take verdict: Verdict) -> Plan {
  Plan { machines, change: samples.change, verdict }
}

test "a fleet's block names only the boards that get an image, or gives each reason" {
  heading = "1,200 on motor 1.0, display 1.0, heater 1.0, radio 1.0\n"
  expect plan_text(sample_plan(1200, :up_to_date)) == "{heading}  Up to date\n"
  expect plan_text(sample_plan(1200, :update(samples.scheme_from(1, stays: [:display]))))
    == "{heading}  Safe order: radio, motor, heater\n"
  expect plan_text(sample_plan(1200, :no_safe_order(:ring([:motor, :radio]))))
    == "{heading}  No safe order\n"
      + "    motor 2.0 can't talk to radio 1.0, so radio has to go before motor.\n"
      + "    radio 2.0 can't talk to motor 1.0, so motor has to go before radio.\n"
}

test "a fleet's last line adds up its machines" {
  plans = [
    sample_plan(1000, :up_to_date),
    sample_plan(2000, :update(samples.scheme_from(1))),
    sample_plan(4000, :no_safe_order(:ring([:motor, :radio]))),
  ]

  expect machines_text(plans[..] + plans)
    == "Machines: 4,000 to update, 2,000 up to date, 8,000 with no safe order\n"
}
