import ./samples { change }

const untouched = Observation {
  versions: change.running,
  has_washed: true,
  has_passed_trial: [false; 4],
  has_old_image: [true; 4],
}

fn hazard_in(seen: Observation) -> Hazard? {
  seen.find_hazard(change, samples.table_for(samples.order))
}

test "a machine has to boot, and to wash exactly when its boards can talk" {
  expect hazard_in(untouched) is none
  expect hazard_in(Observation { ..untouched, has_washed: false }) == :wrong_wash
  expect hazard_in(Observation { ..untouched, versions: none }) == :dead_board

  var mixed = change.running
  mixed[0] = change.target[0]
  expect hazard_in(Observation { ..untouched, versions: mixed }) == :wrong_wash
  expect hazard_in(Observation { ..untouched, versions: mixed, has_washed: false }) == :incompatible
}

test "an old image may go only once every board has passed its trial and switched" {
  var seen = Observation { ..untouched, has_passed_trial: [true; 4] }
  seen.has_old_image[each(0..4)] = false
  expect hazard_in(seen) == :early_erase
  seen.versions = change.target
  expect hazard_in(seen) is none
  seen.has_passed_trial[each(0..4)] = false
  expect hazard_in(seen) == :early_erase
}
