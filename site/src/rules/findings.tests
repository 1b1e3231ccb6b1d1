import ./examples { clamp_meets, plan_on }
import ./knock_on { Outcome }
import ./ward_groups { setups_of }

test "a change counts once whatever caused it, but each unknown pair is its own question" {
  change = Outcome.changes_to(examples.item("clamp 2", :clamp))
  plan = plan_on([
    clamp_meets("A", "holder 1", change),
    clamp_meets("B", "holder 2", :unknown),
    clamp_meets("C", "holder 3", change),
    clamp_meets("D", "holder 4", :unknown),
    clamp_meets("E", "holder 2", :unknown),
    clamp_meets("F", "holder 5", :stays),
  ])
  expect findings_of(plan).map(finding => finding.ward_names.join("")) == ["AC", "BE", "D"]
  expect setups_of(plan).map(setup => setup.ward_names.join("")) == ["A", "BE", "C", "D", "F"]
  expect tally_of(plan) == Tally { dead_ends: 0, unknowns: 2, changes: 1 }
}

test "a dead end on one ward blocks a plan, and doesn't hide an unknown fit on another" {
  plan = plan_on([clamp_meets("A", "holder 1", :unknown), clamp_meets("B", "holder 2", :dead_end)])
  expect plan.standing() == :blocked
  expect tally_of(plan) == Tally { dead_ends: 1, unknowns: 1, changes: 0 }
}
