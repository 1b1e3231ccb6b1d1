import ./examples { plan_on }
import ./plans { WardPlan }

test "wards with different stand-ins are drawn apart, even where nothing joins to either" {
  (tube, other) = (examples.item("tube", :tubing), examples.item("tube 2", :tubing))
  plan = plan_on([("A", tube), ("B", other), ("C", tube)].map(((name, stand_in)) => {
    WardPlan { ward: examples.ward(name, []), stand_in, joints: [] }
  }))

  expect setups_of(plan).map(setup => "{setup.stand_in.code} in {setup.ward_names.join("")}")
    == ["tube in AC", "tube 2 in B"]
}
