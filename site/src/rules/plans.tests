import ./examples
import ./knock_on { Outcome }

fn line(delivery_days: Size, shelf_pieces: Size) -> OrderLine {
  OrderLine(Item { ..examples.item("cap", :cap), delivery_days, shelf_pieces }, 1, 30)
}

test "a switch waits for its slowest delivery, but not for what's on the shelf already" {
  order = [line(2, 0), line(6, 29), line(9, 30)].list()
  expect Plan { item: examples.item("tube", :tubing), wards: [], order }.delivery_days() == 6
}

const tube = examples.item("tube", :tubing)

// A ward on which a new holder meets the clamp.
fn clamp_meets(ward_name: Str, holder: Str, outcome: Outcome) -> WardPlan {
  (incoming, companion) = (examples.item(holder, :holder), examples.item("clamp", :clamp))
  WardPlan {
    ward: examples.ward(ward_name, []),
    stand_in: tube,
    joints: [Joint { incoming, companion, outcome }],
  }
}

fn plan_on(take wards: List<WardPlan>) -> Plan { Plan { item: tube, wards, order: [] } }

test "a change counts once whatever caused it, but each unknown pair is its own question" {
  change = Outcome.changes_to(examples.item("clamp 2", :clamp))
  plan = plan_on([
    clamp_meets("A", "holder 1", change),
    clamp_meets("B", "holder 2", :unknown),
    clamp_meets("C", "holder 3", change),
    clamp_meets("D", "holder 4", :unknown),
    clamp_meets("E", "holder 2", :unknown),
    clamp_meets("F", "holder 5", :stays),
  ])
  expect plan.findings().map(finding => finding.ward_names.join("")) == ["AC", "BE", "D"]
  expect plan.setups().map(setup => setup.ward_names.join("")) == ["A", "BE", "C", "D", "F"]
  expect plan.tally() == Tally { dead_ends: 0, unknowns: 2, changes: 1 }
}

test "a dead end on one ward blocks a plan, and doesn't hide an unknown fit on another" {
  plan = plan_on([clamp_meets("A", "holder 1", :unknown), clamp_meets("B", "holder 2", :dead_end)])
  expect plan.standing() == :blocked
  expect plan.tally() == Tally { dead_ends: 1, unknowns: 1, changes: 0 }
}

test "wards with different stand-ins are drawn apart, even where nothing joins to either" {
  other = examples.item("tube 2", :tubing)
  plan = plan_on([("A", tube), ("B", other), ("C", tube)].map(((name, stand_in)) => {
    WardPlan { ward: examples.ward(name, []), stand_in, joints: [] }
  }))

  expect plan.setups().map(setup => "{setup.stand_in.code} in {setup.ward_names.join("")}")
    == ["tube in AC", "tube 2 in B"]
}

test "of equally scarce items, the scarcest is the first in the catalog, not in the order" {
  [plenty, first, second] = ["plenty", "first", "second"].map(code => examples.item(code, :cap))
    else panic("there are three")
  hospital = Hospital { items: [plenty, first, second], wards: [], catalog_records: [] }
  order = [OrderLine(second, 7, 30), OrderLine(plenty, 6, 30), OrderLine(first, 7, 30)].list()
  expect Plan { ..plan_on([]), order }.scarcest(hospital) == first
}

test "a reusable item is the scarcest only if there are too few" {
  holder = examples.item("holder", :holder)
  hospital = Hospital { items: [holder], wards: [], catalog_records: [] }
  expect Plan { ..plan_on([]), order: [OrderLine(holder, 1000, 30)] }.scarcest(hospital) is none
  expect Plan { ..plan_on([]), order: [OrderLine(holder, 1001, 30)] }.scarcest(hospital) == holder
}
