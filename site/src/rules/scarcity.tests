import ../data/sample { larkfield }
import ./examples { plan_on, request_for }
import ./shortlist

// What the order's limit would be for a single stand-in, and for a split.
fn limits(take order: List<OrderLine>, take items: List<Item>) -> (Item?, Item?) {
  hospital = Hospital { items, wards: [], catalog_records: [] }
  single = Plan { ..plan_on([]), order }
  split = Plan {
    ..single,
    stand_ins: :split(examples.item("x", :tubing), examples.item("y", :tubing)),
  }

  (limiting_item(single, hospital), limiting_item(split, hospital))
}

test "a plan names the companion that runs out first" {
  ranked = shortlist.shortlist(larkfield, request_for("TUB-100"))
  expect limiting_item(ranked[0].plan, larkfield) is none
  expect limiting_item(ranked[1].plan, larkfield)?.code == "CAP-30"
}

test "of equally scarce items, a single stand-in goes by its order, and a split by the catalog" {
  [plenty, first, second] = ["plenty", "first", "second"].map(code => examples.item(code, :cap))
    else panic("there are three")
  order = [OrderLine(second, 7, 30), OrderLine(plenty, 6, 30), OrderLine(first, 7, 30)].list()
  expect limits(order, [plenty, first, second]) == (some(second), some(first))
}

test "a reusable item is the scarcest only if there are too few" {
  holder = examples.item("holder", :holder)
  expect limits([OrderLine(holder, 1000, 30)], [holder]) == (none, none)
  expect limits([OrderLine(holder, 1001, 30)], [holder]) == (some(holder), some(holder))
}
