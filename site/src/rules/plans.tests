import ./examples { plan_on }

fn line(delivery_days: Size, shelf_pieces: Size) -> OrderLine {
  OrderLine(Item { ..examples.item("cap", :cap), delivery_days, shelf_pieces }, 1, 30)
}

test "a switch waits for its slowest delivery, but not for what's on the shelf already" {
  order = [line(2, 0), line(6, 29), line(9, 30)].list()
  expect Plan { ..plan_on([]), order }.delivery_days() == 6
}

test "of equally scarce items, the scarcest is the first in the catalog, not in the order" {
  [plenty, first, second] = ["plenty", "first", "second"].map(code => examples.item(code, :cap))
    else panic("there are three")
  hospital = Hospital { items: [plenty, first, second], wards: [], catalog_records: [] }
  order = [OrderLine(second, 7, 30), OrderLine(plenty, 6, 30), OrderLine(first, 7, 30)].list()
  expect Plan { ..plan_on([]), order }.scarcest(hospital) == first
}

test "a reusable item is the scarcest only if there are too few" {
  holder = examples.item("holder", :holder)
  hospital = Hospital { items: [holder], wards: [], catalog_records: [] }
  expect Plan { ..plan_on([]), order: [OrderLine(holder, 1000, 30)] }.scarcest(hospital) is none
  expect Plan { ..plan_on([]), order: [OrderLine(holder, 1001, 30)] }.scarcest(hospital) == holder
}
