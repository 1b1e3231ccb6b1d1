import ./examples

const old_cap = examples.item("old cap", :cap)
const cap = Item { ..examples.item("cap", :cap), shelf_pieces: 25 }
const holder = examples.item("holder", :holder)

test "an order covers the days asked for, less the shelf, in whole packs" {
  line = OrderLine(cap, 7, 30)
  expect (line.pieces_needed, line.packs, line.pieces_ordered()) == (210, 19, 190)
  expect line.cost() == 95.00
  expect line.days_of_supply() == 146
  expect OrderLine(cap, 5, 5).packs == 0
}

test "an order is short only if it's for more than the supplier has" {
  expect not OrderLine(cap, 41, 25).is_short()
  expect OrderLine(cap, 41, 26).is_short()
}

test "a reusable item is bought once, and limits the supply only if there are too few" {
  expect OrderLine(holder, 11, 30).packs == 2
  expect days_of_supply([OrderLine(holder, 1000, 30)]) is none
  expect days_of_supply([OrderLine(cap, 7, 30), OrderLine(holder, 1000, 30)]) == 146
  expect days_of_supply([OrderLine(cap, 7, 30), OrderLine(holder, 1001, 30)]) == 0
}

test "the wards' needs are added up before rounding, with those that use the item already" {
  wards = [examples.ward("A", [("cap", 2), ("holder", 50)])].list()
  moves = [
    Move { from: old_cap, to: cap, amount: 3 },
    Move { from: examples.item("old holder", :holder), to: holder, amount: 4 },
    Move { from: old_cap, to: cap, amount: 1 },
  ]
  order = order_for(Hospital { items: [], wards, catalog_records: [] }, moves, 7)
  expect order.map(line => "{line.item.code} {line.demand} {line.packs}")
    == ["cap 6 2", "holder 4 1"]
}

test "a ward that gives an item up no longer counts toward its demand" {
  wards = [examples.ward("A", [("cap", 2)]), examples.ward("B", [("old cap", 5)])].list()
  moves = [Move { from: old_cap, to: cap, amount: 5 }, Move { from: cap, to: old_cap, amount: 2 }]
  order = order_for(Hospital { items: [], wards, catalog_records: [] }, moves, 7)
  expect order.map(line => line.demand) == [5, 2]
}
