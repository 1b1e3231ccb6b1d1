import ./examples
import ./hospital { Hospital }
import ./moves

const missing = examples.item("old", :tubing)

// Ward A uses 1 a day and gets x, and B uses 2 and gets y. C already uses 5 a day of `in_use`.
// Returns what comes off x and y, in an order for 10 days.
fn shares_of(leftover: Size, in_use: Str = "neither") -> List<Size> {
  (a, b) = (examples.ward("A", [("old", 1)]), examples.ward("B", [("old", 2)]))
  hospital = Hospital {
    items: [],
    wards: [a, b, examples.ward("C", [(in_use, 5)])],
    catalog_records: [],
  }

  wards = [
    WardPlan { ward: a, stand_in: examples.item("x", :tubing), joints: [] },
    WardPlan { ward: b, stand_in: examples.item("y", :tubing), joints: [] },
  ]
  moves.order_on(hospital, missing, wards, 10, leftover).map(line => line.taken_off)
}

test "two stand-ins share what's left by their wards' use, and the second has the odd piece" {
  expect shares_of(0) == [0, 0]
  expect shares_of(1) == [0, 1]
  expect shares_of(9) == [3, 6]
  expect shares_of(11) == [3, 8]
  expect shares_of(31) == [10, 20]
}

test "a ward that already uses a stand-in doesn't add to its share" {
  expect shares_of(9, in_use: "x") == [3, 6]
  expect shares_of(9, in_use: "y") == [3, 6]
}

test "no more comes off a stand-in than the wards that switch to it would use" {
  expect shares_of(29, in_use: "x") == [9, 20]
  expect shares_of(60, in_use: "x") == [10, 20]
  expect shares_of(60, in_use: "y") == [10, 20]
  expect shares_of(999, in_use: "x") == [10, 20]
}
