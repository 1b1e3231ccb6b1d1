import ./examples { plan_on }

fn line(delivery_days: Size, shelf_pieces: Size) -> OrderLine {
  OrderLine(Item { ..examples.item("cap", :cap), delivery_days, shelf_pieces }, 1, 30)
}

test "a switch waits for its slowest delivery, but not for what's on the shelf already" {
  order = [line(2, 0), line(6, 29), line(9, 30)].list()
  expect Plan { ..plan_on([]), order }.delivery_days() == 6
}
