const by_the_case = Packing { pieces_per_box: 25, boxes_per_case: 4, sold_by: :case }

test "a shelf count converts to pieces and back" {
  expect by_the_case.to_pieces(Count { cases: 2, boxes: 3, pieces: 7 }) == 282
  expect by_the_case.to_count(282) == Count { cases: 2, boxes: 3, pieces: 7 }
}

test "an order is rounded up to the pack that's sold, and an exact one is left alone" {
  expect [0, 1, 100, 101].map(pieces => by_the_case.packs_for(pieces)) == [0, 1, 1, 2]
  expect Packing { ..by_the_case, sold_by: :box }.packs_for(101) == 5
  expect Packing { ..by_the_case, sold_by: :piece }.packs_for(101) == 101
}

test "a count is written without its empty parts" {
  expect by_the_case.to_count(126).describe() == "1 case + 1 box + 1 piece"
  expect by_the_case.to_count(120_007).describe() == "1,200 cases + 7 pieces"
  expect by_the_case.to_count(0).describe() == "0 pieces"
}
