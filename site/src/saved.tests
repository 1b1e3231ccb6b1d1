import ./rules/examples { misfit, fit }
import ./rules/hospital { Item }

const tube = examples.item("tube", :tubing)
const cap = examples.item("cap", :cap)
const catalog = Hospital { items: [tube, cap], wards: [], catalog_records: [fit("tube", "cap")] }

test "a check overrules a data sheet until it's removed, whichever way round each names the pair" {
  var saved = Saved {}
  saved.add_check(misfit("cap", "tube"))
  expect saved.applied_to(catalog).fit(tube, cap) == :misfit
  saved.remove_check(Pair { first: "tube", second: "cap" })
  expect saved.applied_to(catalog) == catalog
}

test "a recount changes that item's shelf, and nothing else" {
  var saved = Saved {}
  saved.counts["cap"] = ShelfCount { cases: 2, boxes: 3, pieces: 7 }
  expect saved.applied_to(catalog)
    == Hospital { ..catalog, items: [tube, Item { ..cap, shelf_pieces: 117 }] }
}
