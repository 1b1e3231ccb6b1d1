import ./examples

const missing = examples.item("missing", :tubing, [(:latex, "None"), (:length, "2 m")])

const others = [
  examples.item("twin", :tubing, [(:length, "2 m"), (:latex, "None")]),
  examples.item("short", :tubing, [(:latex, "None"), (:length, "1 m")]),
  examples.item("rubber", :tubing, [(:latex, "Present"), (:length, "2 m")]),
  examples.item("unlabeled", :tubing, [(:length, "2 m")]),
  Item { ..missing, code: "cap", kind: :cap },
  Item { ..missing, code: "sold out", supplier_packs: 0 },
  Item { ..missing, code: "leftover", supplier_packs: 0, shelf_pieces: 1 },
]

fn found(required: [Property]) -> List<Text> {
  hospital = Hospital { items: [missing] + others.list(), wards: [], catalog_records: [] }
  stand_ins(hospital, missing, required).map(item => item.code)
}

test "with nothing required, any other item of the kind that can be had will do" {
  expect found([]) == ["twin", "short", "rubber", "unlabeled", "leftover"]
}

test "an item is left out if a required property differs or isn't recorded" {
  expect found([:latex]) == ["twin", "short", "leftover"]
  expect found([:latex, :length]) == ["twin", "leftover"]
}

test "a property that's recorded for neither item isn't a match" { expect found([:dehp]) == [] }

test "an objection names only the properties that are at fault" {
  expect objection_to(others[1], missing, [:latex, :length]) == :differs([:length])
  expect objection_to(others[5], missing, [:latex]) == :out_of_stock
}
