test "an item is read with its packing, its properties and its use" {
  tubing = larkfield.item("TUB-100") else panic("it's in the catalog")
  expect tubing.packing == Packing { pieces_per_box: 25, boxes_per_case: 4, sold_by: :case }
  expect tubing.properties.get(:length) == "230 cm"
  expect larkfield.use_of(tubing) == 42 + 35 + 28 + 22 + 13
  expect larkfield.critical_properties_of(:tubing) == [:drop_factor, :latex, :dehp]
}

test "no two items share a code or a name" {
  expect Set.of(larkfield.items.map(item => item.code)).size == larkfield.items.size
  expect Set.of(larkfield.items.map(item => item.name)).size == larkfield.items.size
}

test "every item has a price, so a smaller order can't cost more" {
  expect larkfield.items.all(item => item.pack_price > 0)
}

test "no two wards share a name, since that's all that a finding or a drawing shows of one" {
  expect Set.of(larkfield.wards.map(ward => ward.name)).size == larkfield.wards.size
}

test "a ward uses only items from the catalog, and at most one of each kind" {
  for ward in larkfield.wards {
    expect Set.of(larkfield.supplies_on(ward).map(item => item.kind)).size == ward.uses.size
  }
}

test "each record is of two items that join, and no pair is recorded twice" {
  for record in larkfield.catalog_records {
    first = larkfield.item(record.pair.first) else panic("it's in the catalog")
    second = larkfield.item(record.pair.second) else panic("it's in the catalog")
    expect first.kind.joins(second.kind)
    expect larkfield.catalog_records.count(other => other.pair.is_of(first.code, second.code)) == 1
  }
}

test "all that a ward joins together today is on record as fitting" {
  for ward in larkfield.wards {
    supplies = larkfield.supplies_on(ward)
    for item in supplies {
      for other in supplies.filter(it => it.kind.joins(item.kind)) {
        expect larkfield.fit(item, other) == :fits
      }
    }
  }
}

test "only holders have slots, and each count is a number that can be added up" {
  for item in larkfield.items {
    slots = item.properties.get(:slots) else continue
    expect item.kind == :holder and slots.to_int() is some(1..=99)
  }
}
