import ./examples { misfit, fit }
import ./fits { Record }
import ./kinds { Property }

const tube = examples.item("tube", :tubing)

const on_ward = [
  examples.item("old tube", :tubing),
  examples.item("holder", :holder),
  examples.item("clamp", :clamp),
  examples.item("cap", :cap, [(:disinfectant, "Alcohol")]),
  examples.item("liner", :liner),
]

const spares = [
  examples.item("holder 2", :holder),
  Item { ..examples.item("holder 3", :holder), shelf_pieces: 1 },
  Item { ..examples.item("sold-out holder", :holder), supplier_packs: 0 },
  examples.item("clamp 2", :clamp),
  examples.item("plain cap", :cap, [(:disinfectant, "None")]),
]

fn story(take records: List<Record>, take marks: Map<Text, List<Property>> = Map()) -> List<Text> {
  hospital = Hospital {
    items: on_ward.list() + spares.list(),
    wards: [],
    catalog_records: records,
    marks,
  }

  follow(hospital, on_ward, tube).map(joint => match joint.outcome {
    :stays => "{joint.companion.code} stays"
    :unknown => "{joint.companion.code} unknown"
    :changes_to(item) => "{joint.companion.code} to {item.code}"
    :dead_end => "{joint.companion.code} dead end"
  })
}

test "with no records, each companion is unknown, and nothing else is looked at" {
  expect story([]) == ["holder unknown", "cap unknown"]
}

test "an unknown companion isn't replaced, even by one that's known to fit" {
  expect story([fit("tube", "holder 2"), fit("tube", "cap")]) == ["holder unknown", "cap stays"]
}

test "a new holder is checked against the clamp, which may have to change too" {
  records = [misfit("tube", "holder"), fit("tube", "holder 2"), fit("tube", "cap")].list()
  expect story(records) == ["holder to holder 2", "clamp unknown", "cap stays"]
  expect story(records + [misfit("holder 2", "clamp"), fit("holder 2", "clamp 2")])
    == ["holder to holder 2", "clamp to clamp 2", "cap stays"]
}

test "the replacement that causes the least trouble is chosen, and then the best stocked" {
  records = [misfit("tube", "holder"), fit("tube", "holder 2"), fit("tube", "holder 3")].list()
  expect story(records)[0] == "holder to holder 3"
  expect story(records + [fit("holder 2", "clamp")])[0] == "holder to holder 2"
  expect story(records + [misfit("holder 3", "clamp")])[0] == "holder to holder 2"
}

test "a replacement that's untried, sold out or clinically different is no way out" {
  expect story([
    misfit("tube", "holder"), fit("tube", "sold-out holder"), misfit("tube", "cap"),
    fit("tube", "plain cap"),
  ]) == ["holder dead end", "cap dead end"]
}

test "a mark holds further down a chain, and an unrecorded value doesn't meet it" {
  records = [
    misfit("tube", "holder"), fit("tube", "holder 2"), misfit("holder 2", "clamp"),
    fit("holder 2", "clamp 2"),
  ].list()
  expect story(records, marks: Map.of_pairs([("clamp", [:material])]))[1] == "clamp dead end"
  expect story(records, marks: Map.of_pairs([("clamp 2", [:material])]))[1] == "clamp to clamp 2"
}
