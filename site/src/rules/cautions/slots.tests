import ../examples { misfit, fit }
import ../hospital { Hospital }

fn holder(code: Str, slots: Int?) -> Item {
  count = slots else return examples.item(code, :holder)
  examples.item(code, :holder, [(:slots, "{count}")])
}

// New tubing fits only the new holder. Wards A and C have 2 and 5 of the first holder, and B has 7
// of the second. D has the first too, but not the tubing, and E has the new holder already.
fn losses(first: Int?, second: Int?, new: Int?) -> List<Text> {
  (missing, tube) = (examples.item("old tube", :tubing), examples.item("tube", :tubing))
  hospital = Hospital {
    items: [missing, tube, holder("first", first), holder("second", second), holder("new", new)],
    wards: [
      examples.ward("A", [("old tube", 90), ("first", 2)]),
      examples.ward("B", [("old tube", 90), ("second", 7)]),
      examples.ward("C", [("old tube", 90), ("first", 5)]),
      examples.ward("D", [("first", 100)]),
      examples.ward("E", [("old tube", 90), ("new", 100)]),
    ],
    catalog_records: [misfit("tube", "first"), misfit("tube", "second"), fit("tube", "new")],
  }

  slot_losses(plans.plan_switch(hospital, missing, tube, 30), missing).map(loss => {
    "{loss.new_holder.code}: {loss.new_slots} for {loss.old_slots} in {loss.ward_names.join("")}"
  })
}

test "each old holder has its own total, over just the wards that give it up" {
  expect losses(3, 10, 2) == ["new: 14 for 21 in AC", "new: 14 for 70 in B"]
}

test "equal, more or unrecorded slots are no loss" {
  expect losses(3, 2, 3) == []
  expect losses(3, 4, none) == []
  expect losses(none, 4, 3) == ["new: 21 for 28 in B"]
}
