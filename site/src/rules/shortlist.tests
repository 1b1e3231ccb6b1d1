import random
import ../data/sample { larkfield }
import ./examples { random_records, request_for }
import ./findings { tally_of }
import ./plans { WardPlan }

fn summary(candidate: Candidate) -> Text {
  (tally, days) = (tally_of(candidate.plan), candidate.plan.days_of_supply() else -1)
  "{candidate.item.code} {tally.changes}/{tally.unknowns}/{tally.dead_ends} {days}d"
}

test "tubing is ranked by standing, then by changes, then by days of supply" {
  expect shortlist(larkfield, request_for("TUB-100")).map(summary) == [
    "TUB-110 2/0/0 34d",  // 60 + 32 × 150 pieces, at 140 a day
    "TUB-300 2/0/0 18d",  // 2,400 of its caps, at 130 a day
    "TUB-200 5/0/0 65d",
    "TUB-400 0/2/0 45d",
    "TUB-500 0/0/1 85d",
  ]
}

test "putting supply first doesn't lift a candidate that has open questions" {
  ranked = shortlist(larkfield, Request { ..request_for("TUB-100"), priority: :longest_supply })
  expect ranked.map(it => it.item.code) == ["TUB-200", "TUB-110", "TUB-300", "TUB-400", "TUB-500"]
}

test "having no records doesn't make a candidate look easier" {
  records = larkfield.catalog_records.filter(record => record.pair.first != "TUB-200")
  ranked = shortlist(Hospital { ..larkfield, catalog_records: records }, request_for("TUB-100"))
  expect ranked[2..4].map(summary) == ["TUB-400 0/2/0 45d", "TUB-200 0/7/0 65d"]
}

// Ranks four holders for a ward with 50 in service. There are only 10 of each "scarce" one, and
// each "awkward" one needs a new clamp.
fn holders_by(priority: Priority) -> List<Text> {
  missing = examples.item("holder", :holder)
  var hospital = Hospital {
    items: [missing, examples.item("clamp", :clamp), examples.item("clamp 2", :clamp)],
    wards: [examples.ward("A", [("holder", 50), ("clamp", 50)])],
    catalog_records: [],
  }

  for code in ["scarce, awkward", "scarce", "awkward", "easy"] {
    supplier_packs = if code.contains("scarce") { 1 } else { 5 }
    hospital.items.push(Item { ..missing, code, supplier_packs })
    hospital.catalog_records += [examples.fit(code, "clamp"), examples.fit(code, "clamp 2")]
    if code.contains("awkward") {
      hospital.catalog_records.push(examples.misfit(code, "clamp"))
    }
  }

  request = Request { missing, required: [], cover_days: 30, priority }
  shortlist(hospital, request).map(it => it.item.code)
}

test "a lasting supply is the longest, and each priority breaks the other's ties" {
  expect holders_by(:fewest_changes) == ["easy", "scarce", "awkward", "scarce, awkward"]
  expect holders_by(:longest_supply) == ["easy", "awkward", "scarce", "scarce, awkward"]
}

// Carries out a ward's plan, and returns the items that are new to it, and all that it then has.
fn carried_out(stand_in: Item, on_ward: WardPlan) -> (List<Item>, List<Item>) {
  var incoming: List<Item> = [stand_in]
  for joint in on_ward.joints {
    if joint.outcome is :changes_to(item) { incoming.push(item) }
  }

  kept =
    larkfield.supplies_on(on_ward.ward).filter(item => incoming.all(it => it.kind != item.kind))
  (incoming, incoming + kept)
}

test "a plan is confirmed just when everything fits once it's carried out" (seed: u64) {
  var rng = random.new(seed)
  records = random_records(edit rng, :infusion, recorded: (7, 8), fitting: (2, 3))
  hospital = Hospital { ..larkfield, catalog_records: records }
  code = ["TUB-100", "HLD-10", "CLP-20", "CAP-10"][Int(seed % 4)]
  for candidate in shortlist(hospital, request_for(code)) {
    all_fit = candidate.plan.wards.all(on_ward => {
      (incoming, supplies) = carried_out(candidate.item, on_ward)
      expect supplies.size == on_ward.ward.uses.size
      incoming.all(a => supplies.all(b => not a.kind.joins(b.kind) or hospital.fit(a, b) == :fits))
    })

    expect (candidate.plan.standing() == :confirmed) == all_fit
  }
}

// A ward's cap has to change, and each of four others fits. Another ward may use any of those.
test "of replacements that are as easy as each other, none would have lasted longer" (seed: u64) {
  var rng = random.new(seed), caps = List<Item>()
  (missing, tube) = (examples.item("old tube", :tubing), examples.item("tube", :tubing))
  var hospital = Hospital {
    items: [missing, tube, examples.item("old cap", :cap)],
    wards: [examples.ward("A", [("old tube", 1), ("old cap", 1 + rng.below(40))])],
    catalog_records: [examples.misfit("tube", "old cap")],
  }

  for code in ["cap 1", "cap 2", "cap 3", "cap 4"] {
    (shelf_pieces, supplier_packs) = (1 + rng.below(400), rng.below(40))
    caps.push(Item { ..examples.item(code, :cap), shelf_pieces, supplier_packs })
    hospital.catalog_records.push(examples.fit("tube", code))
    if rng.below(2) == 0 {
      hospital.wards.push(examples.ward(code, [(code, 1 + rng.below(40))]))
    }
  }

  days_with_each = caps.filter_map(cap => {
    with_one = Hospital { ..hospital, items: hospital.items + [cap] }
    plan_switch(with_one, missing, tube, 30).days_of_supply()
  })

  hospital.items += caps
  expect plan_switch(hospital, missing, tube, 30).days_of_supply() == days_with_each.max()
}
