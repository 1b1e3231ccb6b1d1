import random
import ./data/sample { larkfield }
import ./rules/cautions/misfits { misfits_that_stay }
import ./rules/examples { misfit, fit, random_records, request_for }
import ./rules/fits { Record }
import ./rules/hospital { Item }
import ./rules/plans { Plan, WardPlan, plan_switch }
import ./rules/splits { Fixed, best_split }

fn larkfield_with(checks: List<Record>) -> Hospital { Hospital { ..larkfield, checks } }

fn text_for(code: Str, take checks: List<Record> = []) -> Text {
  hospital = larkfield_with(checks)
  request = Request { ..request_for("TUB-100"), required: [:drop_factor] }
  chosen = shortlist.shortlist(hospital, request).filter(it => it.item.code == code)
  Draft(hospital, request, chosen.map(it => it.plan)).plain_text(" By Friday, please. ")
}

test "a draft sets out an option in full" {
  paragraphs = text_for("TUB-300").split_text("\n\n").list()
  expect paragraphs[1].contains(
    "140 a day: Intensive care, Emergency, Surgery, Oncology, Maternity."
  )
  expect paragraphs[1].ends_with("735 pieces left, enough for 5 days.")
  expect paragraphs[2] == "From the buyer: By Friday, please."
  expect paragraphs[3] == """
    Option 1: Pellam Steadydrip (TUB-300)
    - Drop factor: 20 drops/mL [Must match: 20 drops/mL]
    - Latex: None [Now: None]
    - DEHP: None [Now: None]
    - Length: 250 cm (differs) [Now: 230 cm]
    - Filter: 15 µm [Now: 15 µm]
    - Ports: 3 (differs) [Now: 2]
    - Fit on the wards: Every new fit is confirmed
    - Known changes: Aldery Snap Holder → Pellam Multigrip (Slots: 4), in Intensive care, Emergency
        Aldery Seal Cap → Pellam Port Cap, in Surgery, Oncology, Maternity
    - Unknown fits: None
    - Dead ends: None
    - Worth a bench check: None
    - Bench checks used: None
    - Supply: 18 days, limited by the port cap
    - Order for 30 days: 105 boxes of Pellam Steadydrip
        9 boxes of Pellam Multigrip
        39 boxes of Pellam Port Cap
    - Cost: $10,941.00
    - Cautions: The supplier has only 24 of the 39 boxes of Pellam Port Cap.
        Delivery takes 7 days, but Aldery Flowline 20 lasts only 5 days.
    """
}

test "a draft names each unknown fit, dead end and unrecorded property" {
  lines = text_for("TUB-400").lines().map(line => "{line}")
  expect lines.has(
    "- Unknown fits: Aldery Swab Cap with Norwick Infusa, in Intensive care, Emergency"
  )
  expect lines.has("    Brack Twin Cradle with Norwick Infusa, in Surgery, Oncology")
  expect lines.has("- Cost: $9,720.00, and may grow")
  expect text_for("TUB-500")
    .contains("- Dead ends: Norwick Amber Extension doesn't fit Ostrel Monoline, in Oncology\n")
  expect text_for("TUB-700").contains("- Latex: Not recorded [Now: None]")
}

test "a draft credits just the bench checks that the option rests on" {
  checks = [misfit("CAP-15", "TUB-500"), fit("TUB-500", "CAP-25"), fit("TUB-400", "HLD-20")].list()
  expect text_for("TUB-500", checks: checks).contains("""
    - Bench checks used: Aldery Swab Cap doesn't fit Ostrel Monoline. Test. Overrules: Ostrel data sheet
        Ostrel Monoline fits Corvane Scrub Cap. Test
    - Supply
    """)
}

test "a draft names the bench check that rules out a companion's last replacement" {
  expect text_for("TUB-200", checks: [misfit("TUB-200", "CAP-25")]).contains("""
    - Dead ends: Aldery Swab Cap doesn't fit Corvane Clearway, in Intensive care, Emergency
    - Worth a bench check: None
    - Bench checks used: Corvane Clearway doesn't fit Corvane Scrub Cap. Test. Overrules: Corvane data sheet
    """)
}

test "a pair to try is listed once, though three wards have its dead end" {
  expect text_for("TUB-300", checks: [misfit("TUB-300", "CAP-30")]).contains("""
    - Dead ends: Aldery Seal Cap doesn't fit Pellam Steadydrip, in Surgery, Oncology, Maternity
    - Worth a bench check: Corvane Plain Cap with Pellam Steadydrip
    - Bench checks used
    """)
}

test "a pair to try is listed once, though it's a way out of several dead ends" {
  expect text_for("TUB-200", checks: [misfit("TUB-200", "HLD-30")]).contains("""
        Brack Twin Cradle doesn't fit Corvane Clearway, in Surgery, Oncology
        Corvane Wide-Jaw Holder doesn't fit Corvane Clearway, in Maternity
    - Worth a bench check: Pellam Multigrip with Corvane Clearway
    - Bench checks used
    """)
}

// Picks an item that's in use, and makes up checks on a third of the pairs in its family.
fn random_case(seed: u64) -> (Request, List<Record>) {
  var rng = random.new(seed)
  in_use = larkfield.items.filter(item => larkfield.use_of(item) > 0)
  request = Request { ..request_for(in_use[rng.below(in_use.size)].code), required: [] }
  (request, random_records(edit rng, request.missing.kind.family))
}

// Every candidate, and then the best split if there is one.
fn options_in(hospital: Hospital, request: Request) -> List<Plan> {
  var plans = shortlist.shortlist(hospital, request).map(it => it.plan)
  if best_split(hospital, request, Map()) is some(split) { plans.push(split) }
  plans
}

// Gives each ward the same stand-in as the plan does, under other checks.
fn replanned(plan: Plan, request: Request, checks: List<Record>) -> Plan {
  hospital = larkfield_with(checks)
  if plan.stand_ins is :single(item) { return plan_switch(hospital, request.missing, item, 30) }
  fixed = Map.of(plan.wards, on_ward => (on_ward.ward.name, on_ward.stand_in.code))
  best_split(hospital, request, fixed) else panic("it's still a split")
}

test "an option would be just the same without the checks that its draft leaves out" (seed: u64) {
  (request, checks) = random_case(seed)
  hospital = larkfield_with(checks)
  for plan in options_in(hospital, request) {
    text = Draft(hospital, request, [plan]).plain_text("")
    named = checks.filter(check => text.contains(check.source))
    expect replanned(plan, request, named) == plan
    expect misfits_that_stay(larkfield_with(named), request.missing, plan)
      == misfits_that_stay(hospital, request.missing, plan)
  }
}

test "a draft doesn't promise a supply that rests on an unknown fit" {
  expect text_for("TUB-400").contains("- Supply: 45 days, and may shrink\n")
}

// Settles each unknown fit and dead end by having the companion change, if anything can replace it.
fn answers_to(plan: Plan) -> List<Record> {
  var records = List<Record>()
  for joint in plan.wards.flat_map(on_ward => on_ward.joints) {
    if joint.outcome is :stays | :changes_to(_) { continue }
    for item in larkfield.items_of(joint.companion.kind) {
      does_fit = item.code != joint.companion.code
      records.push(Record { ..fit(joint.incoming.code, item.code), does_fit })
    }
  }

  records
}

test "a figure that an open question could change is never given as final" (seed: u64) {
  (request, checks) = random_case(seed)
  hospital = larkfield_with(checks)
  for plan in options_in(hospital, request) {
    text = Draft(hospital, request, [plan]).plain_text("")
    settled = replanned(plan, request, checks + answers_to(plan))
    expect settled.days_of_supply() == plan.days_of_supply() or text.contains("and may shrink")
    expect settled.cost() == plan.cost() or text.contains("and may grow")
  }
}

fn row(draft: Draft, label: Str) -> List<Text> {
  found = draft.topics.first_where(it => it.label == label) else panic("a topic is missing")
  found.cells[0].lines.map(line => line.text)
}

// Carries out a ward's plan, and returns all that the ward then has, in the catalog's order.
fn supplies_after(on_ward: WardPlan) -> List<Item> {
  var by_kind = Map.of(larkfield.supplies_on(on_ward.ward), item => (item.kind, item))
  by_kind[on_ward.stand_in.kind] = on_ward.stand_in
  for joint in on_ward.joints {
    if joint.outcome is :changes_to(item) { by_kind[item.kind] = item }
  }

  by_kind.values()
}

test "a draft owns up to every misfit that its plan leaves in the chain, and no other" (seed: u64) {
  // The second lot of checks is often in another family, which the plan has nothing to do with.
  (request, own_checks) = random_case(seed)
  checks = own_checks + random_case(~seed).1
  hospital = larkfield_with(checks)
  for plan in options_in(hospital, request) {
    draft = Draft(hospital, request, [plan])
    var staying = Map<Text, List<Text>>()
    for on_ward in plan.wards {
      ward = on_ward.ward
      chain = supplies_after(on_ward).filter(it => it.kind.family == request.missing.kind.family)
      for at, b in chain {
        for a in chain[..at].filter(it => hospital.fit(it, b) == :misfit) {
          if ward.uses.has(a.code) and ward.uses.has(b.code) {
            staying.get_or_insert("{a.name} doesn't fit {b.name}", []).push(ward.name)
          } else {
            expect row(draft, "Dead ends").any(line => {
              line.contains(a.name) and line.contains(b.name) and line.contains(ward.name)
            })
          }
        }
      }
    }

    expected = staying.map((pair, wards) => "{pair}, and both stay, in {wards.join(", ")}.")
    expect row(draft, "Cautions").filter(line => line.contains("both stay")).sorted()
      == expected.sorted()
  }
}

test "a draft that counts on what's left owns up to each fit that it would need" (seed: u64) {
  (unticked, checks) = random_case(seed)
  (request, missing) = (Request { ..unticked, is_using_up: true }, unticked.missing)
  hospital = larkfield_with(checks)
  for plan in options_in(hospital, request) {
    is_counted_on = plan.order.any(line => line.taken_off > 0)
    var expected = List<Text>(), beside = List<Item>()
    for item in larkfield.items.filter(it => is_counted_on and it.kind.joins(missing.kind)) {
      wards = plan.wards.filter(it => supplies_after(it).has(item)).map(it => it.ward.name)
      if wards.is_empty() { continue }
      beside.push(item)
      verb = match hospital.fit(missing, item) {
        :fits => continue
        :misfit => "doesn't fit"
        :unknown => "isn't known to fit"
      }

      expected.push("What's left of {missing.name} {verb} {item.name}, in {wards.join(", ")}.")
    }

    draft = Draft(hospital, request, [plan])
    expect row(draft, "Cautions").filter(line => line.starts_with("What's left")) == expected

    // The tick adds the checks on those pairs, passed or failed, and no others.
    without = Draft(hospital, unticked, [plan]).plain_text("")
    expect not without.contains("What's left")
    for check in checks {
      is_used = beside.any(item => check.pair.is_of(missing.code, item.code))
      expect row(draft, "Bench checks used").any(line => line.contains(check.source))
        == (is_used or without.contains(check.source))
    }
  }
}

// The supplier is out of about half of the items, and their shelves last for about these days.
fn with_scarce_stock(take hospital: Hospital, days: Int, seed: u64) -> Hospital {
  var rng = random.new(~seed)
  for edit item in hospital.items {
    item.supplier_packs *= rng.below(2)
    item.shelf_pieces = max(0, larkfield.use_of(item) * (days - 1 + rng.below(3)) - rng.below(2))
  }

  hospital
}

test "a draft warns of each companion that it keeps and that can't last, and no other" (seed: u64) {
  (usual, checks) = random_case(seed)
  request = Request { ..usual, cover_days: 1 + Int(seed % 40) }
  hospital = with_scarce_stock(larkfield_with(checks), request.cover_days, seed)
  for plan in options_in(hospital, request) {
    var expected = List<Text>()
    for item in hospital.items.filter(it => not it.kind.is_reusable and it.supplier_packs == 0) {
      daily = hospital.wards.sum(ward => Int(ward.uses.get(item.code) else 0))
      keeping = plan.wards.filter(on_ward => {
        on_ward.joints.any(joint => joint.companion == item)
          and supplies_after(on_ward).any(it => it.code == item.code)
      })

      if keeping.is_empty() or item.shelf_pieces >= daily * request.cover_days { continue }
      wards = keeping.map(on_ward => on_ward.ward.name).join(", ")
      days = (item.shelf_pieces / daily).with_noun("day", "days")
      expected.push(
        "{item.name} stays, in {wards}, but the supplier has none and it lasts only {days}."
      )
    }

    cautions = row(Draft(hospital, request, [plan]), "Cautions")
    expect cautions.filter(line => line.contains(" stays, ")) == expected
  }
}

test "a draft says which record a check contradicts, and adds nothing to any other" (seed: u64) {
  (usual, checks) = random_case(seed)
  request = Request { ..usual, is_using_up: seed % 2 == 0 }
  hospital = larkfield_with(checks)
  for plan in options_in(hospital, request) {
    for line in row(Draft(hospital, request, [plan]), "Bench checks used") {
      if line == "None" { continue }
      check = checks.first_where(it => line.contains(it.source)) else panic("it names a check")
      record = larkfield.catalog_records.first_where(
        it => it.pair.is_of(check.pair.first, check.pair.second)
      )
      if record is some(found) and found.does_fit != check.does_fit {
        expect line.ends_with("{check.source}. Overrules: {found.source}")
      } else {
        expect line.ends_with(check.source)
      }
    }
  }
}

// Drafts the split of the tubing that gives Intensive care one stand-in and Emergency another.
fn split_draft(first: Str, second: Str, take checks: List<Record> = []) -> Draft {
  hospital = larkfield_with(checks)
  request = Request { ..request_for("TUB-100"), required: [] }
  var fixed: Fixed = Map.of(larkfield.wards, ward => (ward.name, "{first}"))
  fixed["Emergency"] = second
  split = best_split(hospital, request, fixed) else panic("there's a split")
  Draft(hospital, request, [split])
}

test "a split's property has a line for each stand-in only where they differ from each other" {
  others = "Intensive care, Surgery, Oncology, Maternity"
  draft = split_draft("TUB-700", "TUB-110")
  expect row(draft, "Latex") == ["None, in Emergency", "Not recorded, in {others}"]
  expect row(draft, "Length") == ["180 cm (differs), in Emergency", "200 cm (differs), in {others}"]
  expect row(draft, "DEHP") == ["None"]
}

test "a split credits no check on a chain that it doesn't use" {
  // Only Emergency gets Infusa, and it has the swab cap but not the cradle.
  checks = [fit("TUB-400", "HLD-20"), fit("TUB-400", "CAP-15"), fit("TUB-700", "CAP-10")].list()
  expect row(split_draft("TUB-110", "TUB-400", checks: checks), "Bench checks used")
    == ["Norwick Infusa fits Aldery Swab Cap. Test"]
}
