// Checks whole plans against a slow, plain model, in hospitals that are made up at random. The
// model is written from README.md, and mustn't call the rules that it checks.
import random
import ../data/sample { larkfield }
import ../saved { Saved }
import ./examples
import ./fits { Record }
import ./hospital { Hospital, Item, Ward }
import ./kinds { Family, Kind, Property }
import ./plans { Plan }
import ./shortlist { Request }
import ./knock_on

// Takes one family of the catalog, and makes up its stock, its wards and its records. A pair may
// have no record, or two that disagree.
fn random_hospital(seed: u64) -> Hospital {
  var rng = random.new(seed)
  family = [Family.infusion, :infusion, :suction, :feeding, :monitoring][rng.below(5)]
  var items = larkfield.items.filter(item => item.kind.family == family)
  for edit item in items {
    item.shelf_pieces = rng.below(3) * rng.below(100)
    item.supplier_packs = rng.below(12)
  }

  var wards = ["A", "B", "C", "D"].map(name => examples.ward(name, []))
  for edit ward in wards {
    for kind in Kind.all {
      choices = items.filter(item => item.kind == kind)
      if choices.is_empty() or rng.below(6) == 0 { continue }
      ward.uses[choices[rng.below(choices.size)].code] = 1 + rng.below(40)
    }
  }

  var records = List<Record>()
  for a in items {
    for b in items {
      if not a.kind.joins(b.kind) or rng.below(3) == 0 { continue }
      records.push(Record { ..examples.fit(a.code, b.code), does_fit: rng.below(5) < 3 })
    }
  }

  Hospital { items, wards, records }
}

// Makes up the ticks for most items. Any property may be ticked, and a critical one may not be.
fn random_ticks(hospital: Hospital, seed: u64) -> Saved {
  var rng = random.new(~seed), saved = Saved {}
  for item in hospital.items {
    if rng.below(3) == 0 { continue }
    var ticked = List<Property>()
    for property in hospital.properties_of(item.kind) {
      if rng.below(2) == 0 { ticked.push(property) }
    }

    saved.choices_for(item.code).required = ticked
  }

  saved
}

fn random_marked_hospital(seed: u64) -> Hospital {
  catalog = random_hospital(seed)
  random_ticks(catalog, seed).applied_to(catalog)
}

// A request for each item that the first ward uses.
fn requests_in(hospital: Hospital) -> List<Request> {
  hospital.items.filter(item => hospital.wards[0].uses.has(item.code)).map(missing => {
    Request { missing, required: [], cover_days: 9, priority: :fewest_changes }
  })
}

fn do_fit(hospital: Hospital, a: Item, b: Item) -> Bool? {
  var answer: Bool? = none
  for record in hospital.records {
    (first, second) = (record.pair.first, record.pair.second)
    if first == a.code and second == b.code { answer = record.does_fit }
    if first == b.code and second == a.code { answer = record.does_fit }
  }

  answer
}

fn pack_of(item: Item) -> Int {
  match item.packing.sold_by {
    :piece => 1
    :box => item.packing.pieces_per_box
    :case => item.packing.pieces_per_box * item.packing.boxes_per_case
  }
}

fn stock_of(item: Item) -> Int { item.shelf_pieces + item.supplier_packs * pack_of(item) }

fn daily_use(wards: [Ward], item: Item) -> Int {
  wards.sum(ward => Int(ward.uses.get(item.code) else 0))
}

// What becomes of one ward. `trouble` counts its dead ends, unknown fits and changes.
data Ending { trouble: (Int, Int, Int) = (0, 0, 0), new_items: List<Item> = [] }

fn bring_in(hospital: Hospital, ward: Ward, incoming: Item, settled: List<Kind>) -> Ending {
  var ending = Ending { new_items: [incoming] }
  for companion in hospital.items {
    if not ward.uses.has(companion.code) or settled.has(companion.kind) { continue }
    if not incoming.kind.joins(companion.kind) { continue }
    part = match do_fit(hospital, incoming, companion) {
      some(true) => Ending {}
      none => Ending { trouble: (0, 1, 0) }
      some(false) => change(hospital, ward, incoming, companion, settled + [incoming.kind])
    }

    (before, more) = (ending.trouble, part.trouble)
    ending.trouble = (before.0 + more.0, before.1 + more.1, before.2 + more.2)
    ending.new_items += part.new_items
  }

  ending
}

// Tries every replacement for the companion, and keeps the best.
fn change(
  hospital: Hospital,
  ward: Ward,
  incoming: Item,
  companion: Item,
  settled: List<Kind>,
) -> Ending {
  of_its_kind = hospital.items.filter(item => item.kind == companion.kind)
  critical = of_its_kind.flat_map(item => item.properties.keys()).filter(it => it.is_critical)
  required = critical + (hospital.marks.get(companion.code) else [])
  suitable = of_its_kind.filter(item => {
    stock_of(item) > 0 and do_fit(hospital, incoming, item) == true and required.all(property => {
      item.properties.has(property)
        and item.properties.get(property) == companion.properties.get(property)
    })
  })

  endings = suitable.map(item => bring_in(hospital, ward, item, settled))
  ranked = endings.sorted_by(ending => {
    item = ending.new_items[0]
    daily = daily_use(hospital.wards, item) + daily_use(hospital.wards, companion)
    days = if item.kind.is_reusable { 0 } else { stock_of(item) / daily }
    (ending.trouble, -days, -stock_of(item))
  })

  best = ranked.first() else return Ending { trouble: (1, 0, 0) }
  Ending { ..best, trouble: (best.trouble.0, best.trouble.1, best.trouble.2 + 1) }
}

test "each ward gets the replacements that a plain search finds best" (seed: u64) {
  hospital = random_marked_hospital(seed)
  for request in requests_in(hospital) {
    for plan in shortlist.shortlist(hospital, request) {
      for on_ward in plan.wards {
        ending = bring_in(hospital, on_ward.ward, plan.item, [])
        tally = knock_on.tally(on_ward.joints)
        expect (tally.dead_ends, tally.unknowns, tally.changes) == ending.trouble
        for item in ending.new_items[1..] {
          expect on_ward.joints.any(joint => joint.outcome == :changes_to(item))
        }
      }
    }
  }
}

// Makes the switch. Returns what each ward then uses, and how much of each item was newly taken up.
fn after_switch(hospital: Hospital, missing: Item, stand_in: Item) -> (List<Ward>, Map<Text, Int>) {
  var wards = hospital.wards, taken_up = Map<Text, Int>()
  for at, ward in hospital.wards {
    if not ward.uses.has(missing.code) { continue }
    for item in bring_in(hospital, ward, stand_in, []).new_items {
      for former in hospital.items.filter(it => it.kind == item.kind) {
        amount = ward.uses.get(former.code) else continue
        wards[at].uses.swap_remove(former.code)
        wards[at].uses[item.code] = amount
        taken_up.get_or_insert(item.code, 0) += amount
      }
    }
  }

  (wards, taken_up)
}

fn check_order(hospital: Hospital, request: Request, plan: Plan) {
  (wards, taken_up) = after_switch(hospital, request.missing, plan.item)
  expect plan.order.map(line => line.item.code).sorted() == taken_up.keys().sorted()
  var cents = 0, lasts = List<Int>()
  for line in plan.order {
    item = line.item
    daily = daily_use(wards, item)
    needed = if item.kind.is_reusable { taken_up[item.code] } else { daily * request.cover_days }
    var packs = 0
    while item.shelf_pieces + packs * pack_of(item) < needed { packs += 1 }
    expect line.packs == packs and line.pieces_ordered() == packs * pack_of(item)
    expect line.is_short() == (stock_of(item) < needed)
    cents += packs * item.pack_price.units
    if not item.kind.is_reusable { lasts.push(stock_of(item) / daily) }
    if item.kind.is_reusable and stock_of(item) < needed { lasts.push(0) }
  }

  expect plan.cost().units == cents
  expect plan.days_of_supply() == lasts.min()
}

test "an order is what the wards would use once the switch was made" (seed: u64) {
  hospital = random_marked_hospital(seed)
  for request in requests_in(hospital) {
    for plan in shortlist.shortlist(hospital, request) { check_order(hospital, request, plan) }
  }
}

test "no replacement differs on anything that's ticked for the item that it replaces" (seed: u64) {
  catalog = random_hospital(seed)
  saved = random_ticks(catalog, seed)
  hospital = saved.applied_to(catalog)
  for plan in requests_in(hospital).flat_map(request => shortlist.shortlist(hospital, request)) {
    for joint in plan.wards.flat_map(on_ward => on_ward.joints) {
      :changes_to(item) = joint.outcome else continue
      ticked = saved.choices.get(joint.companion.code)?.required else continue
      for property in ticked {
        expect item.properties.has(property)
        expect item.properties.get(property) == joint.companion.properties.get(property)
      }
    }
  }
}
