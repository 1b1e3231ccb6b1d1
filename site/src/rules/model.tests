// Checks whole plans against a slow, plain model, in hospitals that are made up at random. The
// model is written from README.md, and mustn't call the rules that it checks.
import random
import ../data/sample { larkfield }
import ../saved { Saved }
import ./examples
import ./findings { findings_of }
import ./fits { Record }
import ./hospital { Hospital, Item, Ward }
import ./kinds { Family, Kind, Property }
import ./plans { Plan }
import ./shortlist { Priority, Request }
import ./knock_on
import ./splits

// Takes one family of the catalog, and makes up its stock, its wards and its records. A pair may
// have no record, or two that disagree. Wards that are `alike` mostly use what the first one does.
fn random_hospital(seed: u64, alike: Bool = false) -> Hospital {
  var rng = random.new(seed)
  family = [Family.infusion, :infusion, :suction, :feeding, :monitoring][rng.below(5)]
  var items = larkfield.items.filter(item => item.kind.family == family)
  for edit item in items {
    item.shelf_pieces = rng.below(3) * rng.below(100)
    item.supplier_packs = rng.below(12)
  }

  var wards = ["A", "B", "C", "D"].map(name => examples.ward(name, []))
  for edit ward in wards {
    for kind in Kind.all {
      choices = items.filter(item => item.kind == kind)
      if choices.is_empty() or rng.below(6) == 0 { continue }
      ward.uses[choices[rng.below(choices.size)].code] = 1 + rng.below(40)
    }
  }

  if alike {
    for at in 1..wards.size {
      for code, _ in copy wards[0].uses {
        if rng.below(4) == 0 { continue }
        kind = larkfield.item(code)?.kind
        wards[at].uses.retain((other, _) => larkfield.item(other)?.kind != kind)
        wards[at].uses[code] = 1 + rng.below(3)
      }
    }
  }

  var records = List<Record>()
  for a in items {
    for b in items {
      if not a.kind.joins(b.kind) or rng.below(3) == 0 { continue }
      records.push(Record { ..examples.fit(a.code, b.code), does_fit: rng.below(5) < 3 })
    }
  }

  Hospital { items, wards, catalog_records: records }
}

// Makes up the ticks for most items. Any property may be ticked, and a critical one may not be.
fn random_ticks(hospital: Hospital, seed: u64) -> Saved {
  var rng = random.new(~seed), saved = Saved {}
  for item in hospital.items {
    if rng.below(3) == 0 { continue }
    var ticked = List<Property>()
    for property in hospital.properties_of(item.kind) {
      if rng.below(2) == 0 { ticked.push(property) }
    }

    saved.choices_for(item.code).required = ticked
  }

  saved
}

fn random_marked_hospital(seed: u64, alike: Bool = false) -> Hospital {
  catalog = random_hospital(seed, alike: alike)
  random_ticks(catalog, seed).applied_to(catalog)
}

// A request for each item that the first ward uses.
fn requests_in(hospital: Hospital) -> List<Request> {
  hospital.items.filter(item => hospital.wards[0].uses.has(item.code)).map(missing => {
    Request { missing, required: [], cover_days: 9, priority: :fewest_changes }
  })
}

fn with_and_without_the_tick(requests: [Request]) -> List<Request> {
  requests + requests.map(request => Request { ..request, is_using_up: true })
}

fn do_fit(hospital: Hospital, a: Item, b: Item) -> Bool? {
  var answer: Bool? = none
  for record in hospital.catalog_records {
    (first, second) = (record.pair.first, record.pair.second)
    if first == a.code and second == b.code { answer = record.does_fit }
    if first == b.code and second == a.code { answer = record.does_fit }
  }

  answer
}

fn pack_of(item: Item) -> Int {
  match item.packing.sold_by {
    :piece => 1
    :box => item.packing.pieces_per_box
    :case => item.packing.pieces_per_box * item.packing.boxes_per_case
  }
}

fn stock_of(item: Item) -> Int { item.shelf_pieces + item.supplier_packs * pack_of(item) }

fn daily_use(wards: [Ward], item: Item) -> Int {
  wards.sum(ward => Int(ward.uses.get(item.code) else 0))
}

// What becomes of one ward. `trouble` counts its dead ends, unknown fits and changes, and `matters`
// names them.
data Ending {
  trouble: (Int, Int, Int) = (0, 0, 0),
  matters: List<Text> = [],
  new_items: List<Item> = [],
}

fn bring_in(hospital: Hospital, ward: Ward, incoming: Item, settled: List<Kind>) -> Ending {
  var ending = Ending { new_items: [incoming] }
  for companion in hospital.items {
    if not ward.uses.has(companion.code) or settled.has(companion.kind) { continue }
    if not incoming.kind.joins(companion.kind) { continue }
    part = match do_fit(hospital, incoming, companion) {
      some(true) => Ending {}
      none => Ending { trouble: (0, 1, 0), matters: ["{companion.code} ? {incoming.code}"] }
      some(false) => change(hospital, ward, incoming, companion, settled + [incoming.kind])
    }

    (before, more) = (ending.trouble, part.trouble)
    ending.trouble = (before.0 + more.0, before.1 + more.1, before.2 + more.2)
    ending.matters += part.matters
    ending.new_items += part.new_items
  }

  ending
}

// Tries every replacement for the companion, and keeps the best.
fn change(
  hospital: Hospital,
  ward: Ward,
  incoming: Item,
  companion: Item,
  settled: List<Kind>,
) -> Ending {
  of_its_kind = hospital.items.filter(item => item.kind == companion.kind)
  critical = of_its_kind.flat_map(item => item.properties.keys()).filter(it => it.is_critical)
  required = critical + (hospital.marks.get(companion.code) else [])
  suitable = of_its_kind.filter(item => {
    stock_of(item) > 0 and do_fit(hospital, incoming, item) == true and required.all(property => {
      item.properties.has(property)
        and item.properties.get(property) == companion.properties.get(property)
    })
  })

  endings = suitable.map(item => bring_in(hospital, ward, item, settled))
  ranked = endings.sorted_by(ending => {
    item = ending.new_items[0]
    daily = daily_use(hospital.wards, item) + daily_use(hospital.wards, companion)
    days = if item.kind.is_reusable { 0 } else { stock_of(item) / daily }
    (ending.trouble, -days, -stock_of(item))
  })

  best = ranked.first()
    else return Ending { trouble: (1, 0, 0), matters: ["{companion.code} x {incoming.code}"] }

  matters = best.matters + ["{companion.code} > {best.new_items[0].code}"]
  Ending { ..best, matters, trouble: (best.trouble.0, best.trouble.1, best.trouble.2 + 1) }
}

test "each ward gets the replacements that a plain search finds best" (seed: u64) {
  hospital = random_marked_hospital(seed)
  for request in requests_in(hospital) {
    for candidate in shortlist.shortlist(hospital, request) {
      for on_ward in candidate.plan.wards {
        ending = bring_in(hospital, on_ward.ward, candidate.item, [])
        tally = knock_on.tally(on_ward.joints)
        expect (tally.dead_ends, tally.unknowns, tally.changes) == ending.trouble
        for item in ending.new_items[1..] {
          expect on_ward.joints.any(joint => joint.outcome == :changes_to(item))
        }
      }
    }
  }
}

// Makes the switch, given the ending of each ward that uses the missing item. Returns what each
// ward then uses, and how much of each item was newly taken up.
fn after_switch(hospital: Hospital, endings: Map<Text, Ending>) -> (List<Ward>, Map<Text, Int>) {
  var wards = hospital.wards, taken_up = Map<Text, Int>()
  for at, ward in hospital.wards {
    ending = endings.get(ward.name) else continue
    for item in ending.new_items {
      for former in hospital.items.filter(it => it.kind == item.kind) {
        amount = ward.uses.get(former.code) else continue
        wards[at].uses.swap_remove(former.code)
        wards[at].uses[item.code] = amount
        taken_up.get_or_insert(item.code, 0) += amount
      }
    }
  }

  (wards, taken_up)
}

// How many pieces come off each stand-in's need. The first ward's stand-in is the first in the
// order.
fn taken_off(hospital: Hospital, request: Request, endings: Map<Text, Ending>) -> Map<Text, Int> {
  missing = request.missing
  var off = Map<Text, Int>()
  if not request.is_using_up or missing.kind.is_reusable { return off }
  stand_ins = endings.values().map(ending => ending.new_items[0])
  first = stand_ins[0]
  daily = Map.of(stand_ins, item => {
    switching = hospital.wards.filter(ward => endings.get(ward.name)?.new_items[0] == item)
    (item.code, daily_use(switching, missing))
  })

  share = missing.shelf_pieces * daily[first.code] / daily_use(hospital.wards, missing)

  // Each piece goes to the stand-in whose share it's in, or failing that, to any whose switching
  // wards would still use it in those days.
  for piece in 0..missing.shelf_pieces {
    by_claim = stand_ins.sorted_by(item => (item == first) != (piece < share))
    taker = by_claim.first_where(
      item => (off.get(item.code) else 0) < daily[item.code] * request.cover_days
    ) else break
    off.get_or_insert(taker.code, 0) += 1
  }

  off
}

data Purchase { item: Item, needed: Int, taken_off: Int, packs: Int, days: Int? }

fn purchases(hospital: Hospital, request: Request, endings: Map<Text, Ending>) -> List<Purchase> {
  (wards, taken_up) = after_switch(hospital, endings)
  off_each = taken_off(hospital, request, endings)
  hospital.items.filter(item => taken_up.has(item.code)).map(item => {
    daily = daily_use(wards, item)
    off = off_each.get(item.code) else 0
    needed = if item.kind.is_reusable {
      taken_up[item.code]
    } else {
      daily * request.cover_days - off
    }

    var packs = 0
    while item.shelf_pieces + packs * pack_of(item) < needed { packs += 1 }
    var days: Int? = none
    if not item.kind.is_reusable { days = stock_of(item) / daily }
    if item.kind.is_reusable and stock_of(item) < needed { days = 0 }
    Purchase { item, needed, taken_off: off, packs, days }
  })
}

fn cents_for(bought: [Purchase]) -> Int { bought.sum(it => it.packs * it.item.pack_price.units) }

fn days_from(bought: [Purchase]) -> Int? { bought.filter_map(it => it.days).min() }

fn check_order(plan: Plan, bought: [Purchase]) {
  expect plan.order.map(line => line.item.code).sorted() == bought.map(it => it.item.code).sorted()
  for line in plan.order {
    purchase = bought.first_where(it => it.item == line.item) else panic("it's bought")
    expect (line.pieces_needed, line.taken_off) == (purchase.needed, purchase.taken_off)
    expect line.packs == purchase.packs
    expect line.pieces_ordered() == purchase.packs * pack_of(line.item)
    expect line.is_short() == (stock_of(line.item) < purchase.needed)
  }

  expect plan.cost().units == cents_for(bought)
  expect plan.days_of_supply() == days_from(bought)
}

fn users_of(hospital: Hospital, missing: Item) -> List<Ward> {
  hospital.wards.filter(ward => ward.uses.has(missing.code))
}

test "an order is what the wards would use once the switch was made" (seed: u64) {
  hospital = random_marked_hospital(seed)
  for request in with_and_without_the_tick(requests_in(hospital)) {
    for candidate in shortlist.shortlist(hospital, request) {
      endings = Map.of(
        users_of(hospital, request.missing),
        ward => (ward.name, bring_in(hospital, ward, candidate.item, [])),
      )
      check_order(candidate.plan, purchases(hospital, request, endings))
    }
  }
}

fn score(request: Request, endings: [Ending], bought: [Purchase]) -> (Int, Int, Int) {
  group = endings
      .map(it => if it.trouble.0 > 0 { 3 } else if it.trouble.1 > 0 { 2 } else { 1 })
      .max()
    else 1
  changes = Set.of(endings.flat_map(it => it.matters)).size
  days = days_from(bought) else Int.max_value()
  if request.priority == :fewest_changes {
    (group, changes, -days)
  } else {
    (group, -days, changes)
  }
}

// Counts through every way to give each ward a candidate, with the first ward as the highest digit.
// So of the splits that tie, the one that's met first is the one to keep.
fn search(hospital: Hospital, request: Request, fixed: Map<Text, Text>) -> Map<Text, Ending>? {
  (missing, wards) = (request.missing, users_of(hospital, request.missing))
  candidates = hospital.items.filter(
    item => item.kind == missing.kind and item != missing and stock_of(item) > 0
  )
  alone = wards.map(ward => candidates.map(item => bring_in(hospital, ward, item, [])))
  pins = wards.map(ward => candidates.find_where(item => fixed.get(ward.name) == item.code))
  var best: Map<Text, Ending>? = none, least = ((4, 0, 0), 0)
  for number in 0..candidates.size.pow(wards.size) {
    picks = List.filled_by(
      wards.size,
      at => number / candidates.size.pow(wards.size - 1 - at) % candidates.size,
    )
    if Set.of(picks).size != 2 { continue }
    var endings = Map<Text, Ending>()
    for at, pick in picks {
      if pins[at] is none or pins[at] == pick { endings[wards[at].name] = alone[at][pick] }
    }

    if endings.size < wards.size { continue }
    bought = purchases(hospital, request, endings)
    key = (score(request, endings.values(), bought), cents_for(bought))
    if key < least { (best, least) = (some(endings), key) }
  }

  best
}

test "the split is the one that a plain search finds best, and has that one's order" (seed: u64) {
  hospital = random_marked_hospital(seed, alike: true)
  var rng = random.new(seed +% 1)
  for usual in with_and_without_the_tick(requests_in(hospital)) {
    request = Request { ..usual, priority: Priority.all[rng.below(2)] }

    // The choices take in the missing item and any that's out of stock, which are off the
    // shortlist.
    of_its_kind = hospital.items.filter(item => item.kind == request.missing.kind)
    var fixed = Map<Text, Text>()
    for ward in hospital.wards {
      if rng.below(4) == 0 {
        fixed[ward.name] = of_its_kind[rng.below(of_its_kind.size)].code
      }
    }

    (split, best) = (splits.best_split(hospital, request, fixed), search(hospital, request, fixed))
    expect (split is none) == (best is none)
    (some(plan), some(endings)) = (split, best) else continue
    expect plan.wards.map(on_ward => (on_ward.ward.name, on_ward.stand_in.code))
      == endings.map((name, ending) => (name, ending.new_items[0].code))
    expect findings_of(plan).size == Set.of(endings.values().flat_map(it => it.matters)).size
    check_order(plan, purchases(hospital, request, endings))
  }
}

test "using up what's left raises no cost, and changes no rank or days of supply" (seed: u64) {
  hospital = random_marked_hospital(seed, alike: true)
  for usual in requests_in(hospital) {
    request = Request { ..usual, priority: Priority.all[Int(seed % 2)] }
    ticked = Request { ..request, is_using_up: true }
    (before, after) =
      (shortlist.shortlist(hospital, request), shortlist.shortlist(hospital, ticked))
    expect after.map(it => (it.item.code, it.plan.days_of_supply()))
      == before.map(it => (it.item.code, it.plan.days_of_supply()))
    for at, candidate in after { expect candidate.plan.cost() <= before[at].plan.cost() }

    split = splits.best_split(hospital, request, Map()) else continue
    ticked_split = splits.best_split(hospital, ticked, Map()) else panic("there's still a split")
    expect ticked_split.cost() <= split.cost()
    expect ticked_split.days_of_supply() == split.days_of_supply()
    expect (ticked_split.standing(), findings_of(ticked_split).size)
      == (split.standing(), findings_of(split).size)
  }
}

test "the wards that don't use the missing item always have enough for the days" (seed: u64) {
  hospital = random_marked_hospital(seed)
  for usual in requests_in(hospital) {
    request = Request { ..usual, cover_days: 1 + Int(seed % 5), is_using_up: true }
    others = hospital.wards.filter(ward => not ward.uses.has(request.missing.code))
    var plans = shortlist.shortlist(hospital, request).map(it => it.plan)
    if splits.best_split(hospital, request, Map()) is some(split) { plans.push(split) }
    for line in plans.flat_map(plan => plan.order) {
      if line.item.kind.is_reusable { continue }
      at_hand = line.item.shelf_pieces + line.packs * pack_of(line.item)
      expect at_hand >= daily_use(others, line.item) * request.cover_days
    }
  }
}

test "no replacement differs on anything that's ticked for the item that it replaces" (seed: u64) {
  catalog = random_hospital(seed)
  saved = random_ticks(catalog, seed)
  hospital = saved.applied_to(catalog)
  candidates = requests_in(hospital).flat_map(request => shortlist.shortlist(hospital, request))
  for candidate in candidates {
    for joint in candidate.plan.wards.flat_map(on_ward => on_ward.joints) {
      :changes_to(item) = joint.outcome else continue
      ticked = saved.choices.get(joint.companion.code)?.required else continue
      for property in ticked {
        expect item.properties.has(property)
        expect item.properties.get(property) == joint.companion.properties.get(property)
      }
    }
  }
}
