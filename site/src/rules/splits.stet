// Finds the best way to split the wards between two stand-ins, by trying every one.
import ./hospital { Hospital, Item, Ward }
import ./matching { stand_ins }
import ./moves { order_on }
import ./plans { Plan, WardPlan, plan_ward }
import ./proof_only/rank_order { may_rank_above }
import ./proof_only/sound_plan { has_one_order, is_sound }
import ./proof_only/valid_split {
  has_two_stand_ins, is_a_split, may_get, serves, serves_each_ward, uses_just,
}
import ./shortlist { Priority, Request, rank }

// Goes from a ward's name to the code of the stand-in that the buyer has chosen for it.
pub type Fixed = Map<Text, Text>

// Returns none if no split keeps the fixed wards.
pub fn best_split(hospital: Hospital, request: Request, fixed: Fixed) -> Plan? {
  claim if result is some(plan) {
    is_a_split(plan, hospital, request, fixed) and names_its_stand_ins(plan)
  }

  // No split that keeps the fixed wards ranks above this one, or is level with it and cheaper.
  claim every rival: Plan {
    if is_a_split(rival, hospital, request, fixed) {
      result is some(plan) and is_as_good(plan, rival, request.priority)
    }
  }

  claim if result is some(plan) { is_sound(plan, hospital, request) }

  // Of several that tie, `min_by` takes the first.
  splits = all_splits(hospital, request, fixed).sorted_by(plan => places(hospital, plan))
  plan = try splits.min_by(plan => (rank(plan, request.priority), plan.cost()))
  proof valid_split.a_split_is_sound(plan, hospital, request, fixed)
  prove every other in splits { has_one_order(other, hospital, request) }
  prove every other in splits { is_as_good(plan, other, request.priority) }
  prove every rival: Plan {
    if is_a_split(rival, hospital, request, fixed) { is_as_good(plan, rival, request.priority) }
  } by {
    // The search tried a split with the same wards as this rival.
    prove has_plan_for(splits, rival.wards)
    if splits.first_where(it => identical(it.wards, rival.wards)) is some(tried) {
      the_wards_decide(plan, tried, rival, hospital, request)
    }
  }

  plan
}

// A split's wards decide its rank and its cost, so one that was tried stands for any like it.
proof fn the_wards_decide(
  plan: Plan,
  tried: Plan,
  rival: Plan,
  hospital: Hospital,
  request: Request,
) {
  require identical(tried.wards, rival.wards)
  require has_one_order(tried, hospital, request) and has_one_order(rival, hospital, request)
  require is_as_good(plan, tried, request.priority)
  claim is_as_good(plan, rival, request.priority)
}

spec fn is_as_good(plan: Plan, rival: Plan, priority: Priority) -> Bool {
  may_rank_above(plan, rival, priority)
    and (not may_rank_above(rival, plan, priority) or plan.cost() <= rival.cost())
}

spec fn names_its_stand_ins(plan: Plan) -> Bool {
  plan.stand_ins is :split(first, second) and uses_just(plan.wards, first, second)
}

// Where each ward's stand-in comes in the catalog.
fn places(hospital: Hospital, plan: Plan) -> List<Int> {
  plan.wards.filter_map(on_ward => hospital.items.find_where(item => on_ward.gets(item)))
}

fn all_splits(hospital: Hospital, request: Request, fixed: Fixed) -> List<Plan> {
  claim every plan in result {
    is_a_split(plan, hospital, request, fixed) and names_its_stand_ins(plan)
  }

  claim every wards: List<WardPlan> {
    if serves_each_ward(wards, hospital, request, fixed) and has_two_stand_ins(wards) {
      has_plan_for(result, wards)
    }
  }

  options = options_by_ward(hospital, request, fixed)
  pairs = pairs_of(stand_ins(hospital, request.missing, request.required))
  var splits = List<Plan>()
  for done, (first, second) in pairs {
    invariant every wards: List<WardPlan> {
      every pair in pairs[..done] {
        if takes_one_of_each(wards, options) and uses_just(wards, pair.0, pair.1) {
          has_plan_for(splits, wards)
        }
      }
    }

    splits += splits_between(first, second, options, hospital, request)
  }

  prove every wards: List<WardPlan> {
    if serves_each_ward(wards, hospital, request, fixed) and has_two_stand_ins(wards) {
      has_plan_for(splits, wards)
    }
  } by {
    a_pair_has_both_stand_ins(wards, pairs, hospital, request, fixed)

    // So the loop met these wards when it came to that pair.
    prove takes_one_of_each(wards, options)
  }

  splits
}

spec fn has_plan_for(plans: [Plan], wards: [WardPlan]) -> Bool {
  any plan in plans { identical(plan.wards, wards) }
}

fn splits_between(
  first: Item,
  second: Item,
  options: [List<WardPlan>],
  hospital: Hospital,
  request: Request,
) -> List<Plan> {
  claim every plan in result {
    takes_one_of_each(plan.wards, options)
      and has_two_stand_ins(plan.wards)
      and names_its_stand_ins(plan)
      and has_one_order(plan, hospital, request)
  }

  claim every wards: List<WardPlan> {
    if takes_one_of_each(wards, options) and uses_just(wards, first, second) {
      has_plan_for(result, wards)
    }
  }

  ways_between(first, second, options).map(wards => {
    order = order_on(hospital, request.missing, wards, request.cover_days, request.leftover())
    Plan { stand_ins: :split(first, second), wards, order }
  })
}

// Each pair is in the same order as the items are.
fn pairs_of(items: [Item]) -> List<(Item, Item)> {
  claim has_every_pair(result, items)

  var pairs = List<(Item, Item)>()
  for at, second in items {
    for first in items[..at] { pairs.push((first, second)) }
  }

  pairs
}

spec fn has_every_pair(pairs: [(Item, Item)], items: [Item]) -> Bool {
  every later, second in items {
    every earlier in 0..later {
      any pair in pairs {
        pair.0.code == items[earlier].code and pair.1.code == second.code
      }
    }
  }
}

proof fn a_pair_has_both_stand_ins(
  wards: [WardPlan],
  pairs: [(Item, Item)],
  hospital: Hospital,
  request: Request,
  fixed: Fixed,
) {
  spec candidates = stand_ins(hospital, request.missing, request.required)

  require serves_each_ward(wards, hospital, request, fixed) and has_two_stand_ins(wards)
  require has_every_pair(pairs, candidates)

  claim any pair in pairs { uses_just(wards, pair.0, pair.1) }

  prove every on_ward in wards {
    any item in candidates { item.code == on_ward.stand_in.code }
  }

  // Any two different candidates are among the pairs, one way round or the other.
  prove every a in candidates {
    every b in candidates {
      not uses_just(wards, a, b) or any pair in pairs { uses_just(wards, pair.0, pair.1) }
    }
  }
}

fn options_by_ward(hospital: Hospital, request: Request, fixed: Fixed) -> List<List<WardPlan>> {
  claim every wards: List<WardPlan> {
    takes_one_of_each(wards, result) == serves_each_ward(wards, hospital, request, fixed)
  }

  hospital.wards_using(request.missing).map(ward => options_on(ward, hospital, request, fixed))
}

fn options_on(ward: Ward, hospital: Hospital, request: Request, fixed: Fixed) -> List<WardPlan> {
  claim every on_ward in result { serves(on_ward, ward, hospital, request, fixed) }
  claim every on_ward: WardPlan {
    if serves(on_ward, ward, hospital, request, fixed) { is_among(on_ward, result) }
  }

  allowed_on(ward, hospital, request, fixed).map(item => plan_ward(hospital, ward, item))
}

// A ward isn't fixed while the stand-in that was chosen for it is off the shortlist.
fn allowed_on(ward: Ward, hospital: Hospital, request: Request, fixed: Fixed) -> List<Item> {
  claim every item in result { may_get(ward, item, hospital, request, fixed) }
  claim every item in hospital.items {
    if may_get(ward, item, hospital, request, fixed) {
      any found in result { identical(found, item) }
    }
  }

  candidates = stand_ins(hospital, request.missing, request.required)
  chosen = candidates.filter(item => fixed.get(ward.name) == item.code)
  if chosen.is_empty() { candidates } else { chosen }
}

// The ways to take one of each ward's options that use both of these stand-ins, and no other.
fn ways_between(first: Item, second: Item, options: [List<WardPlan>]) -> List<List<WardPlan>> {
  claim every wards in result {
    takes_one_of_each(wards, options) and uses_just(wards, first, second)
  }

  claim every wards: List<WardPlan> {
    if takes_one_of_each(wards, options) and uses_just(wards, first, second) {
      any found in result { identical(found, wards) }
    }
  }

  narrowed = options.map(own => own.filter(on_ward => on_ward.gets(first) or on_ward.gets(second)))
  one_of_each(narrowed).filter(wards => {
    wards.any(on_ward => on_ward.gets(first)) and not wards.all(on_ward => on_ward.gets(first))
  })
}

fn one_of_each(options: [List<WardPlan>]) -> List<List<WardPlan>> {
  claim every wards in result { takes_one_of_each(wards, options) }
  claim every wards: List<WardPlan> {
    if takes_one_of_each(wards, options) {
      any found in result { identical(found, wards) }
    }
  }

  last = options.last() else return [[]]
  earlier = one_of_each(options[..options.size - 1])
  ways = earlier.flat_map(wards => last.map(on_ward => wards + [on_ward]))
  prove every wards: List<WardPlan> {
    if takes_one_of_each(wards, options) {
      any found in ways { identical(found, wards) }
    }
  } by {
    // Without its last ward, it's one of the earlier ways.
    spec start = wards[..wards.size - 1].list()
    prove takes_one_of_each(start, options[..options.size - 1])
  }

  ways
}

spec fn takes_one_of_each(wards: [WardPlan], options: [List<WardPlan>]) -> Bool {
  wards.size == options.size and every at, on_ward in wards { is_among(on_ward, options[at]) }
}

spec fn is_among(on_ward: WardPlan, options: [WardPlan]) -> Bool {
  any option in options { identical(option, on_ward) }
}
