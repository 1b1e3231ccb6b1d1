// Ranks the stand-ins for a missing item.
import ./proof_only/right_order {
  orders_the_right_amounts, orders_the_right_items, spares_present_use, uses_up,
}
import ./findings { findings_of, tally_of }
import ./hospital { Hospital, Item }
import ./kinds { Property }
import ./matching { agree, is_in_catalog, may_stand_in, stand_ins }
import ./orders { CoverDays }
import ./plans { Plan, has_nothing_extra, is_thorough, plan_switch }
import ./proof_only/valid_split { has_one_order }

pub table Priority | label: Str {
  fewest_changes   | "Fewest changes"
  longest_supply   | "Longest supply"
}

pub data Request {
  missing: Item,
  required: List<Property>,
  cover_days: CoverDays,
  priority: Priority,
  is_using_up: Bool = false,
}

// The pieces of the missing item that the orders count on.
pub fn Request.leftover(self) -> Size {
  claim if not @is_using_up or @missing.kind.is_reusable { result == 0 }
  claim if @is_using_up and not @missing.kind.is_reusable { result == @missing.shelf_pieces }

  if @is_using_up and not @missing.kind.is_reusable { @missing.shelf_pieces } else { 0 }
}

// A place on the shortlist, with the plan for switching every ward to that item.
pub data Candidate { item: Item, plan: Plan }

pub fn shortlist(hospital: Hospital, request: Request) -> List<Candidate> {
  // A candidate that differs on a required property is never shortlisted.
  claim every candidate in result {
    every property in request.required {
      candidate.item.properties.get(property) is some(value)
        and request.missing.properties.get(property) == value
    }
  }

  // Nor is a replacement proposed that differs on a mark of the companion that it replaces.
  claim every candidate in result { keeps_every_mark(candidate.plan, hospital) }

  claim every candidate in result {
    may_stand_in(candidate.item, request.missing, request.required)
  }

  claim every candidate in result { is_in_catalog(hospital, candidate.item) }
  claim every item in hospital.items {
    if may_stand_in(item, request.missing, request.required) {
      any candidate in result { candidate.item.code == item.code }
    }
  }

  claim every candidate in result {
    candidate.plan.stand_ins is :single(named)
      and identical(named, candidate.item)
      and every on_ward in candidate.plan.wards { identical(on_ward.stand_in, candidate.item) }
  }

  claim every candidate in result { is_thorough(candidate.plan, hospital, request.missing) }
  claim every candidate in result { has_nothing_extra(candidate.plan, hospital, request.missing) }
  claim every candidate in result {
    orders_the_right_items(candidate.plan.order, candidate.plan.wards)
  }

  claim every candidate in result {
    orders_the_right_amounts(
      candidate.plan.order, candidate.plan.wards, hospital, request.missing, request.cover_days,
    )
  }

  claim every candidate in result {
    uses_up(
      candidate.plan.order,
      candidate.plan.wards,
      request.missing,
      request.cover_days,
      request.leftover(),
    )
  }

  claim every candidate in result {
    spares_present_use(
      candidate.plan.order, candidate.plan.wards, hospital, request.missing, request.cover_days,
    )
  }

  // A candidate's chains owe nothing to the tick, and its order is the one that using_up_costs.stet
  // is about.
  claim every candidate in result {
    has_one_order(candidate.plan, hospital, request) and every on_ward in candidate.plan.wards {
      identical(on_ward, plans.plan_ward(hospital, on_ward.ward, candidate.item))
    }
  }

  claim every later, candidate in result {
    every earlier in 0..later {
      may_rank_above(result[earlier].plan, candidate.plan, request.priority)
    }
  }

  // A gap in the records never lifts a candidate above one that's known to work.
  claim every i in 1..result.size {
    if result[i].plan.standing() == :confirmed { result[i - 1].plan.standing() == :confirmed }
  }

  (missing, days) = (request.missing, request.cover_days)
  unranked = stand_ins(hospital, missing, request.required).map(item => {
    Candidate {
      item,
      plan: plan_switch(hospital, missing, item, days, leftover: request.leftover()),
    }
  })

  unranked.sorted_by(candidate => rank(candidate.plan, request.priority))
}

pub spec fn keeps_every_mark(plan: Plan, hospital: Hospital) -> Bool {
  every on_ward in plan.wards {
    every joint in on_ward.joints {
      if joint.outcome is :changes_to(item)
          and hospital.marks.get(joint.companion.code) is some(marks) {
        agree(joint.companion, item, marks)
      }
    }
  }
}

// The order that the buyer is promised. This must never call `rank`, since it's the check on it.
pub spec fn may_rank_above(a: Plan, b: Plan, priority: Priority) -> Bool {
  if group_of(a) != group_of(b) { return group_of(a) < group_of(b) }
  has_no_more_changes = findings_of(a).size <= findings_of(b).size
  match priority {
    :fewest_changes => if findings_of(a).size != findings_of(b).size {
      has_no_more_changes
    } else {
      lasts_as_long(a, b)
    }
    :longest_supply => if a.days_of_supply() != b.days_of_supply() {
      lasts_as_long(a, b)
    } else {
      has_no_more_changes
    }
  }
}

spec fn group_of(plan: Plan) -> Int {
  if plan.has_dead_end() { 3 } else if plan.has_unknown_fit() { 2 } else { 1 }
}

// A supply with no number of days never runs out.
spec fn lasts_as_long(a: Plan, b: Plan) -> Bool {
  days = a.days_of_supply() else return true
  b.days_of_supply() is some(other_days) and days >= other_days
}

pub fn is_ahead(plan: Plan, other: Plan, priority: Priority) -> Bool {
  claim result == not may_rank_above(other, plan, priority)

  rank(plan, priority) < rank(other, priority)
}

pub fn rank(plan: Plan, priority: Priority) -> (Int, Int, Int) {
  // If unknown fits cost nothing, the candidate with the fewest records would look the easiest.
  tally = tally_of(plan)
  knock_ons = tally.changes + tally.unknowns + tally.dead_ends
  days: Int = plan.days_of_supply() else Int.max_value()
  match priority {
    :fewest_changes => (Int(plan.standing()), knock_ons, -days)
    :longest_supply => (Int(plan.standing()), -days, knock_ons)
  }
}
