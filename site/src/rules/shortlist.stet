// Ranks the stand-ins for a missing item.
import ./findings { tally_of }
import ./hospital { Hospital, Item }
import ./kinds { Property }
import ./matching { is_in_catalog, may_stand_in, stand_ins }
import ./orders { CoverDays }
import ./plans { Plan, plan_switch }
import ./proof_only/rank_order { may_rank_above }
import ./proof_only/sound_plan { has_one_order, is_sound, switches_to }

pub table Priority | label: Str {
  fewest_changes   | "Fewest changes"
  longest_supply   | "Longest supply"
}

pub data Request {
  missing: Item,
  required: List<Property>,
  cover_days: CoverDays,
  priority: Priority,
  is_using_up: Bool = false,
}

// The pieces of the missing item that the orders count on.
pub fn Request.leftover(self) -> Size {
  claim if not @is_using_up or @missing.kind.is_reusable { result == 0 }
  claim if @is_using_up and not @missing.kind.is_reusable { result == @missing.shelf_pieces }

  if @is_using_up and not @missing.kind.is_reusable { @missing.shelf_pieces } else { 0 }
}

// A place on the shortlist, with the plan for switching every ward to that item.
pub data Candidate { item: Item, plan: Plan }

pub fn shortlist(hospital: Hospital, request: Request) -> List<Candidate> {
  // The brief's rule: a candidate that differs on a required property is never shortlisted.
  claim every candidate in result {
    every property in request.required {
      candidate.item.properties.get(property) is some(value)
        and request.missing.properties.get(property) == value
    }
  }

  // The candidates are just the catalog's items that may stand in.
  claim every it in result { may_stand_in(it.item, request.missing, request.required) }
  claim every it in result { is_in_catalog(hospital, it.item) }
  claim every item in hospital.items {
    if may_stand_in(item, request.missing, request.required) {
      any it in result { it.item.code == item.code }
    }
  }

  claim every it in result { switches_to(it.plan, it.item, hospital) }
  claim every it in result { has_one_order(it.plan, hospital, request) }
  claim every it in result { is_sound(it.plan, hospital, request) }
  claim every later, it in result {
    every earlier in 0..later {
      may_rank_above(result[earlier].plan, it.plan, request.priority)
    }
  }

  (missing, days) = (request.missing, request.cover_days)
  unranked = stand_ins(hospital, missing, request.required).map(item => {
    Candidate {
      item,
      plan: plan_switch(hospital, missing, item, days, leftover: request.leftover()),
    }
  })

  unranked.sorted_by(candidate => rank(candidate.plan, request.priority))
}

pub fn is_ahead(plan: Plan, other: Plan, priority: Priority) -> Bool {
  claim result == not may_rank_above(other, plan, priority)

  rank(plan, priority) < rank(other, priority)
}

pub fn rank(plan: Plan, priority: Priority) -> (Int, Int, Int) {
  // If unknown fits cost nothing, the candidate with the fewest records would look the easiest.
  tally = tally_of(plan)
  knock_ons = tally.changes + tally.unknowns + tally.dead_ends
  days: Int = plan.days_of_supply() else Int.max_value()
  match priority {
    :fewest_changes => (Int(plan.standing()), knock_ons, -days)
    :longest_supply => (Int(plan.standing()), -days, knock_ons)
  }
}
