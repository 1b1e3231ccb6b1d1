// The order that the buyer is promised. This file has no code. It's the check on `rank` in
// shortlist.stet, so it must never call that.
import ../findings { findings_of }
import ../plans { Plan }
import ../shortlist { Priority }

pub spec fn may_rank_above(a: Plan, b: Plan, priority: Priority) -> Bool {
  if group_of(a) != group_of(b) { return group_of(a) < group_of(b) }
  has_no_more_changes = findings_of(a).size <= findings_of(b).size
  match priority {
    :fewest_changes => if findings_of(a).size != findings_of(b).size {
      has_no_more_changes
    } else {
      lasts_as_long(a, b)
    }
    :longest_supply => if a.days_of_supply() != b.days_of_supply() {
      lasts_as_long(a, b)
    } else {
      has_no_more_changes
    }
  }
}

spec fn group_of(plan: Plan) -> Int {
  if plan.has_dead_end() { 3 } else if plan.has_unknown_fit() { 2 } else { 1 }
}

// A supply with no number of days never runs out.
spec fn lasts_as_long(a: Plan, b: Plan) -> Bool {
  days = a.days_of_supply() else return true
  b.days_of_supply() is some(other_days) and days >= other_days
}
