// Compares a plan with and without using up what's left. This file has no code.
import ../hospital { Hospital }
import ../plans { Plan }
import ../shortlist { Request, rank }
import ./right_order { is_cut_down }
import ./sound_plan { has_one_order }

// The two plans give the wards the same stand-ins, and `full` is the one without the tick.
pub proof fn the_tick_raises_no_cost_and_changes_no_rank(
  plan: Plan,
  full: Plan,
  hospital: Hospital,
  request: Request,
) {
  require identical(plan.wards, full.wards)
  require has_one_order(plan, hospital, request)
  require has_one_order(full, hospital, Request { ..request, is_using_up: false })

  claim if every line in full.order { line.item.pack_price >= 0 } { plan.cost() <= full.cost() }
  claim if plan.days_of_supply() returns days and full.days_of_supply() returns full_days {
    days == full_days
  }

  claim if rank(plan, request.priority) returns key
      and rank(full, request.priority) returns full_key {
    key == full_key
  }

  prove is_cut_down(plan.order, full.order)
}
