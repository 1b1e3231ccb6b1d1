// The ways in which a switch could leave the wards short, or with supplies that don't fit. They're
// worked out from a finished plan, so none changes its standing, rank, supply or order.
import ../hospital { Hospital }
import ../orders { OrderLine }
import ../plans { Plan }
import ../shortlist { Request }
import ./leftover_fits { LeftoverFit, unconfirmed_fits }
import ./misfits { Misfit, misfits_that_stay }
import ./running_out { RunningOut, companions_running_out }
import ./slots { SlotLoss, slot_losses }

pub type Caution =
  | short_order(OrderLine)
  | late_delivery(delivery_days: Size, days_left: Size)
  | misfit(Misfit)
  | lost_slots(SlotLoss)
  | leftover_fit(LeftoverFit)
  | running_out(RunningOut)

// These are in the order in which they're shown.
pub fn cautions_for(hospital: Hospital, request: Request, plan: Plan) -> List<Caution> {
  missing = request.missing
  var found = List<Caution>()
  for line in plan.order {
    if line.is_short() { found.push(:short_order(line)) }
  }

  if hospital.days_on_shelf(missing) is some(left) and left < plan.delivery_days() {
    found.push(:late_delivery(plan.delivery_days(), left))
  }

  for misfit in misfits_that_stay(hospital, missing, plan) { found.push(:misfit(misfit)) }
  for loss in slot_losses(plan, missing) { found.push(:lost_slots(loss)) }
  for fit in unconfirmed_fits(hospital, request, plan.wards) { found.push(:leftover_fit(fit)) }
  for companion in companions_running_out(hospital, plan.wards, request.cover_days) {
    found.push(:running_out(companion))
  }

  found
}
