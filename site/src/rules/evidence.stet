// Finds the bench checks that a plan rests on, so that the draft can name them.
import ./cautions/leftover_fits { supplies_joining }
import ./cautions/misfits { misfits_that_stay }
import ./fits { Pair, Record }
import ./hospital { Hospital, Item }
import ./knock_on { pairs_weighed }
import ./plans { Plan }
import ./shortlist { Request }

// These are in the order of recording.
pub fn checks_used(hospital: Hospital, request: Request, plan: Plan) -> List<Record> {
  pairs = pairs_behind(hospital, request, plan)
  hospital.checks.filter(check => pairs.any(pair => check.pair.is_of(pair.first, pair.second)))
}

// Every pair whose fit went into the plan's chains or its cautions. One may be listed several
// times.
fn pairs_behind(hospital: Hospital, request: Request, plan: Plan) -> List<Pair> {
  in_chains = plan.wards.flat_map(on_ward => {
    pairs_weighed(hospital, hospital.supplies_on(on_ward.ward), on_ward.joints)
  })

  misfits = misfits_that_stay(hospital, request.missing, plan)
  with_leftovers = supplies_joining(hospital, request, plan.wards)
  in_chains
    + misfits.map(misfit => pair_of(misfit.first, misfit.second))
    + with_leftovers.map(item => pair_of(request.missing, item))
}

fn pair_of(a: Item, b: Item) -> Pair { Pair { first: a.code, second: b.code } }
