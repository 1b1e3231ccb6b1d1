// What counts as a split. This file has no code. It's the check on the search in splits.stet, so it
// must never call the functions there.
import ../hospital { Hospital, Item, Ward }
import ../matching { is_in_catalog, may_stand_in }
import ../plans { Plan, WardPlan, plan_ward }
import ../shortlist { Request }
import ../splits { Fixed }
import ./sound_plan { has_one_order, has_sound_chains, is_sound }

// Each ward that uses the missing item comes up once, there are exactly two stand-ins between them,
// and they have one order.
pub spec fn is_a_split(plan: Plan, hospital: Hospital, request: Request, fixed: Fixed) -> Bool {
  serves_each_ward(plan.wards, hospital, request, fixed)
    and has_two_stand_ins(plan.wards)
    and has_one_order(plan, hospital, request)
}

pub spec fn serves_each_ward(
  wards: [WardPlan],
  hospital: Hospital,
  request: Request,
  fixed: Fixed,
) -> Bool {
  users = hospital.wards.filter(ward => ward.uses.has(request.missing.code))
  wards.size == users.size
    and every at, on_ward in wards { serves(on_ward, users[at], hospital, request, fixed) }
}

// The ward has a stand-in that it may get, and the chain that it would have under that one alone.
pub spec fn serves(
  on_ward: WardPlan,
  ward: Ward,
  hospital: Hospital,
  request: Request,
  fixed: Fixed,
) -> Bool {
  may_get(ward, on_ward.stand_in, hospital, request, fixed)
    and plan_ward(hospital, ward, on_ward.stand_in) returns _
    and identical(on_ward, plan_ward(hospital, ward, on_ward.stand_in))
}

// The item is on the shortlist, and is the one that was chosen for the ward, if that's on it too.
pub spec fn may_get(
  ward: Ward,
  item: Item,
  hospital: Hospital,
  request: Request,
  fixed: Fixed,
) -> Bool {
  is_in_catalog(hospital, item)
    and may_stand_in(item, request.missing, request.required)
    and every chosen in hospital.items {
      if fixed.get(ward.name) == chosen.code
          and may_stand_in(chosen, request.missing, request.required) {
        item.code == chosen.code
      }
    }
}

pub spec fn has_two_stand_ins(wards: [WardPlan]) -> Bool {
  any one in wards {
    any other in wards { uses_just(wards, one.stand_in, other.stand_in) }
  }
}

pub spec fn uses_just(wards: [WardPlan], first: Item, second: Item) -> Bool {
  first.code != second.code
    and (any on_ward in wards { on_ward.stand_in.code == first.code })
    and (any on_ward in wards { on_ward.stand_in.code == second.code })
    and every on_ward in wards {
      on_ward.stand_in.code == first.code or on_ward.stand_in.code == second.code
    }
}

pub proof fn a_split_is_sound(plan: Plan, hospital: Hospital, request: Request, fixed: Fixed) {
  require is_a_split(plan, hospital, request, fixed)
  claim is_sound(plan, hospital, request)

  a_split_has_sound_chains(plan, hospital, request, fixed)
}

proof fn a_split_has_sound_chains(plan: Plan, hospital: Hospital, request: Request, fixed: Fixed) {
  require serves_each_ward(plan.wards, hospital, request, fixed)
  claim has_sound_chains(plan, hospital, request.missing)

  spec users = hospital.wards.filter(ward => ward.uses.has(request.missing.code))
  prove every at, on_ward in plan.wards { identical(on_ward.ward, users[at]) }
  prove identical(plan.wards.map(on_ward => on_ward.ward), users)
  prove every at, ward in users { identical(plan.wards[at].ward, ward) }
  prove every ward in users {
    any on_ward in plan.wards { identical(on_ward.ward, ward) }
  }

  prove sound_plan.is_thorough(plan, hospital, request.missing)
  prove sound_plan.has_nothing_extra(plan, hospital, request.missing)
  prove sound_plan.keeps_every_mark(plan, hospital)
}
