// What has to hold of a plan, whether it's a candidate's or the split's. This file has no code.
import ../hospital { Hospital, Item }
import ../knock_on {
  all_follow_from, covers_companions, covers_replacements, has_one_of_each_kind, is_on_record,
  is_on_ward, meets_each_kind_once,
}
import ../matching { agree }
import ../moves { order_on }
import ../plans { Plan, plan_ward }
import ../shortlist { Request }
import ./right_order { is_the_right_order }
import ./settled_wards { settles_every_ward }

pub spec fn is_sound(plan: Plan, hospital: Hospital, request: Request) -> Bool {
  (missing, cover_days) = (request.missing, request.cover_days)
  has_sound_chains(plan, hospital, missing)
    and is_the_right_order(
      plan.order,
      plan.wards,
      hospital,
      missing,
      cover_days,
      request.leftover(),
    )
}

// Every rule on chains. A new one goes here, and is then claimed of candidates and splits alike.
pub spec fn has_sound_chains(plan: Plan, hospital: Hospital, missing: Item) -> Bool {
  is_thorough(plan, hospital, missing)
    and has_nothing_extra(plan, hospital, missing)
    and settles_every_ward(plan, hospital)
    and keeps_every_mark(plan, hospital)
}

// Every ward that uses the missing item has been checked in full, and only against the records.
pub spec fn is_thorough(plan: Plan, hospital: Hospital, missing: Item) -> Bool {
  has_every_ward = every ward in hospital.wards {
    if ward.uses.has(missing.code) {
      any on_ward in plan.wards { identical(on_ward.ward, ward) }
    }
  }

  has_every_ward and every on_ward in plan.wards {
    supplies = hospital.items.filter(item => on_ward.ward.uses.has(item.code))
    covers_companions(on_ward.joints, supplies, on_ward.stand_in, none)
      and covers_replacements(on_ward.joints, supplies)
      and every joint in on_ward.joints { is_on_record(hospital, joint) }
  }
}

// The plan touches only the wards that use the missing item, and there only what the switch
// reaches.
pub spec fn has_nothing_extra(plan: Plan, hospital: Hospital, missing: Item) -> Bool {
  users = hospital.wards.filter(ward => ward.uses.has(missing.code))
  identical(plan.wards.map(on_ward => on_ward.ward), users) and every on_ward in plan.wards {
    supplies = hospital.items.filter(item => on_ward.ward.uses.has(item.code))
    all_follow_from(on_ward.joints, on_ward.stand_in, none)
      and (not has_one_of_each_kind(supplies)
        or meets_each_kind_once(on_ward.joints, on_ward.stand_in.kind))
      and every joint in on_ward.joints { is_on_ward(joint, supplies) }
  }
}

// No replacement differs on a mark of the companion that it replaces.
pub spec fn keeps_every_mark(plan: Plan, hospital: Hospital) -> Bool {
  every on_ward in plan.wards {
    every joint in on_ward.joints {
      if joint.outcome is :changes_to(item)
          and hospital.marks.get(joint.companion.code) is some(marks) {
        agree(joint.companion, item, marks)
      }
    }
  }
}

// Each of the plan's wards gets this stand-in, with the chain that follows from that alone.
pub spec fn switches_to(plan: Plan, item: Item, hospital: Hospital) -> Bool {
  plan.stand_ins is :single(named) and identical(named, item) and every on_ward in plan.wards {
    identical(on_ward.stand_in, item)
      and plan_ward(hospital, on_ward.ward, item) returns _
      and identical(on_ward, plan_ward(hospital, on_ward.ward, item))
  }
}

// The plan's wards and the request decide its order. The proofs that compare two plans rest on
// this.
pub spec fn has_one_order(plan: Plan, hospital: Hospital, request: Request) -> Bool {
  order_on(hospital, request.missing, plan.wards, request.cover_days, request.leftover()) returns _
    and identical(
      plan.order,
      order_on(hospital, request.missing, plan.wards, request.cover_days, request.leftover()),
    )
}
