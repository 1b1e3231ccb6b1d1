// What a ward has once its joints are carried out. This file has no code. It proves that a misfit
// with a new item in it is always a dead end, so misfits.stet need only look at what stays.
import ../fits
import ../hospital { Hospital, Item }
import ../knock_on {
  Joint, all_follow_from, covers_companions, covers_replacements, has_one_of_each_kind,
  is_on_record, is_on_ward, meets_each_kind_once,
}
import ../plans { Plan }

spec fn are_distinct(supplies: [Item]) -> Bool {
  has_one_of_each_kind(supplies) and every a in supplies {
    every b in supplies { a.code != b.code or a.kind == b.kind }
  }
}

// The lemmas below hold of each of the plan's wards.
pub spec fn settles_every_ward(plan: Plan, hospital: Hospital) -> Bool {
  every on_ward in plan.wards {
    supplies = hospital.items.filter(item => on_ward.ward.uses.has(item.code))
    if are_distinct(supplies) {
      are_settled(on_ward.joints, hospital, supplies, on_ward.stand_in)
    }
  }
}

spec fn are_settled(joints: [Joint], hospital: Hospital, supplies: [Item], stand_in: Item) -> Bool {
  are_distinct(supplies)
    and covers_companions(joints, supplies, stand_in, none)
    and covers_replacements(joints, supplies)
    and all_follow_from(joints, stand_in, none)
    and meets_each_kind_once(joints, stand_in.kind)
    and every joint in joints {
      is_on_record(hospital, joint) and is_on_ward(joint, supplies)
    }
}

spec fn brings(joint: Joint, item: Item) -> Bool {
  joint.outcome is :changes_to(replacement) and identical(item, replacement)
}

spec fn is_new(item: Item, joints: [Joint], stand_in: Item) -> Bool {
  identical(item, stand_in) or any joint in joints { brings(joint, item) }
}

pub proof fn a_new_misfit_is_a_dead_end(
  joints: [Joint],
  hospital: Hospital,
  supplies: [Item],
  stand_in: Item,
  new: Item,
  kept: Item,
) {
  require are_settled(joints, hospital, supplies, stand_in)
  require is_new(new, joints, stand_in) and new.kind.joins(kept.kind)
  require kept.kind != stand_in.kind and any item in supplies { identical(item, kept) }
  require every joint in joints {
    joint.companion.code != kept.code or joint.outcome is not :changes_to(_)
  }

  require hospital.fit(new, kept) == :misfit
  claim any joint in joints {
    joint.outcome is :dead_end
      and joint.incoming.code == new.code
      and joint.companion.code == kept.code
  }

  // Nothing new is of the kept item's kind, so it wasn't skipped as the cause of a change.
  prove every joint in joints {
    if joint.outcome is :changes_to(item) { item.kind != kept.kind }
  }

  prove any joint in joints {
    joint.incoming.code == new.code and joint.companion.code == kept.code
  }
}

pub proof fn new_items_fit(
  joints: [Joint],
  hospital: Hospital,
  supplies: [Item],
  stand_in: Item,
  new: Item,
  at: Size,
  replacement: Item,
) {
  require are_settled(joints, hospital, supplies, stand_in)
  require is_new(new, joints, stand_in) and new.kind.joins(replacement.kind)
  require at < joints.size and brings(joints[at], replacement)
  claim hospital.fit(new, replacement) == :fits

  spec companion = joints[at].companion

  // Only this joint is about that kind, so the kind has only this replacement.
  prove every i, joint in joints {
    if joint.companion.kind == companion.kind { i == at }
  }

  prove every joint in joints {
    if joint.outcome is :changes_to(item) and item.kind == companion.kind {
      identical(item, replacement)
    }
  }

  // Each kind changes only once, so one of the two was chosen to fit the other.
  if any joint in joints { brings(joint, new) and joint.incoming.kind == companion.kind } {
    prove hospital.fit(replacement, new) == :fits
    fits.fit_is_the_same_both_ways(hospital.catalog_records, new.code, replacement.code)
    fits.fit_is_the_same_both_ways(hospital.checks, new.code, replacement.code)
  } else {
    prove any joint in joints {
      joint.incoming.code == new.code and joint.companion.code == companion.code
    }
  }
}
