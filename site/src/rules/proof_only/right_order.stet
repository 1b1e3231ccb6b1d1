// What a plan's order has to hold, worked out from its wards alone. This file has no code. It's the
// check on the moves and the order lines, so it must never call the functions that make those.
import ../hospital { Hospital, Item, Ward }
import ../orders { CoverDays, OrderLine, has_line_for, lists_each_item_once }
import ../plans { WardPlan }

// Every rule on orders. A new one goes here, and is then claimed of candidates and splits alike.
pub spec fn is_the_right_order(
  order: [OrderLine],
  wards: [WardPlan],
  hospital: Hospital,
  missing: Item,
  cover_days: CoverDays,
  leftover: Int,
) -> Bool {
  orders_the_right_items(order, wards)
    and orders_the_right_amounts(order, wards, hospital, missing, cover_days)
    and uses_up(order, wards, missing, cover_days, leftover)
    and spares_present_use(order, wards, hospital, missing, cover_days)
}

// The order has one line for each item that the plan brings to a ward, and no other line.
pub spec fn orders_the_right_items(order: [OrderLine], wards: [WardPlan]) -> Bool {
  has_them_all = every on_ward in wards {
    has_line_for(order, on_ward.stand_in) and every joint in on_ward.joints {
      if joint.outcome is :changes_to(item) { has_line_for(order, item) }
    }
  }

  has_them_all and lists_each_item_once(order) and every line in order {
    any on_ward in wards { brings_in(on_ward, line.item) }
  }
}

pub spec fn brings_in(on_ward: WardPlan, item: Item) -> Bool {
  identical(item, on_ward.stand_in) or any joint in on_ward.joints {
    joint.outcome is :changes_to(replacement) and identical(item, replacement)
  }
}

// A reusable item is needed once for each one that it replaces. Any other is needed for the days
// asked for, at the rate at which the whole hospital will use it after the switch. That's before
// anything is taken off, which `uses_up` accounts for.
spec fn orders_the_right_amounts(
  order: [OrderLine],
  wards: [WardPlan],
  hospital: Hospital,
  missing: Item,
  cover_days: CoverDays,
) -> Bool {
  every line in order {
    today = hospital.wards.sum(ward => use_on(ward, line.item))
    gained = wards.sum(on_ward => taken_up(on_ward, missing, line.item))
    lost = wards.sum(on_ward => given_up(on_ward, missing, line.item))
    whole_need = line.pieces_needed + line.taken_off
    if line.item.kind.is_reusable {
      line.demand == gained and whole_need == gained
    } else {
      line.demand == today + gained - lost and whole_need == line.demand * cover_days
    }
  }
}

// No more of what's left comes off a line than its wards could use. No piece comes off twice, and
// none is spare while a ward could still use it.
pub spec fn uses_up(
  order: [OrderLine],
  wards: [WardPlan],
  missing: Item,
  cover_days: CoverDays,
  leftover: Int,
) -> Bool {
  total = order.sum(line => line.taken_off)
  total <= leftover and every line in order {
    usable = usable_for(line.item, wards, missing, cover_days)
    line.taken_off <= usable and (total == leftover or line.taken_off == usable)
  }
}

// What the wards that switch to this item would use of the missing one in those days. That's none
// for anything but a stand-in.
pub spec fn usable_for(item: Item, wards: [WardPlan], missing: Item, cover_days: CoverDays) -> Int {
  daily = wards.sum(on_ward => if on_ward.stand_in.code == item.code {
    use_on(on_ward.ward, missing)
  } else {
    0
  })

  daily * cover_days
}

pub proof fn what_is_usable_is_taken_up(
  item: Item,
  wards: [WardPlan],
  missing: Item,
  cover_days: CoverDays,
) {
  claim usable_for(item, wards, missing, cover_days)
    <= wards.sum(on_ward => taken_up(on_ward, missing, item)) * cover_days
}

// Only a ward that switches can use what's left. So whatever comes off, an item is still needed for
// all that the wards use of it today and won't give up.
spec fn spares_present_use(
  order: [OrderLine],
  wards: [WardPlan],
  hospital: Hospital,
  missing: Item,
  cover_days: CoverDays,
) -> Bool {
  every line in order {
    today = hospital.wards.sum(ward => use_on(ward, line.item))
    lost = wards.sum(on_ward => given_up(on_ward, missing, line.item))
    line.item.kind.is_reusable or line.pieces_needed >= (today - lost) * cover_days
  }
}

// The order has the same lines as the full one, but for what's been taken off, and no more packs.
pub spec fn is_cut_down(order: [OrderLine], full: [OrderLine]) -> Bool {
  order.size == full.size and every at, line in order {
    identical(line.item, full[at].item)
      and line.demand == full[at].demand
      and line.pieces_needed + line.taken_off == full[at].pieces_needed
      and line.packs <= full[at].packs
  }
}

// A ward uses as much of a new item as it did of the one that's replaced.
pub spec fn taken_up(on_ward: WardPlan, missing: Item, item: Item) -> Int {
  as_stand_in = if item.code == on_ward.stand_in.code { use_on(on_ward.ward, missing) } else { 0 }
  as_stand_in + on_ward.joints.sum(joint => match joint.outcome {
    :changes_to(replacement) if replacement.code == item.code =>
      use_on(on_ward.ward, joint.companion)
    else => 0
  })
}

pub spec fn given_up(on_ward: WardPlan, missing: Item, item: Item) -> Int {
  as_missing = if item.code == missing.code { use_on(on_ward.ward, item) } else { 0 }
  as_missing + on_ward.joints.sum(joint => match joint.outcome {
    :changes_to(_) if joint.companion.code == item.code => use_on(on_ward.ward, item)
    else => 0
  })
}

pub spec fn use_on(ward: Ward, item: Item) -> Int { ward.uses.get(item.code) else 0 }
