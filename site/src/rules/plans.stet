// All that would follow from switching the wards to one stand-in, or splitting them between two.
import ./proof_only/settled_wards { settles_every_ward }
import ./proof_only/right_order {
  orders_the_right_amounts, orders_the_right_items, spares_present_use, uses_up,
}
import ./hospital { Hospital, Item, Usd, Ward }
import ./knock_on {
  Joint, all_follow_from, covers_companions, covers_replacements, has_one_of_each_kind,
  is_on_record, is_on_ward, meets_each_kind_once,
}
import ./moves { order_on }
import ./orders { CoverDays, OrderLine }

// These are in order, from the best to the worst.
pub table Standing | label: Str {
  confirmed        | "Every new fit is confirmed"
  unconfirmed      | "Some fits are unknown"
  blocked          | "A companion has no known replacement"
}

pub data WardPlan { ward: Ward, stand_in: Item, joints: List<Joint> }

pub fn WardPlan.gets(self, item: Item) -> Bool { @stand_in.code == item.code }

// A split's two are in the catalog's order.
pub type StandIns = single(Item) | split(first: Item, second: Item)

pub data Plan { stand_ins: StandIns, wards: List<WardPlan>, order: List<OrderLine> }

pub fn Plan.is_split(self) -> Bool { @stand_ins is :split(_, _) }

// `leftover` is how many pieces of the missing item the wards will use up first.
pub fn plan_switch(
  hospital: Hospital,
  missing: Item,
  item: Item,
  cover_days: CoverDays,
  leftover: Size = 0,
) -> Plan {
  claim result.stand_ins is :single(named) and identical(named, item)
  claim every on_ward in result.wards { identical(on_ward.stand_in, item) }
  claim is_thorough(result, hospital, missing)
  claim has_nothing_extra(result, hospital, missing)
  claim settles_every_ward(result, hospital)
  claim orders_the_right_items(result.order, result.wards)
  claim orders_the_right_amounts(result.order, result.wards, hospital, missing, cover_days)
  claim uses_up(result.order, result.wards, missing, cover_days, leftover)
  claim spares_present_use(result.order, result.wards, hospital, missing, cover_days)

  wards = hospital.wards_using(missing).map(ward => plan_ward(hospital, ward, item))
  order = order_on(hospital, missing, wards, cover_days, leftover)
  Plan { stand_ins: :single(item), wards, order }
}

pub fn plan_ward(hospital: Hospital, ward: Ward, stand_in: Item) -> WardPlan {
  joints = knock_on.follow(hospital, hospital.supplies_on(ward), stand_in)
  WardPlan { ward, stand_in, joints }
}

// Every ward that uses the missing item has been checked in full, and only against the records.
pub spec fn is_thorough(plan: Plan, hospital: Hospital, missing: Item) -> Bool {
  has_every_ward = every ward in hospital.wards {
    if ward.uses.has(missing.code) {
      any on_ward in plan.wards { identical(on_ward.ward, ward) }
    }
  }

  has_every_ward and every on_ward in plan.wards {
    supplies = hospital.items.filter(item => on_ward.ward.uses.has(item.code))
    covers_companions(on_ward.joints, supplies, on_ward.stand_in, none)
      and covers_replacements(on_ward.joints, supplies)
      and every joint in on_ward.joints { is_on_record(hospital, joint) }
  }
}

// The plan touches only the wards that use the missing item, and there only what the switch
// reaches.
pub spec fn has_nothing_extra(plan: Plan, hospital: Hospital, missing: Item) -> Bool {
  users = hospital.wards.filter(ward => ward.uses.has(missing.code))
  identical(plan.wards.map(on_ward => on_ward.ward), users) and every on_ward in plan.wards {
    supplies = hospital.items.filter(item => on_ward.ward.uses.has(item.code))
    all_follow_from(on_ward.joints, on_ward.stand_in, none)
      and (not has_one_of_each_kind(supplies)
        or meets_each_kind_once(on_ward.joints, on_ward.stand_in.kind))
      and every joint in on_ward.joints { is_on_ward(joint, supplies) }
  }
}

pub spec fn Plan.has_dead_end(self) -> Bool {
  any on_ward in @wards {
    any joint in on_ward.joints { joint.outcome is :dead_end }
  }
}

pub spec fn Plan.has_unknown_fit(self) -> Bool {
  any on_ward in @wards {
    any joint in on_ward.joints { joint.outcome is :unknown }
  }
}

pub fn Plan.standing(self) -> Standing {
  claim (result == :confirmed) == every on_ward in @wards {
    every joint in on_ward.joints { joint.outcome is :stays | :changes_to(_) }
  }

  claim (result == :blocked) == @has_dead_end()
  claim (result == :unconfirmed) == (@has_unknown_fit() and not @has_dead_end())

  if @wards.any(on_ward => on_ward.joints.any(joint => joint.outcome is :dead_end)) {
    return :blocked
  }

  if @wards.any(on_ward => on_ward.joints.any(joint => joint.outcome is :unknown)) {
    return :unconfirmed
  }

  :confirmed
}

pub fn Plan.days_of_supply(self) -> Size? {
  claim result is none or any line in @order { line.days_of_supply() == result }
  claim every line in @order {
    if line.days_of_supply() is some(days) { result is some(least) and least <= days }
  }

  orders.days_of_supply(@order)
}

pub fn Plan.cost(self) -> Usd { @order.sum(line => line.cost()) }

// The days until the last part of the order arrives.
pub fn Plan.delivery_days(self) -> Size {
  @order.filter(line => line.packs > 0).map(line => line.item.delivery_days).max() else 0
}
