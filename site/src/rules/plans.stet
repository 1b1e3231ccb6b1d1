// All that would follow from switching the wards to one stand-in, or splitting them between two.
import ./hospital { Hospital, Item, Usd, Ward }
import ./knock_on { Joint }
import ./moves { order_on }
import ./orders { CoverDays, OrderLine }
import ./proof_only/right_order { is_the_right_order }
import ./proof_only/sound_plan { has_sound_chains, switches_to }

// These are in order, from the best to the worst.
pub table Standing | label: Str {
  confirmed        | "Every new fit is confirmed"
  unconfirmed      | "Some fits are unknown"
  blocked          | "A companion has no known replacement"
}

pub data WardPlan { ward: Ward, stand_in: Item, joints: List<Joint> }

pub fn WardPlan.gets(self, item: Item) -> Bool { @stand_in.code == item.code }

// A split's two are in the catalog's order.
pub type StandIns = single(Item) | split(first: Item, second: Item)

pub data Plan { stand_ins: StandIns, wards: List<WardPlan>, order: List<OrderLine> }

pub fn Plan.is_split(self) -> Bool { @stand_ins is :split(_, _) }

// `leftover` is how many pieces of the missing item the wards will use up first.
pub fn plan_switch(
  hospital: Hospital,
  missing: Item,
  item: Item,
  cover_days: CoverDays,
  leftover: Size = 0,
) -> Plan {
  claim switches_to(result, item, hospital)
  claim has_sound_chains(result, hospital, missing)
  claim is_the_right_order(result.order, result.wards, hospital, missing, cover_days, leftover)

  wards = hospital.wards_using(missing).map(ward => plan_ward(hospital, ward, item))
  order = order_on(hospital, missing, wards, cover_days, leftover)
  plan = Plan { stand_ins: :single(item), wards, order }

  // The prover is much quicker with these one at a time.
  prove sound_plan.is_thorough(plan, hospital, missing)
  prove sound_plan.has_nothing_extra(plan, hospital, missing)
  prove sound_plan.keeps_every_mark(plan, hospital)
  plan
}

pub fn plan_ward(hospital: Hospital, ward: Ward, stand_in: Item) -> WardPlan {
  joints = knock_on.follow(hospital, hospital.supplies_on(ward), stand_in)
  WardPlan { ward, stand_in, joints }
}

pub spec fn Plan.has_dead_end(self) -> Bool {
  any on_ward in @wards {
    any joint in on_ward.joints { joint.outcome is :dead_end }
  }
}

pub spec fn Plan.has_unknown_fit(self) -> Bool {
  any on_ward in @wards {
    any joint in on_ward.joints { joint.outcome is :unknown }
  }
}

pub fn Plan.standing(self) -> Standing {
  claim (result == :confirmed) == every on_ward in @wards {
    every joint in on_ward.joints { joint.outcome is :stays | :changes_to(_) }
  }

  claim (result == :blocked) == @has_dead_end()
  claim (result == :unconfirmed) == (@has_unknown_fit() and not @has_dead_end())

  if @wards.any(on_ward => on_ward.joints.any(joint => joint.outcome is :dead_end)) {
    return :blocked
  }

  if @wards.any(on_ward => on_ward.joints.any(joint => joint.outcome is :unknown)) {
    return :unconfirmed
  }

  :confirmed
}

pub fn Plan.days_of_supply(self) -> Size? {
  claim result is none or any line in @order { line.days_of_supply() == result }
  claim every line in @order {
    if line.days_of_supply() is some(days) { result is some(least) and least <= days }
  }

  orders.days_of_supply(@order)
}

pub fn Plan.cost(self) -> Usd { @order.sum(line => line.cost()) }

// The days until the last part of the order arrives.
pub fn Plan.delivery_days(self) -> Size {
  @order.filter(line => line.packs > 0).map(line => line.item.delivery_days).max() else 0
}
