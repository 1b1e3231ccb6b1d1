// All that would follow from switching the wards to one stand-in, or splitting them between two.
import ./aftermath { settles_every_ward }
import ./demand {
  brings_in, given_up, orders_the_right_amounts, orders_the_right_items, spares_present_use,
  taken_up, uses_up,
}
import ./hospital { Hospital, Item, Usd, Ward }
import ./knock_on {
  Joint, Tally, all_follow_from, covers_companions, covers_replacements, has_one_of_each_kind,
  is_on_record, is_on_ward, meets_each_kind_once,
}
import ./leftovers
import ./orders { CoverDays, Move, OrderLine, moved_from, moved_to }

// These are in order, from the best to the worst.
pub table Standing | label: Str {
  confirmed        | "Every new fit is confirmed"
  unconfirmed      | "Some fits are unknown"
  blocked          | "A companion has no known replacement"
}

pub data WardPlan { ward: Ward, stand_in: Item, joints: List<Joint> }

pub fn WardPlan.gets(self, item: Item) -> Bool { @stand_in.code == item.code }

pub data Plan {
  item: Item,
  second_item: Item? = none,  // Only a split has one, and it's later in the catalog than `item`.
  wards: List<WardPlan>,
  order: List<OrderLine>,
}

pub fn Plan.is_split(self) -> Bool { @second_item is not none }

// `leftover` is how many pieces of the missing item the wards will use up first.
pub fn plan_switch(
  hospital: Hospital,
  missing: Item,
  item: Item,
  cover_days: CoverDays,
  leftover: Size = 0,
) -> Plan {
  claim identical(result.item, item) and result.second_item is none
  claim every on_ward in result.wards { identical(on_ward.stand_in, item) }
  claim is_thorough(result, hospital, missing)
  claim has_nothing_extra(result, hospital, missing)
  claim settles_every_ward(result, hospital)
  claim orders_the_right_items(result.order, result.wards)
  claim orders_the_right_amounts(result.order, result.wards, hospital, missing, cover_days)
  claim uses_up(result.order, result.wards, missing, cover_days, leftover)
  claim spares_present_use(result.order, result.wards, hospital, missing, cover_days)

  wards = hospital.wards_using(missing).map(ward => plan_ward(hospital, ward, item))
  order = order_on(hospital, missing, wards, cover_days, leftover)
  Plan { item, wards, order }
}

pub fn plan_ward(hospital: Hospital, ward: Ward, stand_in: Item) -> WardPlan {
  joints = knock_on.follow(hospital, hospital.supplies_on(ward), stand_in)
  WardPlan { ward, stand_in, joints }
}

// One order for all the wards together, in which the stand-ins come before any companion.
pub fn order_on(
  hospital: Hospital,
  missing: Item,
  wards: [WardPlan],
  cover_days: CoverDays,
  leftover: Size,
) -> List<OrderLine> {
  claim orders_the_right_items(result, wards)
  claim orders_the_right_amounts(result, wards, hospital, missing, cover_days)
  claim uses_up(result, wards, missing, cover_days, leftover)
  claim spares_present_use(result, wards, hospital, missing, cover_days)

  moves = moves_on(wards, missing).sorted_by(move => move.from.code != missing.code)
  var order = orders.order_for(hospital, moves, cover_days)
  leftovers.use_up(edit order, wards, missing, cover_days, leftover)
  prove every line in order {
    line.taken_off <= wards.sum(on_ward => taken_up(on_ward, missing, line.item)) * cover_days
  } by {
    demand.what_is_usable_is_taken_up(line.item, wards, missing, cover_days)
  }

  order
}

// Every ward that uses the missing item has been checked in full, and only against the records.
pub spec fn is_thorough(plan: Plan, hospital: Hospital, missing: Item) -> Bool {
  has_every_ward = every ward in hospital.wards {
    if ward.uses.has(missing.code) {
      any on_ward in plan.wards { identical(on_ward.ward, ward) }
    }
  }

  has_every_ward and every on_ward in plan.wards {
    supplies = hospital.items.filter(item => on_ward.ward.uses.has(item.code))
    covers_companions(on_ward.joints, supplies, on_ward.stand_in, none)
      and covers_replacements(on_ward.joints, supplies)
      and every joint in on_ward.joints { is_on_record(hospital, joint) }
  }
}

// The plan touches only the wards that use the missing item, and there only what the switch
// reaches.
pub spec fn has_nothing_extra(plan: Plan, hospital: Hospital, missing: Item) -> Bool {
  users = hospital.wards.filter(ward => ward.uses.has(missing.code))
  identical(plan.wards.map(on_ward => on_ward.ward), users) and every on_ward in plan.wards {
    supplies = hospital.items.filter(item => on_ward.ward.uses.has(item.code))
    all_follow_from(on_ward.joints, on_ward.stand_in, none)
      and (not has_one_of_each_kind(supplies)
        or meets_each_kind_once(on_ward.joints, on_ward.stand_in.kind))
      and every joint in on_ward.joints { is_on_ward(joint, supplies) }
  }
}

fn moves_on(wards: [WardPlan], missing: Item) -> List<Move> {
  claim every on_ward in wards { has_moves_for(result, on_ward) }
  claim every move in result {
    any on_ward in wards { brings_in(on_ward, move.to) }
  }

  claim every other: Item {
    moved_to(result, other) == wards.sum(on_ward => taken_up(on_ward, missing, other))
      and moved_from(result, other) == wards.sum(on_ward => given_up(on_ward, missing, other))
  }

  wards.flat_map(on_ward => on_ward.moves(missing))
}

spec fn has_moves_for(moves: [Move], on_ward: WardPlan) -> Bool {
  (any move in moves { move.to.code == on_ward.stand_in.code }) and every joint in on_ward.joints {
    if joint.outcome is :changes_to(replacement) {
      any move in moves { move.to.code == replacement.code }
    }
  }
}

pub fn WardPlan.moves(self, missing: Item) -> List<Move> {
  claim has_moves_for(result, self)
  claim every move in result { brings_in(self, move.to) }
  claim every other: Item { moved_to(result, other) == taken_up(self, missing, other) }
  claim every other: Item { moved_from(result, other) == given_up(self, missing, other) }

  var moves: List<Move> = [Move { from: missing, to: @stand_in, amount: @ward.use_of(missing) }]
  for joint in @joints {
    if joint.outcome is :changes_to(replacement) {
      moves.push(Move {
        from: joint.companion,
        to: replacement,
        amount: @ward.use_of(joint.companion),
      })
    }
  }

  moves
}

pub spec fn Plan.has_dead_end(self) -> Bool {
  any on_ward in @wards {
    any joint in on_ward.joints { joint.outcome is :dead_end }
  }
}

pub spec fn Plan.has_unknown_fit(self) -> Bool {
  any on_ward in @wards {
    any joint in on_ward.joints { joint.outcome is :unknown }
  }
}

pub fn Plan.standing(self) -> Standing {
  claim (result == :confirmed) == every on_ward in @wards {
    every joint in on_ward.joints { joint.outcome is :stays | :changes_to(_) }
  }

  claim (result == :blocked) == @has_dead_end()
  claim (result == :unconfirmed) == (@has_unknown_fit() and not @has_dead_end())

  if @wards.any(on_ward => on_ward.joints.any(joint => joint.outcome is :dead_end)) {
    return :blocked
  }

  if @wards.any(on_ward => on_ward.joints.any(joint => joint.outcome is :unknown)) {
    return :unconfirmed
  }

  :confirmed
}

// A stand-in, and the wards that get it.
pub data Share { item: Item, ward_names: List<Text> }

// Who gets what, in the catalog's order.
pub fn Plan.shares(self) -> List<Share> {
  items: List<Item> = if @second_item is some(second) { [@item, second] } else { [@item] }
  items.map(item => Share {
    item,
    ward_names: @wards.filter(on_ward => on_ward.gets(item)).map(on_ward => on_ward.ward.name),
  })
}

// Wards on which a switch plays out in the same way.
pub data Setup { stand_in: Item, joints: List<Joint>, ward_names: List<Text> }

pub fn Plan.setups(self) -> List<Setup> {
  // Every ward is drawn, with its own stand-in and joints and no other ward's.
  claim every on_ward in @wards {
    any setup in result {
      setup.ward_names.has(on_ward.ward.name)
        and setup.stand_in.code == on_ward.stand_in.code
        and setup.joints == on_ward.joints
    }
  }

  claim every setup in result {
    not setup.ward_names.is_empty() and every name in setup.ward_names {
      any on_ward in @wards {
        on_ward.ward.name == name
          and setup.stand_in.code == on_ward.stand_in.code
          and setup.joints == on_ward.joints
      }
    }
  }

  claim result.sum(setup => setup.ward_names.size) == @wards.size

  var setups = List<Setup>()
  for on_ward in @wards {
    (stand_in, joints) = (on_ward.stand_in, on_ward.joints)
    if edit setups.first_where(it => it.stand_in.code == stand_in.code and it.joints == joints)
        is some(setup) {
      setup.ward_names.push(on_ward.ward.name)
    } else {
      setups.push(Setup { stand_in, joints, ward_names: [on_ward.ward.name] })
    }
  }

  setups
}

// A change to make or a question to answer, with all the wards that it comes up on.
pub data Finding { joint: Joint, ward_names: List<Text> }

// Two joints make one finding if they're the same change, or the same question about the same pair.
pub spec fn are_alike(a: Joint, b: Joint) -> Bool {
  a.companion.code == b.companion.code and match a.outcome {
    :stays => false
    :unknown => b.outcome is :unknown and a.incoming.code == b.incoming.code
    :dead_end => b.outcome is :dead_end and a.incoming.code == b.incoming.code
    :changes_to(one) => b.outcome is :changes_to(other) and one.code == other.code
  }
}

pub spec fn Finding.is_true_of(self, wards: [WardPlan]) -> Bool {
  not @ward_names.is_empty() and every name in @ward_names {
    any on_ward in wards {
      on_ward.ward.name == name and any joint in on_ward.joints { are_alike(@joint, joint) }
    }
  }
}

// What a finding is filed under. Each case has the companion's code, and then the other item's.
type Matter = change(Text, Text) | unknown(Text, Text) | dead_end(Text, Text)

fn matter_of(joint: Joint) -> Matter? {
  match joint.outcome {
    :stays => none
    :changes_to(replacement) => :change(joint.companion.code, replacement.code)
    :unknown => :unknown(joint.companion.code, joint.incoming.code)
    :dead_end => :dead_end(joint.companion.code, joint.incoming.code)
  }
}

// Lists each change, unknown fit and dead end once, however many wards share it.
pub fn Plan.findings(self) -> List<Finding> {
  // None is left out, and nor is any ward that has it.
  claim every on_ward in @wards {
    every joint in on_ward.joints {
      joint.outcome is :stays or any finding in result {
        are_alike(finding.joint, joint) and finding.ward_names.has(on_ward.ward.name)
      }
    }
  }

  // None is made up, or put down to a ward that doesn't have it.
  claim every finding in result { finding.is_true_of(@wards) }
  claim every later, finding in result {
    every earlier in 0..later { not are_alike(result[earlier].joint, finding.joint) }
  }

  var findings = Map<Matter, Finding>()
  for done, on_ward in @wards {
    invariant all_come_from(findings, @wards)
    invariant every past in @wards[..done] { are_filed(past.joints, past.ward.name, findings) }

    for at, joint in on_ward.joints {
      invariant all_come_from(findings, @wards)
      invariant every past in @wards[..done] { are_filed(past.joints, past.ward.name, findings) }
      invariant are_filed(on_ward.joints[..at], on_ward.ward.name, findings)

      matter = matter_of(joint) else continue
      edit finding = findings.get_or_insert(matter, Finding { joint, ward_names: [] })
      finding.ward_names.push(on_ward.ward.name)
    }
  }

  findings.values()
}

spec fn are_filed(joints: [Joint], ward_name: Text, findings: Map<Matter, Finding>) -> Bool {
  every joint in joints {
    if matter_of(joint) is some(matter) {
      findings.get(matter) is some(finding) and finding.ward_names.has(ward_name)
    }
  }
}

spec fn all_come_from(findings: Map<Matter, Finding>, wards: [WardPlan]) -> Bool {
  every matter, finding in findings {
    matter_of(finding.joint) == matter and finding.is_true_of(wards)
  }
}

pub fn Plan.tally(self) -> Tally {
  claim result.unknowns == @findings().count(finding => finding.joint.outcome is :unknown)
  claim result.dead_ends == @findings().count(finding => finding.joint.outcome is :dead_end)
  claim result.changes == @findings().count(finding => finding.joint.outcome is :changes_to(_))
  claim result.changes + result.unknowns + result.dead_ends == @findings().size

  // A card is never silent about an unknown fit or a dead end on any ward.
  claim (result.unknowns > 0) == @has_unknown_fit()
  claim (result.dead_ends > 0) == @has_dead_end()

  prove every finding in @findings() {
    any on_ward in @wards {
      on_ward.ward.name == finding.ward_names[0]
        and any joint in on_ward.joints { are_alike(finding.joint, joint) }
    }
  }

  knock_on.tally(@findings().map(finding => finding.joint))
}

pub fn Plan.days_of_supply(self) -> Size? {
  claim result is none or any line in @order { line.days_of_supply() == result }
  claim every line in @order {
    if line.days_of_supply() is some(days) { result is some(least) and least <= days }
  }

  orders.days_of_supply(@order)
}

// The companion that runs out before a single stand-in does, if there is one.
pub fn Plan.bottleneck(self) -> Item? {
  days = try @days_of_supply()
  line = try @order.first_where(it => it.days_of_supply() == days)
  if line.item.code == @item.code { none } else { line.item }
}

// The item that runs out first, or of several, the first in the catalog.
pub fn Plan.scarcest(self, hospital: Hospital) -> Item? {
  claim (result is none) == every item in hospital.items { not @runs_out_of(item) }
  claim if result is some(named) {
    any at, item in hospital.items {
      identical(item, named)
        and @runs_out_of(item)
        and every earlier in hospital.items[..at] { not @runs_out_of(earlier) }
    }
  }

  days = try @days_of_supply()
  hospital.items.first_where(item => {
    @order.any(line => line.item.code == item.code and line.days_of_supply() == days)
  })
}

// The item does run out, and nothing else in the order runs out sooner.
spec fn Plan.runs_out_of(self, item: Item) -> Bool {
  any line in @order {
    line.item.code == item.code and line.days_of_supply() is some(days) and every other in @order {
      if other.days_of_supply() is some(other_days) { days <= other_days }
    }
  }
}

pub fn Plan.cost(self) -> Usd { @order.sum(line => line.cost()) }

// The days until the last part of the order arrives.
pub fn Plan.delivery_days(self) -> Size {
  @order.filter(line => line.packs > 0).map(line => line.item.delivery_days).max() else 0
}
