// All that would follow from switching the whole hospital to one stand-in.
import ./fits { Pair }
import ./hospital { Hospital, Item, Usd, Ward }
import ./knock_on {
  Joint, Tally, all_follow_from, covers_companions, covers_replacements, has_one_of_each_kind,
  is_on_record, is_on_ward, meets_each_kind_once,
}
import ./orders { CoverDays, Move, OrderLine }

// These are in order, from the best to the worst.
pub table Standing | label: Str {
  confirmed        | "Every fit is confirmed"
  unconfirmed      | "Some fits are unknown"
  blocked          | "A companion has no known replacement"
}

pub data WardPlan { ward: Ward, joints: List<Joint> }

pub data Plan { item: Item, wards: List<WardPlan>, order: List<OrderLine> }

pub fn plan_switch(hospital: Hospital, missing: Item, item: Item, cover_days: CoverDays) -> Plan {
  claim identical(result.item, item)
  claim is_thorough(result, hospital, missing)
  claim has_nothing_extra(result, hospital, missing)

  wards = hospital.wards_using(missing).map(ward => WardPlan {
    ward,
    joints: knock_on.follow(hospital, hospital.supplies_on(ward), item),
  })

  moves = wards.flat_map(on_ward => on_ward.moves(missing, item))
  Plan { item, wards, order: orders.order_for(hospital, moves, cover_days) }
}

// Every ward that uses the missing item has been checked in full, and only against the records.
pub spec fn is_thorough(plan: Plan, hospital: Hospital, missing: Item) -> Bool {
  has_every_ward = every ward in hospital.wards {
    if ward.uses.has(missing.code) {
      any on_ward in plan.wards { identical(on_ward.ward, ward) }
    }
  }

  has_every_ward and every on_ward in plan.wards {
    supplies = hospital.items.filter(item => on_ward.ward.uses.has(item.code))
    covers_companions(on_ward.joints, supplies, plan.item, none)
      and covers_replacements(on_ward.joints, supplies)
      and every joint in on_ward.joints { is_on_record(hospital, joint) }
  }
}

// The plan touches only the wards that use the missing item, and there only what the switch
// reaches.
pub spec fn has_nothing_extra(plan: Plan, hospital: Hospital, missing: Item) -> Bool {
  users = hospital.wards.filter(ward => ward.uses.has(missing.code))
  identical(plan.wards.map(on_ward => on_ward.ward), users) and every on_ward in plan.wards {
    supplies = hospital.items.filter(item => on_ward.ward.uses.has(item.code))
    all_follow_from(on_ward.joints, plan.item, none)
      and (not has_one_of_each_kind(supplies)
        or meets_each_kind_once(on_ward.joints, plan.item.kind))
      and every joint in on_ward.joints { is_on_ward(joint, supplies) }
  }
}

fn WardPlan.moves(self, missing: Item, item: Item) -> List<Move> {
  var moves: List<Move> = [Move { from: missing, to: item, amount: @ward.use_of(missing) }]
  for joint in @joints {
    if joint.outcome is :changes_to(replacement) {
      moves.push(Move {
        from: joint.companion,
        to: replacement,
        amount: @ward.use_of(joint.companion),
      })
    }
  }

  moves
}

pub fn Plan.standing(self) -> Standing {
  claim (result == :confirmed) == every on_ward in @wards {
    every joint in on_ward.joints { joint.outcome is :stays | :changes_to(_) }
  }

  if @wards.any(on_ward => on_ward.joints.any(joint => joint.outcome is :dead_end)) {
    return :blocked
  }

  if @wards.any(on_ward => on_ward.joints.any(joint => joint.outcome is :unknown)) {
    return :unconfirmed
  }

  :confirmed
}

// Wards on which a switch plays out in the same way.
pub data Setup { joints: List<Joint>, ward_names: List<Text> }

pub fn Plan.setups(self) -> List<Setup> {
  var setups = List<Setup>()
  for on_ward in @wards {
    if edit setups.first_where(it => it.joints == on_ward.joints) is some(setup) {
      setup.ward_names.push(on_ward.ward.name)
    } else {
      setups.push(Setup { joints: on_ward.joints, ward_names: [on_ward.ward.name] })
    }
  }

  setups
}

// A change to make or a question to answer, with all the wards that it comes up on.
pub data Finding { joint: Joint, ward_names: List<Text> }

// Lists each change, unknown fit and dead end once, however many wards share it.
pub fn Plan.findings(self) -> List<Finding> {
  var findings = Map<(Text, Text), Finding>()
  for on_ward in @wards {
    for joint in on_ward.joints {
      other_code = match joint.outcome {
        :stays => continue
        :changes_to(replacement) => replacement.code
        :unknown | :dead_end => joint.incoming.code
      }

      edit finding = findings.get_or_insert((joint.companion.code, other_code), Finding {
        joint,
        ward_names: [],
      })

      finding.ward_names.push(on_ward.ward.name)
    }
  }

  findings.values()
}

// Whether the plan keeps or changes a companion because of the fit between these two items.
pub fn Plan.rests_on(self, pair: Pair) -> Bool {
  @wards.any(on_ward => on_ward.joints.any(joint => {
    pair.is_of(joint.incoming.code, joint.companion.code)
      or (joint.outcome is :changes_to(item) and pair.is_of(joint.incoming.code, item.code))
  }))
}

pub fn Plan.tally(self) -> Tally { knock_on.tally(@findings().map(finding => finding.joint)) }

pub fn Plan.days_of_supply(self) -> Size? { orders.days_of_supply(@order) }

// The companion that runs out before the stand-in does, if there is one.
pub fn Plan.bottleneck(self) -> Item? {
  days = try @days_of_supply()
  line = try @order.first_where(it => it.days_of_supply() == days)
  if line.item.code == @item.code { none } else { line.item }
}

pub fn Plan.cost(self) -> Usd { @order.sum(line => line.cost()) }

// The days until the last part of the order arrives.
pub fn Plan.delivery_days(self) -> Size {
  @order.filter(line => line.packs > 0).map(line => line.item.delivery_days).max() else 0
}
