// Finds the supplies that don't fit each other, and that a switch would leave as they are.
import ../hospital { Hospital, Item }
import ../plans { Plan, WardPlan }
import ./staying { stays_on_ward }

// The two items are in the catalog's order.
pub data Misfit { first: Item, second: Item, ward_names: List<Text> }

pub fn misfits_that_stay(hospital: Hospital, missing: Item, plan: Plan) -> List<Misfit> {
  claim lists_every_misfit(result, hospital, missing, plan.wards)
  claim every misfit in result { misfit.is_true_of(hospital, missing, plan.wards) }

  var misfits = List<Misfit>()
  for at, first in hospital.items {
    invariant every done, item in hospital.items[..at] {
      lists_each_with(item, hospital.items[done + 1..], misfits, hospital, missing, plan.wards)
    }

    misfits += misfits_with(first, hospital.items[at + 1..], hospital, missing, plan.wards)
  }

  misfits
}

fn misfits_with(
  first: Item,
  others: [Item],
  hospital: Hospital,
  missing: Item,
  wards: [WardPlan],
) -> List<Misfit> {
  claim lists_each_with(first, others, result, hospital, missing, wards)
  claim every misfit in result { misfit.is_true_of(hospital, missing, wards) }

  if first.kind.family != missing.kind.family { return [] }
  with_first = wards.filter(on_ward => stays_on_ward(first, missing, on_ward))
  if with_first.is_empty() { return [] }
  others.filter_map(second => {
    if second.kind.family != missing.kind.family { return none }
    with_both = with_first.filter(on_ward => stays_on_ward(second, missing, on_ward))
    if with_both.is_empty() or hospital.fit(first, second) != :misfit { return none }
    prove every kept in with_both {
      any on_ward in wards {
        on_ward.ward.name == kept.ward.name
          and stays_in_family(first, missing, on_ward)
          and stays_in_family(second, missing, on_ward)
      }
    }

    Misfit { first, second, ward_names: with_both.map(on_ward => on_ward.ward.name) }
  })
}

// The item is in the missing one's family, and is still on the ward after the switch. So is one
// whose fit is unknown, or that's a dead end.
spec fn stays_in_family(item: Item, missing: Item, on_ward: WardPlan) -> Bool {
  item.kind.family == missing.kind.family
    and on_ward.ward.uses.has(item.code)
    and item.code != missing.code
    and every joint in on_ward.joints {
      if joint.companion.code == item.code { joint.outcome is :stays | :unknown | :dead_end }
    }
}

spec fn lists_every_misfit(
  misfits: [Misfit],
  hospital: Hospital,
  missing: Item,
  wards: [WardPlan],
) -> Bool {
  every at, first in hospital.items {
    lists_each_with(first, hospital.items[at + 1..], misfits, hospital, missing, wards)
  }
}

spec fn lists_each_with(
  first: Item,
  others: [Item],
  misfits: [Misfit],
  hospital: Hospital,
  missing: Item,
  wards: [WardPlan],
) -> Bool {
  every second in others {
    hospital.fit(first, second) != :misfit or every on_ward in wards {
      if stays_in_family(first, missing, on_ward) and stays_in_family(second, missing, on_ward) {
        any misfit in misfits {
          misfit.first.code == first.code
            and misfit.second.code == second.code
            and misfit.ward_names.has(on_ward.ward.name)
        }
      }
    }
  }
}

spec fn Misfit.is_true_of(self, hospital: Hospital, missing: Item, wards: [WardPlan]) -> Bool {
  hospital.fit(@first, @second) == :misfit
    and not @ward_names.is_empty()
    and every name in @ward_names {
      any on_ward in wards {
        on_ward.ward.name == name
          and stays_in_family(@first, missing, on_ward)
          and stays_in_family(@second, missing, on_ward)
      }
    }
}
