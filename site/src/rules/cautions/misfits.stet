// Finds the supplies that don't fit each other, and that a switch would leave as they are.
import ../hospital { Hospital, Item }
import ../plans { Plan, WardPlan }
import ./staying { stays_on_ward }

// The two items are in the catalog's order.
pub data Misfit { first: Item, second: Item, ward_names: List<Text> }

pub fn misfits_that_stay(hospital: Hospital, missing: Item, plan: Plan) -> List<Misfit> {
  claim lists_every_misfit(result, hospital, missing, plan.wards)
  claim every misfit in result { misfit.is_true_of(hospital, missing, plan.wards) }

  staying = hospital.items.filter(item => {
    item.kind.family == missing.kind.family
      and plan.wards.any(on_ward => stays_on_ward(item, missing, on_ward))
  })

  var misfits = List<Misfit>()
  for at, first in staying {
    for second in staying[at + 1..] {
      ward_names = wards_keeping_both(first, second, missing, plan)
      if ward_names.is_empty() or hospital.fit(first, second) != :misfit { continue }
      misfits.push(Misfit { first, second, ward_names })
    }
  }

  misfits
}

fn wards_keeping_both(first: Item, second: Item, missing: Item, plan: Plan) -> List<Text> {
  plan.wards.filter_map(on_ward => {
    keeps_both = stays_on_ward(first, missing, on_ward) and stays_on_ward(second, missing, on_ward)
    if keeps_both { on_ward.ward.name } else { none }
  })
}

// The item is in the missing one's family, and is still on the ward after the switch. So is one
// whose fit is unknown, or that's a dead end.
spec fn stays_in_family(item: Item, missing: Item, on_ward: WardPlan) -> Bool {
  item.kind.family == missing.kind.family
    and on_ward.ward.uses.has(item.code)
    and item.code != missing.code
    and every joint in on_ward.joints {
      if joint.companion.code == item.code { joint.outcome is :stays | :unknown | :dead_end }
    }
}

spec fn lists_every_misfit(
  misfits: [Misfit],
  hospital: Hospital,
  missing: Item,
  wards: [WardPlan],
) -> Bool {
  every at, first in hospital.items {
    every second in hospital.items[at + 1..] {
      hospital.fit(first, second) != :misfit or every on_ward in wards {
        if stays_in_family(first, missing, on_ward) and stays_in_family(second, missing, on_ward) {
          any misfit in misfits {
            misfit.first.code == first.code
              and misfit.second.code == second.code
              and misfit.ward_names.has(on_ward.ward.name)
          }
        }
      }
    }
  }
}

spec fn Misfit.is_true_of(self, hospital: Hospital, missing: Item, wards: [WardPlan]) -> Bool {
  hospital.fit(@first, @second) == :misfit
    and not @ward_names.is_empty()
    and every name in @ward_names {
      any on_ward in wards {
        on_ward.ward.name == name
          and stays_in_family(@first, missing, on_ward)
          and stays_in_family(@second, missing, on_ward)
      }
    }
}
