// Finds the companions that a switch would keep, and that are about to run out themselves.
import ../hospital { Hospital, Item }
import ../orders { CoverDays }
import ../plans { WardPlan }
import ../proof_only/right_order { use_on }
import ./staying { is_checked_and_kept }

// `days` is how many whole days the item's shelf lasts, at the hospital's present use.
pub data RunningOut { item: Item, days: Size, ward_names: List<Text> }

// These are in the catalog's order.
pub fn companions_running_out(
  hospital: Hospital,
  wards: [WardPlan],
  cover_days: CoverDays,
) -> List<RunningOut> {
  claim every item in hospital.items {
    every on_ward in wards {
      if is_kept_companion(item, on_ward) and runs_out_within(item, hospital, cover_days) {
        any companion in result {
          identical(companion.item, item) and companion.ward_names.has(on_ward.ward.name)
        }
      }
    }
  }

  claim every companion in result {
    runs_out_within(companion.item, hospital, cover_days)
      and not runs_out_within(companion.item, hospital, companion.days)
      and runs_out_within(companion.item, hospital, companion.days + 1)
      and not companion.ward_names.is_empty()
      and every name in companion.ward_names {
        any on_ward in wards {
          on_ward.ward.name == name and is_kept_companion(companion.item, on_ward)
        }
      }
  }

  var companions = List<RunningOut>()
  for item in hospital.items {
    if item.supplier_packs > 0 { continue }
    days = hospital.days_on_shelf(item) else continue
    keeping = wards.filter(on_ward => is_checked_and_kept(item, on_ward))
    if days >= cover_days or keeping.is_empty() { continue }
    companions.push(RunningOut {
      item,
      days,
      ward_names: keeping.map(on_ward => on_ward.ward.name),
    })
  }

  companions
}

spec fn is_kept_companion(item: Item, on_ward: WardPlan) -> Bool {
  any joint in on_ward.joints {
    joint.companion.code == item.code and joint.outcome is :stays | :unknown | :dead_end
  }
}

// The wards would use more in these days than the shelf has, and no more can be bought.
spec fn runs_out_within(item: Item, hospital: Hospital, days: Int) -> Bool {
  not item.kind.is_reusable
    and item.supplier_packs == 0
    and item.shelf_pieces < hospital.wards.sum(ward => use_on(ward, item)) * days
}
