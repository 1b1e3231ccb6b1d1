// Finds the fits that using up what's left would count on. The missing item is then still on the
// wards after the switch, so it has to fit what they'll have by then.
import ../fits { Fit }
import ../hospital { Hospital, Item }
import ../plans { WardPlan }
import ../shortlist { Request }
import ./staying { stays_on_ward }

// A supply that would join the missing item on these wards, and isn't recorded to fit it.
pub data LeftoverFit { item: Item, fit: Fit, ward_names: List<Text> }

// These are in the catalog's order.
pub fn unconfirmed_fits(
  hospital: Hospital,
  request: Request,
  wards: [WardPlan],
) -> List<LeftoverFit> {
  // No ward is left to use up what's left on a fit that isn't on record, without being named.
  claim every item in hospital.items {
    hospital.fit(request.missing, item) == :fits or every on_ward in wards {
      if meets_what_is_left(item, request, on_ward) {
        any found in result {
          identical(found.item, item) and found.ward_names.has(on_ward.ward.name)
        }
      }
    }
  }

  claim every found in result {
    found.fit == hospital.fit(request.missing, found.item)
      and found.fit != :fits
      and not found.ward_names.is_empty()
      and every name in found.ward_names {
        any on_ward in wards {
          on_ward.ward.name == name and meets_what_is_left(found.item, request, on_ward)
        }
      }
  }

  var unconfirmed = List<LeftoverFit>()
  for item in hospital.items {
    ward_names = wards_joining(item, request, wards)
    if ward_names.is_empty() { continue }
    fit = hospital.fit(request.missing, item)
    if fit != :fits { unconfirmed.push(LeftoverFit { item, fit, ward_names }) }
  }

  unconfirmed
}

// All the supplies that what's left would join, including those that are recorded to fit it.
pub fn supplies_joining(hospital: Hospital, request: Request, wards: [WardPlan]) -> List<Item> {
  hospital.items.filter(item => not wards_joining(item, request, wards).is_empty())
}

fn wards_joining(item: Item, request: Request, wards: [WardPlan]) -> List<Text> {
  if request.leftover() == 0 or not item.kind.joins(request.missing.kind) { return [] }
  with_item =
    wards.filter(on_ward => stays_on_ward(item, request.missing, on_ward) or gains(on_ward, item))
  with_item.map(on_ward => on_ward.ward.name)
}

fn gains(on_ward: WardPlan, item: Item) -> Bool {
  on_ward.joints.any(joint => joint.outcome is :changes_to(new) and new.code == item.code)
}

// Some of the missing item is to be used up, and after the switch the ward has this supply to join
// to it, whether that's new or has stayed.
spec fn meets_what_is_left(item: Item, request: Request, on_ward: WardPlan) -> Bool {
  missing = request.missing
  is_new = any joint in on_ward.joints {
    joint.outcome is :changes_to(replacement) and replacement.code == item.code
  }

  has_stayed = on_ward.ward.uses.has(item.code)
    and item.code != missing.code
    and every joint in on_ward.joints {
      if joint.companion.code == item.code { joint.outcome is :stays | :unknown | :dead_end }
    }

  request.is_using_up
    and not missing.kind.is_reusable
    and missing.shelf_pieces > 0
    and item.kind.joins(missing.kind)
    and (is_new or has_stayed)
}
