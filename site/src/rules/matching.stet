// Finds the items that could stand in for another, going by their properties alone.
import ./hospital { Hospital, Item }
import ./kinds { Property }

// The properties on which two items aren't known to be the same. One that's unrecorded on either
// item counts, since it may differ.
pub fn differences(a: Item, b: Item, properties: [Property]) -> List<Property> {
  claim result.is_empty() == agree(a, b, properties)
  claim every property: Property {
    result.has(property) == (properties.has(property) and not agree(a, b, [property]))
  }

  properties.filter(
    property => not a.properties.has(property)
      or a.properties.get(property) != b.properties.get(property)
  )
}

pub spec fn agree(a: Item, b: Item, properties: [Property]) -> Bool {
  every property in properties {
    a.properties.get(property) is some(value) and b.properties.get(property) == value
  }
}

pub spec fn may_stand_in(candidate: Item, original: Item, required: [Property]) -> Bool {
  candidate.kind == original.kind
    and candidate.code != original.code
    and agree(original, candidate, required)
    and (candidate.shelf_pieces > 0 or candidate.supplier_packs > 0)
}

// The item has the catalog's own properties, packing, price and stock.
pub spec fn is_in_catalog(hospital: Hospital, item: Item) -> Bool {
  any listed in hospital.items { identical(listed, item) }
}

// The other items of the same kind.
pub fn candidates(hospital: Hospital, original: Item) -> List<Item> {
  hospital.items.filter(item => item.kind == original.kind and item.code != original.code)
}

pub type Objection = differs(List<Property>) | out_of_stock

pub fn objection_to(candidate: Item, original: Item, required: [Property]) -> Objection? {
  unmatched = differences(original, candidate, required)
  if not unmatched.is_empty() { return :differs(unmatched) }
  if candidate.shelf_pieces == 0 and candidate.supplier_packs == 0 { return :out_of_stock }
  none
}

pub fn stand_ins(hospital: Hospital, original: Item, required: [Property]) -> List<Item> {
  claim every item in result { may_stand_in(item, original, required) }
  claim every item in result { is_in_catalog(hospital, item) }
  claim every item in hospital.items {
    if may_stand_in(item, original, required) {
      any found in result { found.code == item.code }
    }
  }

  candidates(hospital, original).filter(item => objection_to(item, original, required) is none)
}
