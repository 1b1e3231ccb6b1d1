// Builds the small hospitals that the tests of the rules use.
import ./fits { Pair, Record }
import ./hospital { Item, Ward }
import ./kinds { Kind, Property }
import ./packing { Packing, Positive }

pub fn fit(first: Str, second: Str) -> Record {
  Record { pair: Pair { first, second }, does_fit: true, source: "Test" }
}

pub fn clash(first: Str, second: Str) -> Record { Record { ..fit(first, second), does_fit: false } }

// The supplier has 1,000 pieces of it, in boxes of ten that cost $5.
pub fn item(code: Str, kind: Kind, take properties: List<(Property, Text)> = []) -> Item {
  Item {
    code,
    name: code,
    kind,
    properties: Map.of_pairs(properties),
    packing: Packing { pieces_per_box: 10, boxes_per_case: 4, sold_by: :box },
    pack_price: 5.00,
    shelf_pieces: 0,
    supplier_packs: 100,
    delivery_days: 2,
  }
}

pub fn ward(name: Str, take uses: List<(Text, Positive)>) -> Ward {
  Ward { name, uses: Map.of_pairs(uses) }
}
