// Builds the items, records and requests that several tests use.
import random
import ../data/sample { larkfield }
import ./fits { Pair, Record }
import ./hospital { Item, Ward }
import ./kinds { Family, Kind, Property }
import ./knock_on { Joint, Outcome }
import ./packing { Packing, Positive }
import ./plans { Plan, WardPlan }
import ./shortlist { Request }

pub fn fit(first: Str, second: Str) -> Record {
  Record { pair: Pair { first, second }, does_fit: true, source: "Test" }
}

pub fn misfit(first: Str, second: Str) -> Record {
  Record { ..fit(first, second), does_fit: false }
}

// The supplier has 1,000 pieces of it, in boxes of ten that cost $5.
pub fn item(code: Str, kind: Kind, take properties: List<(Property, Text)> = []) -> Item {
  Item {
    code,
    name: code,
    kind,
    properties: Map.of_pairs(properties),
    packing: Packing { pieces_per_box: 10, boxes_per_case: 4, sold_by: :box },
    pack_price: 5.00,
    shelf_pieces: 0,
    supplier_packs: 100,
    delivery_days: 2,
  }
}

pub fn ward(name: Str, take uses: List<(Text, Positive)>) -> Ward {
  Ward { name, uses: Map.of_pairs(uses) }
}

// What a fresh page asks for this item of Larkfield's.
pub fn request_for(code: Str) -> Request {
  missing = larkfield.item(code) else panic("it's in the catalog")
  required = larkfield.critical_properties_of(missing.kind)
  Request { missing, required, cover_days: 30, priority: :fewest_changes }
}

// (1, 3) is one time in three.
pub type Odds = (Int, Int)

// Makes up records for some of the pairs that join in one of Larkfield's families. Each record has
// its own source.
pub fn random_records(
  edit rng: random.Rng,
  family: Family,
  recorded: Odds = (1, 3),
  fitting: Odds = (1, 2),
) -> List<Record> {
  var records = List<Record>()
  items = larkfield.items.filter(it => it.kind.family == family)
  for at, a in items {
    for b in items[..at] {
      if not a.kind.joins(b.kind) or rng.below(recorded.1) >= recorded.0 { continue }
      does_fit = rng.below(fitting.1) < fitting.0
      records.push(Record { ..fit(a.code, b.code), does_fit, source: "Check {records.size}." })
    }
  }

  records
}

const tube = item("tube", :tubing)

// A ward on which a new holder meets the clamp.
pub fn clamp_meets(ward_name: Str, holder: Str, outcome: Outcome) -> WardPlan {
  (incoming, companion) = (item(holder, :holder), item("clamp", :clamp))
  WardPlan {
    ward: ward(ward_name, []),
    stand_in: tube,
    joints: [Joint { incoming, companion, outcome }],
  }
}

pub fn plan_on(take wards: List<WardPlan>) -> Plan {
  Plan { stand_ins: :single(tube), wards, order: [] }
}
