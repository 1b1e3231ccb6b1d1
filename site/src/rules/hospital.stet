// The catalog's items, the wards that use them, and the records of which fit together.
import ./fits { Fit, Pair, Record, fit_between, is_last_word, latest_record }
import ./kinds { Kind, Property }
import ./packing { Packing, Positive }

pub type Usd = Decimal(2)

pub data Item {
  key code: Text,
  name: Text,
  kind: Kind,
  properties: Map<Property, Text>,  // A property that isn't here hasn't been recorded.
  packing: Packing,
  pack_price: Usd,
  shelf_pieces: Size,
  supplier_packs: Size,
  delivery_days: Size,
}

// All that the hospital can get: what's on its own shelf, and what the supplier has.
pub fn Item.available_pieces(self) -> Size {
  @shelf_pieces + @supplier_packs * @packing.pack_size()
}

// `uses` goes from an item's code to the pieces used a day, or to the number in service if the
// item is reusable.
pub data Ward { name: Text, uses: Map<Text, Positive> }

pub fn Ward.use_of(self, item: Item) -> Size { @uses.get(item.code) else 0 }

pub data Hospital {
  items: List<Item>,
  wards: List<Ward>,
  catalog_records: List<Record>,
  checks: List<Record> = [],                 // The buyer's bench checks, in the order of recording.
  marks: Map<Text, List<Property>> = Map(),  // The buyer's own must-match ticks, by an item's code.
}

pub fn Hospital.marks_on(self, item: Item) -> List<Property> { @marks.get(item.code) else [] }

// A bench check overrules the catalog. The claims about plans all go through this function, so it
// mustn't add guesses of its own.
pub fn Hospital.fit(self, a: Item, b: Item) -> Fit {
  spec records = @catalog_records + @checks

  // The brief's rule: an unrecorded fit is unknown, and never assumed.
  claim (result == :unknown) == every record in records { not record.pair.is_of(a.code, b.code) }
  claim result == :unknown or any record in records {
    record.pair.is_of(a.code, b.code) and record.does_fit == (result == :fits)
  }

  claim every at, record in records {
    if is_last_word(records, at, a.code, b.code) {
      result == if record.does_fit { :fits } else { :misfit }
    }
  }

  on_the_bench = fit_between(@checks, a.code, b.code)
  if on_the_bench == :unknown {
    fit_between(@catalog_records, a.code, b.code)
  } else {
    on_the_bench
  }
}

// The record that `fit` goes by.
pub fn Hospital.record_of(self, a: Item, b: Item) -> Record? {
  claim @fit(a, b) == match result {
    some(record) => if record.does_fit { Fit.fits } else { Fit.misfit }
    none => Fit.unknown
  }

  latest_record(@checks, a.code, b.code) else latest_record(@catalog_records, a.code, b.code)
}

pub fn Hospital.has_check(self, pair: Pair) -> Bool {
  @checks.any(record => record.pair.is_of(pair.first, pair.second))
}

pub fn Hospital.item(self, code: Str) -> Item? { @items.first_where(item => item.code == code) }

pub fn Hospital.items_of(self, kind: Kind) -> List<Item> {
  @items.filter(item => item.kind == kind)
}

pub fn Hospital.supplies_on(self, ward: Ward) -> List<Item> {
  @items.filter(item => ward.uses.has(item.code))
}

pub fn Hospital.wards_using(self, item: Item) -> List<Ward> {
  @wards.filter(ward => ward.uses.has(item.code))
}

pub fn Hospital.use_of(self, item: Item) -> Size { @wards.sum(ward => ward.use_of(item)) }

// The whole days that the shelf will last, or none if the item isn't being used up.
pub fn Hospital.days_on_shelf(self, item: Item) -> Size? {
  daily = @use_of(item)
  if item.kind.is_reusable or daily == 0 { none } else { item.shelf_pieces / daily }
}

// The properties that are recorded for at least one item of this kind.
pub fn Hospital.properties_of(self, kind: Kind) -> List<Property> {
  Property.all.filter(
    property => @items.any(item => item.kind == kind and item.properties.has(property))
  )
}

pub fn Hospital.critical_properties_of(self, kind: Kind) -> List<Property> {
  claim every property in Property.all {
    is_recorded = any item in @items { item.kind == kind and item.properties.has(property) }
    result.has(property) == (property.is_critical and is_recorded)
  }

  @properties_of(kind).filter(property => property.is_critical)
}
