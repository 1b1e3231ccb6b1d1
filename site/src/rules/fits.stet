// What's on record about which items fit together. Nothing is ever worked out from other pairs,
// from a shared maker or from matching properties.

pub table Fit | label: Str {
  fits        | "Fits"
  misfit      | "Doesn't fit"
  unknown     | "Unknown"
}

// The codes of two items. Their order doesn't matter.
pub data Pair { first: Text, second: Text }

pub fn Pair.is_of(self, a: Str, b: Str) -> Bool {
  claim result == [Pair { first: a, second: b }, Pair { first: b, second: a }].has(self)

  (@first == a and @second == b) or (@first == b and @second == a)
}

pub data Record { pair: Pair, does_fit: Bool, source: Text }

// The record at this position is of these two items, and no later one is.
pub spec fn is_last_word(records: [Record], at: Int, a: Str, b: Str) -> Bool {
  0 <= at < records.size
    and records[at].pair.is_of(a, b)
    and every later in at + 1..records.size { not records[later].pair.is_of(a, b) }
}

// If a pair has several records, the last one stands.
pub fn latest_record(records: [Record], a: Str, b: Str) -> read Record? {
  claim (result is none) == every record in records { not record.pair.is_of(a, b) }
  claim every at, record in records {
    if is_last_word(records, at, a, b) { result == record }
  }

  records.last_where(record => record.pair.is_of(a, b))
}

pub fn fit_between(records: [Record], a: Str, b: Str) -> Fit {
  spec pairs = [Pair { first: a, second: b }, Pair { first: b, second: a }]
  claim (result == :unknown) == every record in records { not pairs.has(record.pair) }
  claim if result == :fits {
    any record in records { pairs.has(record.pair) and record.does_fit }
  }

  claim if result == :misfit {
    any record in records { pairs.has(record.pair) and not record.does_fit }
  }

  record = latest_record(records, a, b) else return :unknown
  if record.does_fit { :fits } else { :misfit }
}

// Returns the catalog's record of the check's pair, if the check says the opposite.
pub fn overruled_by(catalog: [Record], check: Record) -> read Record? {
  spec opposite = if check.does_fit { Fit.misfit } else { Fit.fits }
  claim (result is not none)
    == (fit_between(catalog, check.pair.first, check.pair.second) == opposite)
  claim every at, record in catalog {
    if is_last_word(catalog, at, check.pair.first, check.pair.second) {
      result is none or result == record
    }
  }

  record = try latest_record(catalog, check.pair.first, check.pair.second)
  if record.does_fit == check.does_fit { none } else { record }
}

pub proof fn fit_is_the_same_both_ways(records: [Record], a: Str, b: Str) {
  claim fit_between(records, a, b) == fit_between(records, b, a)
}
