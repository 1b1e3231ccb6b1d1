// What the buyer has entered, as it's kept in the browser.
import json { Json }
import ./rules/fits { Fit, Pair, Record, fit_between }
import ./rules/hospital { Hospital, Item }
import ./rules/kinds { Property }
import ./rules/orders { CoverDays }
import ./rules/packing { Count, Unit }
import ./rules/shortlist { Priority }
import ./rules/splits { Fixed }

// The choices for one missing item. A list is none until the buyer departs from the usual one.
pub data Choices {
  required: List<Property>? = none,
  compared: List<Text>? = none,
  note: Text = "",
  fixed: Fixed = Map(),
  is_split_compared: Bool = false,
  is_using_up: Bool = false,
}

pub const min_count = 0
pub const max_count = 999_999  // This keeps a slip of the keyboard from overflowing the pieces.

pub type Counted = Int where min_count <= it <= max_count

// A count is kept as it was typed, so 300 loose pieces don't turn into boxes under the buyer's
// hands.
pub data ShelfCount { cases: Counted, boxes: Counted, pieces: Counted }

pub fn ShelfCount.amount(self, unit: Unit) -> edit Counted {
  match unit {
    :case => @cases
    :box => @boxes
    :piece => @pieces
  }
}

// The maps are keyed by an item's code.
pub data Saved {
  choices: Map<Text, Choices> = Map(),
  counts: Map<Text, ShelfCount> = Map(),
  checks: List<Record> = [],
  cover_days: CoverDays = 30,
  priority: Priority = :fewest_changes,
}

Saved is Json

pub fn Saved.choices_for(edit self, code: Str) -> edit Choices {
  @choices.get_or_insert(code, Choices {})
}

pub fn Saved.remove_check(edit self, pair: Pair) {
  claim every a: Text {
    every b: Text {
      fit_between(@checks, a, b)
        == if pair.is_of(a, b) { :unknown } else { fit_between(old @checks, a, b) }
    }
  }

  @checks.retain(record => not record.pair.is_of(pair.first, pair.second))
}

pub fn Saved.add_check(edit self, record: Record) {
  spec found = if record.does_fit { Fit.fits } else { Fit.misfit }
  claim every a: Text {
    every b: Text {
      fit_between(@checks, a, b)
        == if record.pair.is_of(a, b) { found } else { fit_between(old @checks, a, b) }
    }
  }

  @remove_check(record.pair)
  @checks.push(record)
}

// Returns the hospital as the buyer knows it.
pub fn Saved.applied_to(self, take hospital: Hospital) -> Hospital {
  // Whatever a data sheet says, a pair that was tried on the bench is as it was found there.
  claim every a: Item {
    every b: Item {
      on_the_bench = fit_between(@checks, a.code, b.code)
      in_the_catalog = fit_between(old hospital.catalog_records, a.code, b.code)
      result.fit(a, b) == if on_the_bench == :unknown { in_the_catalog } else { on_the_bench }
    }
  }

  // A recount sets that item's shelf to just what was counted, and changes nothing else.
  claim identical(result.wards, old hospital.wards) and result.items.size == old hospital.items.size
  claim every at, item in old hospital.items {
    identical(result.items[at], Item { ..item, shelf_pieces: result.items[at].shelf_pieces })
  }

  claim every at, item in old hospital.items {
    result.items[at].shelf_pieces
      == if @counts.get(item.code) is some(count) {
        boxes = count.cases * item.packing.boxes_per_case + count.boxes
        boxes * item.packing.pieces_per_box + count.pieces
      } else {
        item.shelf_pieces
      }
  }

  // Each item has just the marks that were saved for it, whichever item is missing.
  claim every item: Item {
    result.marks_on(item) == (@choices.get(item.code)?.required else [])
  }

  hospital.checks = @checks
  hospital.marks = Map()
  for code, choices in @choices { hospital.marks[code] = choices.required else [] }
  for edit item in hospital.items {
    count = @counts.get(item.code) else continue
    item.shelf_pieces =
      item.packing.to_pieces(Count { cases: count.cases, boxes: count.boxes, pieces: count.pieces })
  }

  hospital
}
