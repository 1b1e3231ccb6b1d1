// The brief's rule: quantities convert exactly between pieces, boxes and cases, and orders round up
// to whole packs. Everything is a whole number, so nothing is lost.

pub table Unit | plural: Str {
  piece        | "pieces"
  box          | "boxes"
  case         | "cases"
}

pub type Positive = Size where it >= 1

// How an item is packed. Its supplier only takes orders for whole packs of the unit `sold_by`.
pub data Packing { pieces_per_box: Positive, boxes_per_case: Positive, sold_by: Unit }

// A quantity as it's counted on a shelf.
pub data Count { cases: Size = 0, boxes: Size = 0, pieces: Size = 0 }

pub fn Packing.pieces_in(self, unit: Unit) -> Positive {
  match unit {
    :piece => 1
    :box => @pieces_per_box
    :case => @pieces_per_box * @boxes_per_case
  }
}

pub fn Packing.pack_size(self) -> Positive {
  claim if @sold_by == :piece { result == 1 }
  claim if @sold_by == :box { result == @pieces_per_box }
  claim if @sold_by == :case { result == @boxes_per_case * @pieces_per_box }

  @pieces_in(@sold_by)
}

pub fn Packing.to_pieces(self, count: Count) -> Size {
  claim result == (count.cases * @boxes_per_case + count.boxes) * @pieces_per_box + count.pieces

  count.cases * @pieces_in(:case) + count.boxes * @pieces_in(:box) + count.pieces
}

// Packs loose pieces into as many cases as they fill, and the rest into boxes.
pub fn Packing.to_count(self, pieces: Size) -> Count {
  claim (result.cases * @boxes_per_case + result.boxes) * @pieces_per_box + result.pieces == pieces
  claim result.pieces < @pieces_per_box and result.boxes < @boxes_per_case

  boxes = pieces / @pieces_per_box
  Count {
    cases: boxes / @boxes_per_case,
    boxes: boxes % @boxes_per_case,
    pieces: pieces % @pieces_per_box,
  }
}

// Returns the fewest whole packs that hold this many pieces.
pub fn Packing.packs_for(self, pieces: Size) -> Size {
  claim result * @pack_size() >= pieces
  claim (result - 1) * @pack_size() < pieces

  pieces.ceil_div(@pack_size())
}

// Writes a quantity, as in "1 box" or "1,200 pieces".
pub fn Unit.describe(self, amount: Int) -> Text {
  "{amount.with_commas()} {if amount == 1 { @name } else { @plural }}"
}

// Writes a count without its empty parts, as in "2 cases + 7 pieces".
pub fn Count.describe(self) -> Text {
  parts =
    [(Unit.case, @cases), (Unit.box, @boxes), (Unit.piece, @pieces)].filter(part => part.1 > 0)
  if parts.is_empty() { return Unit.piece.describe(0) }
  parts.map(((unit, amount)) => unit.describe(amount)).join(" + ")
}

pub fn Packing.describe(self) -> Text {
  "1 case = {Unit.box.describe(@boxes_per_case)} of {@pieces_per_box}"
}
