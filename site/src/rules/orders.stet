// Works out what a switch needs ordered, and how long the supply of it would last.
import ./hospital { Hospital, Item, Usd }
import ./proof_only/right_order { use_on }

pub const min_cover_days = 1
pub const max_cover_days = 365

pub type CoverDays = Int where min_cover_days <= it <= max_cover_days

// One ward's use of an item passes to another.
pub data Move { from: Item, to: Item, amount: Size }

// `demand` is in pieces a day, or for a reusable item, it's how many have to be put in service.
// `taken_off` is how many pieces aren't needed, since what's left of the missing item covers them.
pub type OrderLine {
  pub readonly item: Item,
  pub readonly demand: Size,
  pub readonly pieces_needed: Size,
  pub readonly taken_off: Size,
  pub readonly packs: Size,
}
  // The shelf and the order meet the need, and they wouldn't with one pack fewer.
  claim @item.shelf_pieces + @packs * @item.packing.pack_size() >= @pieces_needed
  claim @packs == 0
    or @item.shelf_pieces + (@packs - 1) * @item.packing.pack_size() < @pieces_needed

pub fn OrderLine.new(item: Item, demand: Size, cover_days: CoverDays) -> OrderLine {
  claim identical(result.item, item) and result.demand == demand and result.taken_off == 0
  claim result.pieces_needed == if item.kind.is_reusable { demand } else { demand * cover_days }

  pieces_needed = if item.kind.is_reusable { demand } else { demand * cover_days }
  OrderLine { item, demand, pieces_needed, taken_off: 0, packs: packs_to_buy(item, pieces_needed) }
}

pub fn OrderLine.take_off(edit self, pieces: Size) {
  require pieces <= @pieces_needed
  claim identical(@item, old @item) and @demand == old @demand and @packs <= old @packs
  claim @pieces_needed == old @pieces_needed - pieces and @taken_off == old @taken_off + pieces

  @pieces_needed -= pieces
  @taken_off += pieces
  @packs = packs_to_buy(@item, @pieces_needed)
}

fn packs_to_buy(item: Item, pieces_needed: Size) -> Size {
  item.packing.packs_for(max(0, pieces_needed - item.shelf_pieces))
}

pub fn OrderLine.pieces_ordered(self) -> Size { @packs * @item.packing.pack_size() }

pub fn OrderLine.cost(self) -> Usd { @item.pack_price * @packs }

pub fn OrderLine.is_short(self) -> Bool { @packs > @item.supplier_packs }

// Returns the whole days that all the available stock lasts, or none if it never runs out. Too few
// of a reusable item count as no days, since some beds would go without from the start.
pub fn OrderLine.days_of_supply(self) -> Size? {
  spec stock = @item.shelf_pieces + @item.supplier_packs * @item.packing.pack_size()
  claim if @item.kind.is_reusable {
    result == if stock < @demand { some(0) } else { none }
  }

  claim if not @item.kind.is_reusable and @demand > 0 {
    result is some(days) and days * @demand <= stock < (days + 1) * @demand
  }

  available = @item.available_pieces()
  if available < @demand { return 0 }
  if @item.kind.is_reusable or @demand == 0 { return none }
  available / @demand
}

// Returns a line for each item that the moves bring in.
pub fn order_for(hospital: Hospital, moves: [Move], cover_days: CoverDays) -> List<OrderLine> {
  claim every move in moves { has_line_for(result, move.to) }
  claim every line in result {
    any move in moves { identical(line.item, move.to) }
  }

  claim lists_each_item_once(result)
  claim every line in result { line.taken_off == 0 }
  claim every line in result {
    today = hospital.wards.sum(ward => use_on(ward, line.item))
    (gained, lost) = (moved_to(moves, line.item), moved_from(moves, line.item))
    if line.item.kind.is_reusable {
      line.demand == gained and line.pieces_needed == gained
    } else {
      line.demand == today + gained - lost and line.pieces_needed == line.demand * cover_days
    }
  }

  incoming = Map.of(moves, move => (move.to.code, move.to)).values()
  incoming.map(item => OrderLine(item, demand_for(hospital, moves, item), cover_days))
}

pub spec fn has_line_for(order: [OrderLine], item: Item) -> Bool {
  any line in order { line.item.code == item.code }
}

pub spec fn lists_each_item_once(order: [OrderLine]) -> Bool {
  every later, line in order {
    every earlier in 0..later { order[earlier].item.code != line.item.code }
  }
}

pub spec fn moved_to(moves: [Move], item: Item) -> Int {
  moves.sum(move => if move.to.code == item.code { move.amount } else { 0 })
}

pub spec fn moved_from(moves: [Move], item: Item) -> Int {
  moves.sum(move => if move.from.code == item.code { move.amount } else { 0 })
}

fn demand_for(hospital: Hospital, moves: [Move], item: Item) -> Size {
  spec kept = hospital.wards.sum(ward => use_on(ward, item)) - moved_from(moves, item)
  claim result == moved_to(moves, item) + if item.kind.is_reusable { 0 } else { kept }

  gained = moves.filter(move => move.to.code == item.code).sum(move => move.amount)
  if item.kind.is_reusable { return gained }

  // The wards that use it already go on drawing from the same stock.
  lost = moves.filter(move => move.from.code == item.code).sum(move => move.amount)
  hospital.use_of(item) - lost + gained
}

// A switch lasts only as long as the scarcest item that it brings in.
pub fn days_of_supply(order: [OrderLine]) -> Size? {
  claim every line in order {
    if line.days_of_supply() is some(days) { result is some(least) and least <= days }
  }

  claim result is none or any line in order { line.days_of_supply() == result }

  order.filter_map(line => line.days_of_supply()).min()
}
