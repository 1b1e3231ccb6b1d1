// Turns the wards' plans into moves from one item to another, and those into one order.
import ./hospital { Hospital, Item }
import ./leftovers
import ./orders { CoverDays, Move, OrderLine, moved_from, moved_to }
import ./plans { WardPlan }
import ./proof_only/right_order { brings_in, given_up, is_the_right_order, taken_up }

// One order for all the wards together, in which the stand-ins come before any companion.
pub fn order_on(
  hospital: Hospital,
  missing: Item,
  wards: [WardPlan],
  cover_days: CoverDays,
  leftover: Size,
) -> List<OrderLine> {
  claim is_the_right_order(result, wards, hospital, missing, cover_days, leftover)

  moves = moves_on(wards, missing).sorted_by(move => move.from.code != missing.code)
  var order = orders.order_for(hospital, moves, cover_days)
  leftovers.use_up(edit order, wards, missing, cover_days, leftover)
  prove right_order.orders_the_right_items(order, wards)
  prove every line in order {
    line.taken_off <= wards.sum(on_ward => taken_up(on_ward, missing, line.item)) * cover_days
  } by {
    right_order.what_is_usable_is_taken_up(line.item, wards, missing, cover_days)
  }

  order
}

fn moves_on(wards: [WardPlan], missing: Item) -> List<Move> {
  claim every on_ward in wards { has_moves_for(result, on_ward) }
  claim every move in result {
    any on_ward in wards { brings_in(on_ward, move.to) }
  }

  claim every other: Item {
    moved_to(result, other) == wards.sum(on_ward => taken_up(on_ward, missing, other))
      and moved_from(result, other) == wards.sum(on_ward => given_up(on_ward, missing, other))
  }

  wards.flat_map(on_ward => moves_on_ward(on_ward, missing))
}

spec fn has_moves_for(moves: [Move], on_ward: WardPlan) -> Bool {
  (any move in moves { move.to.code == on_ward.stand_in.code }) and every joint in on_ward.joints {
    if joint.outcome is :changes_to(replacement) {
      any move in moves { move.to.code == replacement.code }
    }
  }
}

pub fn moves_on_ward(on_ward: WardPlan, missing: Item) -> List<Move> {
  claim has_moves_for(result, on_ward)
  claim every move in result { brings_in(on_ward, move.to) }
  claim every other: Item { moved_to(result, other) == taken_up(on_ward, missing, other) }
  claim every other: Item {
    moved_from(result, other) == given_up(on_ward, missing, other)
  }

  var found: List<Move> = [
    Move { from: missing, to: on_ward.stand_in, amount: on_ward.ward.use_of(missing) },
  ]
  for joint in on_ward.joints {
    if joint.outcome is :changes_to(replacement) {
      found.push(Move {
        from: joint.companion,
        to: replacement,
        amount: on_ward.ward.use_of(joint.companion),
      })
    }
  }

  found
}
