// Takes what's left of the missing item off the need for its stand-ins.
import ./demand { is_cut_down, uses_up }
import ./hospital { Item }
import ./orders { OrderLine }
import ./plans { WardPlan }

// The wards all draw on the one shelf, so a split's stand-ins share it by their wards' daily use.
pub fn use_up(edit order: List<OrderLine>, wards: [WardPlan], missing: Item, leftover: Size) {
  proved require every line in order { line.taken_off == 0 }
  claim uses_up(order, wards, leftover)
  claim is_cut_down(order, old order)
  claim if leftover == 0 { identical(order, old order) }

  if leftover == 0 { return }
  var left = leftover
  for at in 0..order.size {
    invariant is_cut_down(order, old order)
    invariant every i, line in order {
      if i >= at or not is_stand_in(wards, line.item) { line.taken_off == 0 }
    }

    invariant order.sum(line => line.taken_off) + left == leftover

    // A stand-in is left with a need only if those after it can take all the rest.
    invariant every line in order[..at] {
      need_of(wards, line) == 0 or left <= (old order)[at..].sum(it => need_of(wards, it))
    }

    invariant identical(order[at..], (old order)[at..])

    if not is_stand_in(wards, order[at].item) { continue }
    later = order[at + 1..]
    daily = use_behind(wards, missing, order[at].item)
    share = left * daily / (daily + later.sum(line => use_behind(wards, missing, line.item)))
    not_needed_later = left - later.sum(line => need_of(wards, line))
    pieces = min(order[at].pieces_needed, max(share, not_needed_later))
    order[at].take_off(pieces)
    left -= pieces
  }
}

fn is_stand_in(wards: [WardPlan], item: Item) -> Bool { wards.any(on_ward => on_ward.gets(item)) }

fn need_of(wards: [WardPlan], line: OrderLine) -> Size {
  if is_stand_in(wards, line.item) { line.pieces_needed } else { 0 }
}

// How much of the missing item is used a day on the wards that get this stand-in.
fn use_behind(wards: [WardPlan], missing: Item, stand_in: Item) -> Size {
  wards.sum(on_ward => if on_ward.gets(stand_in) { on_ward.ward.use_of(missing) } else { 0 })
}
