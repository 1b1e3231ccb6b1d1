// Takes what's left of the missing item off the need for its stand-ins.
import ./hospital { Item }
import ./orders { OrderLine }
import ./plans { WardPlan }

// The wards all draw on the one shelf, so a split's stand-ins share it by their wards' daily use.
pub fn use_up(edit order: List<OrderLine>, wards: [WardPlan], missing: Item, leftover: Size) {
  if leftover == 0 { return }
  var left = leftover
  for at in 0..order.size {
    if not is_stand_in(wards, order[at].item) { continue }
    later = order[at + 1..].filter(line => is_stand_in(wards, line.item))
    daily = use_behind(wards, missing, order[at].item)
    share = left * daily / (daily + later.sum(line => use_behind(wards, missing, line.item)))
    not_needed_later = left - later.sum(line => line.pieces_needed)
    pieces = min(order[at].pieces_needed, max(share, not_needed_later))
    order[at].take_off(pieces)
    left -= pieces
  }
}

fn is_stand_in(wards: [WardPlan], item: Item) -> Bool { wards.any(on_ward => on_ward.gets(item)) }

// How much of the missing item is used a day on the wards that get this stand-in.
fn use_behind(wards: [WardPlan], missing: Item, stand_in: Item) -> Size {
  wards.sum(on_ward => if on_ward.gets(stand_in) { on_ward.ward.use_of(missing) } else { 0 })
}
