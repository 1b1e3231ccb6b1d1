// Takes what's left of the missing item off the need for its stand-ins.
import ./hospital { Item }
import ./orders { CoverDays, OrderLine }
import ./plans { WardPlan }
import ./proof_only/right_order { is_cut_down, usable_for, uses_up }

// The wards all draw on the one shelf, so a split's stand-ins share it by their wards' daily use.
pub fn use_up(
  edit order: List<OrderLine>,
  wards: [WardPlan],
  missing: Item,
  cover_days: CoverDays,
  leftover: Size,
) {
  proved require every line in order { line.taken_off == 0 }
  claim uses_up(order, wards, missing, cover_days, leftover)
  claim is_cut_down(order, old order)
  claim if leftover == 0 { identical(order, old order) }

  if leftover == 0 { return }
  var left = leftover
  for at in 0..order.size {
    invariant is_cut_down(order, old order)
    invariant order.sum(line => line.taken_off) + left == leftover
    invariant identical(order[at..], (old order)[at..])
    invariant every line in order[..at] {
      line.taken_off <= usable_for(line.item, wards, missing, cover_days)
    }

    // A stand-in has less off than it could only if those after it can take all the rest.
    invariant left <= (old order)[at..].sum(it => use_behind(wards, missing, it.item)) * cover_days
      or every line in order[..at] {
        line.taken_off == usable_for(line.item, wards, missing, cover_days)
      }

    daily = use_behind(wards, missing, order[at].item)
    if daily == 0 { continue }
    daily_later = order[at + 1..].sum(line => use_behind(wards, missing, line.item))
    prove daily_later == (old order)[at + 1..].sum(it => use_behind(wards, missing, it.item))
    prove daily + daily_later == (old order)[at..].sum(it => use_behind(wards, missing, it.item))
    proof the_rest_can_be_used(left, daily, daily_later, cover_days)
    pieces = min(left * daily / (daily + daily_later), daily * cover_days)
    order[at].take_off(pieces)
    left -= pieces
  }
}

// If a share is less than its wards could use, the other wards can use all that's outside it.
proof fn the_rest_can_be_used(left: Size, daily: Int, daily_later: Int, days: CoverDays) {
  require daily > 0 and daily_later >= 0

  spec share = left * daily / (daily + daily_later)
  claim (share >= daily * days) == (left >= (daily + daily_later) * days)
  claim if left <= (daily + daily_later) * days {
    share <= daily * days and left - share <= daily_later * days
  }
}

// How much of the missing item is used a day on the wards that get this stand-in.
fn use_behind(wards: [WardPlan], missing: Item, stand_in: Item) -> Size {
  wards.sum(on_ward => if on_ward.gets(stand_in) { on_ward.ward.use_of(missing) } else { 0 })
}
