// Finds the item that the page names as the limit on a plan's days of supply.
import ./hospital { Hospital, Item }
import ./orders { OrderLine, days_of_supply }
import ./plans { Plan }

// The two kinds of plan break a tie differently. A split goes by the catalog. A single stand-in
// goes by its order, where it comes first itself, and it isn't named as its own limit. So a
// companion is named only if it runs out sooner.
pub fn limiting_item(plan: Plan, hospital: Hospital) -> Item? {
  claim if plan.is_split() { is_the_scarcest(result, plan.order, hospital.items) }

  :single(stand_in) = plan.stand_ins else return scarcest(plan.order, hospital.items)
  item = try scarcest(plan.order, plan.order.map(line => line.item))
  if item.code == stand_in.code { none } else { item }
}

// The item that runs out soonest, or of several, the first in `tie_order`.
fn scarcest(order: [OrderLine], tie_order: [Item]) -> Item? {
  claim is_the_scarcest(result, order, tie_order)

  days = try days_of_supply(order)
  tie_order.first_where(item => {
    order.any(line => line.item.code == item.code and line.days_of_supply() == days)
  })
}

spec fn is_the_scarcest(answer: Item?, order: [OrderLine], tie_order: [Item]) -> Bool {
  named = answer else return every item in tie_order { not runs_out_of(order, item) }
  any at, item in tie_order {
    identical(item, named)
      and runs_out_of(order, item)
      and every earlier in tie_order[..at] { not runs_out_of(order, earlier) }
  }
}

// The item does run out, and nothing else in the order runs out sooner.
spec fn runs_out_of(order: [OrderLine], item: Item) -> Bool {
  any line in order {
    line.item.code == item.code and line.days_of_supply() is some(days) and every other in order {
      if other.days_of_supply() is some(other_days) { days <= other_days }
    }
  }
}
