// The two senses in which a supply stays on a ward. In both, so does one whose new fit is unknown,
// or that's a dead end, since nothing replaces it.
import ../hospital { Item }
import ../plans { WardPlan }

// The ward still has the item after the switch, whether or not its chain reaches it. The cautions
// about fits go by this, since two supplies have to fit wherever they're used together.
pub fn stays_on_ward(item: Item, missing: Item, on_ward: WardPlan) -> Bool {
  on_ward.ward.uses.has(item.code)
    and item.code != missing.code
    and not on_ward.joints.any(joint => {
      joint.companion.code == item.code and joint.outcome is :changes_to(_)
    })
}

// The item was checked against something new on the ward, and is kept. The caution about running
// out goes by this, since only then does the plan rest on that item's fit.
pub fn is_checked_and_kept(item: Item, on_ward: WardPlan) -> Bool {
  on_ward.joints.any(joint => {
    joint.companion.code == item.code and joint.outcome is not :changes_to(_)
  })
}
