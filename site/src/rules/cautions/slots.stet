// Holders are replaced one for one, since each serves one pole. So a switch can lose slots.
import ../hospital { Item }
import ../moves { moves_on_ward }
import ../plans { Plan }

// The slots are totals over the wards that make this change.
pub data SlotLoss { new_holder: Item, old_slots: Int, new_slots: Int, ward_names: List<Text> }

// Returns one for each pair of old and new holders, where the new one has fewer slots.
pub fn slot_losses(plan: Plan, missing: Item) -> List<SlotLoss> {
  var losses = Map<(Text, Text), SlotLoss>()
  for on_ward in plan.wards {
    for move in moves_on_ward(on_ward, missing) {
      (some(before), some(after)) = (slots_of(move.from), slots_of(move.to)) else continue
      if after >= before { continue }
      edit loss = losses.get_or_insert((move.from.code, move.to.code), SlotLoss {
        new_holder: move.to,
        old_slots: 0,
        new_slots: 0,
        ward_names: [],
      })

      loss.old_slots += before * move.amount
      loss.new_slots += after * move.amount
      loss.ward_names.push(on_ward.ward.name)
    }
  }

  losses.values()
}

fn slots_of(item: Item) -> Int? { (try item.properties.get(:slots)).to_int() }
