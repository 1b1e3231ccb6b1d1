// What the buyer has entered, as it's kept in the browser.
import json { Json }
import ./rules/kinds { Property }
import ./rules/orders { CoverDays }
import ./rules/shortlist { Priority }

// The choices for one missing item. Each is none until the buyer departs from the usual one.
pub data Choices { required: List<Property>? = none }

// The maps are keyed by an item's code.
pub data Saved {
  choices: Map<Text, Choices> = Map(),
  cover_days: CoverDays = 30,
  priority: Priority = :fewest_changes,
}

Saved is Json

pub fn Saved.choices_for(edit self, code: Str) -> edit Choices {
  @choices.get_or_insert(code, Choices {})
}
