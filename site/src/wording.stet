// Phrases that several parts of the page share.
import ./rules/hospital { Item }
import ./rules/kinds { Property }
import ./rules/plans { Plan }

pub fn value(item: Item, property: Property) -> Text {
  item.properties.get(property) else "Not recorded"
}

pub fn values(item: Item, properties: [Property]) -> Text {
  properties.map(property => "{property.label}: {value(item, property)}").join(" · ")
}

pub fn days(count: Int) -> Text { count.with_noun("day", "days") }

pub fn usage(item: Item, amount: Int) -> Text {
  "{amount.with_commas()} {if item.kind.is_reusable { "in service" } else { "a day" }}"
}

pub fn supply(plan: Plan) -> Text {
  if plan.days_of_supply() is some(count) { days(count) } else { "Lasting" }
}
