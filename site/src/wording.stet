// Phrases that several parts of the page share.
import ./rules/cautions/cautions { Caution }
import ./rules/fits { Record, overruled_by }
import ./rules/hospital { Hospital, Item, Usd }
import ./rules/kinds { Property }
import ./rules/plans { Plan }
import ./rules/scarcity { limiting_item }

pub const split_title = "Split by ward"
pub const no_split = "No split of two stand-ins keeps these choices"

pub fn value(item: Item, property: Property) -> Text {
  item.properties.get(property) else "Not recorded"
}

pub fn values(item: Item, properties: [Property]) -> Text {
  properties.map(property => "{property.label}: {value(item, property)}").join(" · ")
}

// A companion's marks are out of sight while another item is missing, so they have to be named.
// The critical properties go without saying.
pub fn marks(hospital: Hospital, companion: Item) -> Text? {
  marked = hospital.marks_on(companion).filter(property => not property.is_critical)
  if marked.is_empty() { return none }
  "Must match: {marked.map(property => property.label).join(", ")}"
}

// A bench check that contradicts the catalog mustn't hide the record that it overrules.
pub fn source(hospital: Hospital, record: Record) -> Text {
  overruled = overruled_by(hospital.catalog_records, record) else return record.source
  "{record.source}. Overrules: {overruled.source}"
}

pub fn days(count: Int) -> Text { count.with_noun("day", "days") }

pub fn usage(item: Item, amount: Int) -> Text {
  "{amount.with_commas()} {if item.kind.is_reusable { "in service" } else { "a day" }}"
}

pub fn supply(plan: Plan) -> Text {
  if plan.days_of_supply() is some(count) { days(count) } else { "Lasting" }
}

pub fn limit(hospital: Hospital, plan: Plan) -> Text {
  item = limiting_item(plan, hospital) else return ""
  if plan.is_split() { ", limited by {item.name}" } else { ", limited by the {item.kind.noun}" }
}

pub fn money(amount: Usd) -> Text {
  "${(amount.units / 100).with_commas()}.{(amount.units % 100).zero_pad(2)}"
}

pub fn caution(about: Caution, missing: Item) -> Text {
  match about {
    :short_order(line) => {
      wanted = line.item.packing.sold_by.describe(line.packs)
      "The supplier has only {line.item.supplier_packs} of the {wanted} of {line.item.name}."
    }
    :late_delivery(delivery_days, days_left) =>
      "Delivery takes {days(delivery_days)}, but {missing.name} lasts only {days(days_left)}."
    :misfit(misfit) => {
      wards = misfit.ward_names.join(", ")
      "{misfit.first.name} doesn't fit {misfit.second.name}, and both stay, in {wards}."
    }
    :lost_slots(loss) => {
      (after, before) = (loss.new_slots.with_noun("slot", "slots"), loss.old_slots.with_commas())
      wards = loss.ward_names.join(", ")
      "{loss.new_holder.name} gives {after} in place of {before}, in {wards}."
    }
    :leftover_fit(found) => {
      verb = if found.fit == :misfit { "doesn't fit" } else { "isn't known to fit" }
      wards = found.ward_names.join(", ")
      "What's left of {missing.name} {verb} {found.item.name}, in {wards}."
    }
    :running_out(companion) => {
      stays = "{companion.item.name} stays, in {companion.ward_names.join(", ")}"
      "{stays}, but the supplier has none and it lasts only {days(companion.days)}."
    }
  }
}
