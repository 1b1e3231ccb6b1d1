// Phrases that several parts of the page share.
import ./rules/cautions/leftover_fits { unconfirmed_fits }
import ./rules/fits { Record, overruled_by }
import ./rules/hospital { Hospital, Item, Usd }
import ./rules/kinds { Property }
import ./rules/plans { Plan }
import ./rules/cautions/running_out { companions_running_out }
import ./rules/shortlist { Request }
import ./rules/cautions/slots { slot_losses }

pub const split_title = "Split by ward"
pub const no_split = "No split of two stand-ins keeps these choices"

pub fn value(item: Item, property: Property) -> Text {
  item.properties.get(property) else "Not recorded"
}

pub fn values(item: Item, properties: [Property]) -> Text {
  properties.map(property => "{property.label}: {value(item, property)}").join(" · ")
}

// A companion's marks are out of sight while another item is missing, so they have to be named.
// The critical properties go without saying.
pub fn marks(hospital: Hospital, companion: Item) -> Text? {
  marked = hospital.marks_on(companion).filter(property => not property.is_critical)
  if marked.is_empty() { return none }
  "Must match: {marked.map(property => property.label).join(", ")}"
}

// A bench check that contradicts the catalog mustn't hide the record that it overrules.
pub fn source(catalog: [Record], record: Record) -> Text {
  overruled = overruled_by(catalog, record) else return record.source
  "{record.source}. Overrules: {overruled.source}"
}

pub fn days(count: Int) -> Text { count.with_noun("day", "days") }

pub fn usage(item: Item, amount: Int) -> Text {
  "{amount.with_commas()} {if item.kind.is_reusable { "in service" } else { "a day" }}"
}

pub fn supply(plan: Plan) -> Text {
  if plan.days_of_supply() is some(count) { days(count) } else { "Lasting" }
}

pub fn limit(hospital: Hospital, plan: Plan) -> Text {
  if plan.is_split() {
    return plan.scarcest(hospital).map(item => ", limited by {item.name}") else ""
  }

  plan.bottleneck().map(item => ", limited by the {item.kind.noun}") else ""
}

pub fn money(amount: Usd) -> Text {
  "${(amount.units / 100).with_commas()}.{(amount.units % 100).zero_pad(2)}"
}

// The ways in which a switch could leave the wards short, or with supplies that don't fit.
pub fn cautions(hospital: Hospital, request: Request, plan: Plan) -> List<Text> {
  missing = request.missing
  var found = plan.order.filter(line => line.is_short()).map(line => {
    wanted = line.item.packing.sold_by.describe(line.packs)
    "The supplier has only {line.item.supplier_packs} of the {wanted} of {line.item.name}."
  })

  if hospital.days_on_shelf(missing) is some(left) and left < plan.delivery_days() {
    found.push(
      "Delivery takes {days(plan.delivery_days())}, but {missing.name} lasts only {days(left)}."
    )
  }

  for misfit in plan.misfits {
    wards = misfit.ward_names.join(", ")
    found.push("{misfit.first.name} doesn't fit {misfit.second.name}, and both stay, in {wards}.")
  }

  for loss in slot_losses(plan, missing) {
    slots = "{loss.new_slots.with_noun("slot", "slots")} in place of {loss.old_slots.with_commas()}"
    found.push("{loss.new_holder.name} gives {slots}, in {loss.ward_names.join(", ")}.")
  }

  for leftover in unconfirmed_fits(hospital, request, plan.wards) {
    verb = if leftover.fit == :misfit { "doesn't fit" } else { "isn't known to fit" }
    wards = leftover.ward_names.join(", ")
    found.push("What's left of {missing.name} {verb} {leftover.item.name}, in {wards}.")
  }

  for companion in companions_running_out(hospital, plan.wards, request.cover_days) {
    stays = "{companion.item.name} stays, in {companion.ward_names.join(", ")}"
    found.push("{stays}, but the supplier has none and it lasts only {days(companion.days)}.")
  }

  found
}
