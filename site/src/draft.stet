// Writes the comparison for clinical staff. The page and the plain text are both made from it.
import fields
import ./rules/cautions/cautions { cautions_for }
import ./rules/evidence { checks_used }
import ./rules/findings { Finding, findings_of }
import ./rules/hospital { Hospital, Item }
import ./rules/kinds { Property }
import ./rules/knock_on
import ./rules/matching
import ./rules/packing { Unit }
import ./rules/plans { Plan }
import ./rules/shortlist { Request }
import ./rules/ward_groups { Share, shares_of }
import ./tone { Tone, tone_of, tone_of_standing }
import ./wording

pub data Line { text: Text, tone: Tone? = none }
pub data Cell { lines: List<Line> }

// A topic has one cell for each option.
pub data Topic { label: Text, hint: Text = "", cells: List<Cell> }
pub Topic is fields.Fields

pub data Draft { title: Text, situation: Text, options: List<Text>, topics: List<Topic> }

pub fn Draft.new(hospital: Hospital, request: Request, plans: [Plan]) -> Draft {
  claim result.options.size == plans.size
  claim every column, plan in plans {
    says_who_gets_what(result.options[column], plan)
      and reports_every_finding(hospital, result.topics, column, plan)
  }

  properties = hospital.properties_of(request.missing.kind)
  Draft {
    title: "A stand-in for {request.missing.name}",
    situation: situation(hospital, request),
    options: plans.map(heading),
    topics: properties.map(property => property_topic(request, plans, property))
      + fit_topics(hospital, request, plans)
      + supply_topics(hospital, request, plans),
  }
}

spec fn says_who_gets_what(text: Str, plan: Plan) -> Bool {
  match plan.stand_ins {
    :single(item) => text == "{item.name} ({item.code})"
    :split(a, b) => text
      == "{a.name} ({a.code}) in {wards_with(plan, a)}; {b.name} ({b.code}) in {wards_with(plan, b)}"
  }
}

spec fn wards_with(plan: Plan, item: Item) -> Str {
  plan.wards
    .filter(on_ward => on_ward.stand_in.code == item.code)
    .map(on_ward => on_ward.ward.name)
    .join(", ")
}

// The plan's own column names each of its findings, under the right heading.
pub spec fn reports_every_finding(
  hospital: Hospital,
  topics: [Topic],
  column: Int,
  plan: Plan,
) -> Bool {
  every finding in findings_of(plan) {
    match finding.joint.outcome {
      :stays => true
      :changes_to(_) => is_reported(hospital, topics, "Known changes", column, finding)
      :unknown => is_reported(hospital, topics, "Unknown fits", column, finding)
      :dead_end => is_reported(hospital, topics, "Dead ends", column, finding)
    }
  }
}

spec fn is_reported(
  hospital: Hospital,
  topics: [Topic],
  label: Str,
  column: Int,
  finding: Finding,
) -> Bool {
  any row in topics {
    row.label == label
      and row.cells.get(column) is some(cell)
      and has_line_on(hospital, cell.lines, finding)
  }
}

spec fn has_line_on(hospital: Hospital, lines: [Line], finding: Finding) -> Bool {
  any line in lines { tells_of(hospital, line.text, finding) }
}

// The text names both items, every ward that the finding comes up on, and any marks that a
// replacement had to meet.
spec fn tells_of(hospital: Hospital, text: Str, finding: Finding) -> Bool {
  opaque

  (companion, incoming) = (finding.joint.companion.name, finding.joint.incoming.name)
  wards = ", in {finding.ward_names.join(", ")}"
  marks = marks_after(hospital, finding)
  match finding.joint.outcome {
    :stays | :unknown => text == "{companion} with {incoming}{wards}"
    :dead_end => text == "{companion} doesn't fit {incoming}{wards}{marks}"
    :changes_to(item) =>
      text.starts_with("{companion} → {item.name}") and text.ends_with("{wards}{marks}")
  }
}

fn heading(plan: Plan) -> Text {
  if plan.stand_ins is :single(item) { return "{item.name} ({item.code})" }
  [first, second] = shares_of(plan) else panic("a split has two shares")
  "{share_heading(first)}; {share_heading(second)}"
}

fn share_heading(share: Share) -> Text {
  "{share.item.name} ({share.item.code}) in {share.ward_names.join(", ")}"
}

fn situation(hospital: Hospital, request: Request) -> Text {
  item = request.missing
  wards = hospital.wards_using(item).map(ward => ward.name).join(", ")
  shelf = Unit.piece.describe(item.shelf_pieces)
  lasts = hospital.days_on_shelf(item).map(days => ", enough for {wording.days(days)}") else ""
  use_up = if request.leftover() > 0 { " The orders count on using these up first." } else { "" }
  "We need to replace {item.name} ({item.kind.noun}, {item.code}). "
    + "The wards use {wording.usage(item, hospital.use_of(item))}: {wards}. "
    + "The storeroom has {shelf} left{lasts}.{use_up}"
}

fn topic(label: Str, plans: [Plan], lines_for: fn(Plan) -> List<Line>) -> Topic {
  claim result.label == label and result.cells.size == plans.size
  claim every column, plan in plans {
    lines_for(plan).is_empty() or result.cells[column].lines == lines_for(plan)
  }

  cells = plans.map(plan => {
    lines = lines_for(plan)
    Cell { lines: if lines.is_empty() { [Line { text: "None" }] } else { lines } }
  })

  Topic { label, cells }
}

fn property_topic(request: Request, plans: [Plan], property: Property) -> Topic {
  values = topic(property.label, plans, plan => {
    shares = shares_of(plan)
    first = shares[0].item
    if shares.all(share => share.item.properties.get(property) == first.properties.get(property)) {
      return [property_line(request.missing, first, property)]
    }

    shares.map(share => {
      line = property_line(request.missing, share.item, property)
      Line { ..line, text: "{line.text}, in {share.ward_names.join(", ")}" }
    })
  })

  lead = if request.required.has(property) { "Must match" } else { "Now" }
  Topic { ..values, hint: "{lead}: {wording.value(request.missing, property)}" }
}

fn property_line(missing: Item, item: Item, property: Property) -> Line {
  text = wording.value(item, property)
  if not item.properties.has(property) { return Line { text, tone: :unknown } }
  is_same = matching.differences(missing, item, [property]).is_empty()
  if is_same { Line { text } } else { Line { text: "{text} (differs)", tone: :changes } }
}

fn fit_topics(hospital: Hospital, request: Request, plans: [Plan]) -> List<Topic> {
  claim every column, plan in plans { reports_every_finding(hospital, result, column, plan) }

  [
    topic("Fit on the wards", plans, plan => {
      [Line { text: plan.standing().label, tone: tone_of_standing(plan.standing()) }]
    }),
    topic("Known changes", plans, plan => findings(hospital, plan, :changes)),
    topic("Unknown fits", plans, plan => findings(hospital, plan, :unknown)),
    topic("Dead ends", plans, plan => findings(hospital, plan, :blocked)),
    topic("Worth a bench check", plans, plan => pairs_to_try(hospital, plan)),
    topic("Bench checks used", plans, plan => check_lines(hospital, request, plan)),
  ]
}

fn findings(hospital: Hospital, plan: Plan, tone: Tone) -> List<Line> {
  claim every finding in findings_of(plan) {
    if tone_of(finding.joint.outcome) == tone { has_line_on(hospital, result, finding) }
  }

  found = findings_of(plan).filter(finding => tone_of(finding.joint.outcome) == tone)
  found.map(finding => Line { text: describe(hospital, finding), tone })
}

fn describe(hospital: Hospital, finding: Finding) -> Text {
  claim tells_of(hospital, result, finding)

  (companion, incoming) = (finding.joint.companion, finding.joint.incoming)
  what = match finding.joint.outcome {
    :stays | :unknown => "{companion.name} with {incoming.name}"
    :dead_end => "{companion.name} doesn't fit {incoming.name}"
    :changes_to(item) => {
      differences = matching.differences(companion, item, hospital.properties_of(item.kind))
      aside = if differences.is_empty() { "" } else { " ({wording.values(item, differences)})" }
      "{companion.name} → {item.name}{aside}"
    }
  }

  marks = if finding.joint.outcome is :stays | :unknown {
    ""
  } else {
    marks_after(hospital, finding)
  }

  "{what}, in {finding.ward_names.join(", ")}{marks}"
}

fn marks_after(hospital: Hospital, finding: Finding) -> Text {
  wording.marks(hospital, finding.joint.companion).map(text => ". {text}") else ""
}

// Dead ends at two different companions can offer the same pair.
fn pairs_to_try(hospital: Hospital, plan: Plan) -> List<Line> {
  var lines = List<Line>()
  for finding in findings_of(plan) {
    for item in knock_on.worth_trying(hospital, finding.joint) {
      line = Line { text: "{item.name} with {finding.joint.incoming.name}", tone: :unknown }
      if not lines.has(line) { lines.push(line) }
    }
  }

  lines
}

fn check_lines(hospital: Hospital, request: Request, plan: Plan) -> List<Line> {
  checks_used(hospital, request, plan).filter_map(record => {
    (first, second) = (try hospital.item(record.pair.first), try hospital.item(record.pair.second))
    verb = if record.does_fit { "fits" } else { "doesn't fit" }
    Line { text: "{first.name} {verb} {second.name}. {wording.source(hospital, record)}" }
  })
}

fn supply_topics(hospital: Hospital, request: Request, plans: [Plan]) -> List<Topic> {
  [
    topic("Supply", plans, plan => {
      caveat = if plan.standing() == :confirmed { "" } else { ", and may shrink" }
      [Line { text: wording.supply(plan) + wording.limit(hospital, plan) + caveat }]
    }),
    topic("Order for {wording.days(request.cover_days)}", plans, order_lines),
    topic("Cost", plans, plan => {
      caveat = if plan.standing() == :confirmed { "" } else { ", and may grow" }
      [Line { text: wording.money(plan.cost()) + caveat }]
    }),
    topic("Cautions", plans, plan => {
      found = cautions_for(hospital, request, plan)
      found.map(caution => Line { text: wording.caution(caution, request.missing) })
    }),
  ]
}

fn order_lines(plan: Plan) -> List<Line> {
  plan.order.filter(line => line.packs > 0).map(line => {
    Line { text: "{line.item.packing.sold_by.describe(line.packs)} of {line.item.name}" }
  })
}

// The draft as it would be pasted into a message. `note` is the buyer's own.
pub fn Draft.plain_text(self, note: Str) -> Text {
  var paragraphs: List<Text> = ["DRAFT FOR CLINICAL APPROVAL\n{@title}", @situation]
  if not note.is_blank() { paragraphs.push("From the buyer: {note.trim()}") }
  for column, option in @options {
    lines = @topics.map(it => it.plain_text(column))
    paragraphs.push("Option {column + 1}: {option}\n{lines.join("\n")}")
  }

  choices = @options.map(option => "[ ] Approve {option}").join("\n")
  paragraphs.push("Decision\n{choices}\n[ ] Approve none of these\nName and role:\nDate:")
  paragraphs.join("\n\n")
}

fn Topic.plain_text(self, column: Int) -> Text {
  hint = if @hint.is_empty() { "" } else { " [{@hint}]" }
  "- {@label}: {@cells[column].lines.map(line => line.text).join("\n    ")}{hint}"
}
