// The controls for what the buyer needs of a stand-in.
import notices { Notice, Notices }
import ../desk
import ../rules/orders { max_cover_days, min_cover_days }
import ../rules/packing { Unit }
import ../saved { Counted, max_count, min_count }
import ../wording

const days_label = "days"
const allowed_days = "{min_cover_days} to {max_cover_days.with_commas()}"
const allowed_counts = "{min_count} to {max_count.with_commas()}"

pub view Needs() {
  <div class="needs card"><RequiredProperties/><Shelf/><Cover/></div>
}

view RequiredProperties() {
  <fieldset class="properties">
    <legend class="eyebrow">"Must match"</legend>
    <div class="chips">
      for property in desk.properties {
        <label class="property">
          <input
            type="checkbox"
            aria-label={wording.values(desk.missing, [property])}
            checked={desk.request.required.has(property)}
            on.change={desk.set_required(property, checked)}
          />
          <span><small>{property.label}</small>{wording.value(desk.missing, property)}</span>
        </label>
      }
    </div>
  </fieldset>
}

view Shelf() {
  item = desk.missing

  <fieldset>
    <legend class="eyebrow">"Left on the shelf"</legend>
    <div class="amounts">
      for unit in Unit.all.reversed() {
        // The amount is optional so that an emptied field counts as zero.
        amount: Counted? = desk.shelf_count.amount(unit)
        <label class="amount">
          <input
            inputmode="numeric"
            value={amount}
            on.change={desk.set_shelf_count(unit, value else 0)}
          />
          {unit.plural}
        </label>
      }
    </div>
    <p class="left">
      <b>
        {Unit.piece.describe(item.shelf_pieces)}
        if desk.hospital.days_on_shelf(item) is some(days) { ", or {wording.days(days)}" }
      </b>
      <span class="muted">" · {item.packing.describe()}"</span>
    </p>
    if not item.kind.is_reusable {
      <label class="use-up">
        <input
          type="checkbox"
          checked={desk.request.is_using_up}
          on.change={desk.set_using_up(checked)}
        />
        "Use up what's left first"
      </label>
    }
  </fieldset>
}

view Cover() {
  <fieldset>
    <legend class="eyebrow">"Order for"</legend>
    <label class="amount">
      <input
        inputmode="numeric"
        value={desk.request.cover_days}
        on.change={desk.set_cover_days(value)}
      />
      {days_label}
    </label>
    <p class="left muted">"From {allowed_days}"</p>
  </fieldset>
}

// Outside a form, Stet says only "This isn't valid." of a refused number, even if its type has a
// message. So this draws those notices in its place.
// It goes in the page's frame, since a click that leaves the field may leave the finder too.
pub view Refusals() {
  <Notices class="refusals">
    view show(notice) {
      if advice_for(notice) is some(advice) {
        <p class="alert danger">{advice} <notices.Buttons notice={notice}/></p>
      }
    }
  </Notices>
}

// A notice's text starts with its field's label.
fn advice_for(notice: Notice) -> Text? {
  if notice.kind != :invalid { return none }
  label = notice.text.cut(':').0
  if label == days_label { return "{label}: Enter a whole number from {allowed_days}." }
  if not Unit.all.any(unit => unit.plural == label) { return none }
  "{label}: Enter a whole number from {allowed_counts}."
}
