// The controls for what the buyer needs of a stand-in.
import ../desk
import ../wording

pub view Needs() {
  <div class="needs card"><RequiredProperties/></div>
}

view RequiredProperties() {
  <fieldset class="properties">
    <legend class="eyebrow">"Must match"</legend>
    <div class="chips">
      for property in desk.properties {
        <label class="property">
          <input
            type="checkbox"
            aria-label={wording.values(desk.missing, [property])}
            checked={desk.request.required.has(property)}
            on.change={desk.set_required(property, checked)}
          />
          <span><small>{property.label}</small>{wording.value(desk.missing, property)}</span>
        </label>
      }
    </div>
  </fieldset>
}
