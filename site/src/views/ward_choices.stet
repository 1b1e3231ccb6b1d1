// The controls that fix a ward's stand-in in the split.
import ../desk

pub view WardChoices() {
  <fieldset class="ward-choices">
    <legend class="eyebrow">"Fix a ward's stand-in"</legend>
    <div class="wards">
      for ward in desk.wards key ward.name { <WardChoice ward_name={ward.name}/> }
    </div>
    for ward in desk.wards key ward.name {
      code = desk.fixed.get(ward.name) else continue
      if is_shortlisted(code) { continue }
      name = desk.hospital.item(code)?.name else code
      <p class="lapsed">
        <span>"{name} is off the shortlist, so {ward.name} isn't fixed."</span>" "
        // The ward already reads "Best for the split", so choosing that wouldn't drop the choice.
        <button
          class="link"
          aria-label="Forget this choice for {ward.name}"
          on.click={desk.set_fixed(ward.name, none)}
        >
          "Forget this choice"
        </button>
      </p>
    }
  </fieldset>
}

view WardChoice(ward_name: Str) {
  held: Text? = if desk.fixed.get(ward_name) is some(code) and is_shortlisted(code) {
    code
  } else {
    none
  }

  <label>
    {ward_name}
    <select aria-label={ward_name} value={held} on.change={desk.set_fixed(ward_name, value)}>
      <option value="">"Best for the split"</option>
      for candidate in desk.candidates key candidate.item.code {
        <option value={candidate.item.code}>{candidate.item.name}</option>
      }
    </select>
  </label>
}

fn is_shortlisted(code: Str) -> Bool { desk.candidates.any(it => it.item.code == code) }
