// Draws how a stand-in's effects spread through the supplies on some wards.
import icons { Icon }
import ../desk
import ../rules/hospital { Item }
import ../rules/knock_on { Joint }
import ../rules/matching
import ../rules/ward_groups { Setup }
import ../tone { tone_of }
import ../wording
import ./fit_dialog
import ./pictogram { Pictogram }
import ./tags { Sign }

pub view Chain(setup: Setup, names_stand_in: Bool) {
  <div class="chain">
    <div class="root">
      <Pictogram kind={setup.stand_in.kind}/>
      <div>
        <h4>{setup.ward_names.join(", ")}</h4>
        if names_stand_in { <p class="stand-in">{setup.stand_in.name}</p> }
      </div>
    </div>
    if setup.joints.is_empty() {
      <p class="alone muted">"Nothing here joins to it."</p>
    }
    <Branches item={setup.stand_in} joints={setup.joints}/>
  </div>
}

view Branches(item: Item, joints: [Joint]) {
  own = joints.filter(joint => joint.incoming.code == item.code)

  if own.is_empty() { return }
  <ul class="branches">
    for joint in own key joint.companion.code {
      <li class="tone-{tone_of(joint.outcome).name}">
        <Companion joint={joint}/>
        if joint.outcome is :changes_to(replacement) {
          <Branches item={replacement} joints={joints}/>
        }
      </li>
    }
  </ul>
}

view Companion(joint: Joint) {
  companion = joint.companion

  <div class="companion">
    <span class="sign"><Sign tone={tone_of(joint.outcome)}/></span>
    <Pictogram kind={companion.kind}/>
    <div class="words">
      match joint.outcome {
        :stays => <p>"{companion.name} " <em>"fits"</em></p>
        :unknown => <p>"{companion.name} " <em>"fit unknown"</em></p>
        :dead_end => <DeadEnd joint={joint}/>
        :changes_to(replacement) => <Change from={companion} to={replacement}/>
      }
    </div>
    <RecordButton joint={joint}/>
  </div>
}

view RecordButton(joint: Joint) {
  is_unknown = joint.outcome is :unknown

  <button
    class={if is_unknown { "small" } else { "small ghost icon muted" }}
    aria-label="Record for {joint.incoming.name} with {joint.companion.name}"
    data-tip={if is_unknown { "Record a bench check" } else { "See the record" }}
    on.click={fit_dialog.open(joint.incoming, joint.companion)}
  >
    if is_unknown { "Record" } else { <Icon name={icons.file_text}/> }
  </button>
}

view DeadEnd(joint: Joint) {
  <p>"{joint.companion.name} " <em>"doesn't fit"</em></p>
  <small>"No replacement is known to fit."</small>
  <Marks companion={joint.companion}/>
  for item in knock_on.worth_trying(desk.hospital, joint) {
    <button class="link" on.click={fit_dialog.open(joint.incoming, item)}>"Try {item.name}"</button>
  }
}

view Change(from: Item, to: Item) {
  differences = matching.differences(from, to, desk.hospital.properties_of(from.kind))

  <p><del>{from.name}</del> <span class="sr-only">" changes to "</span> <b>{to.name}</b></p>
  if not differences.is_empty() { <small>{wording.values(to, differences)}</small> }
  <Marks companion={from}/>
}

view Marks(companion: Item) {
  if wording.marks(desk.hospital, companion) is some(text) { <small class="marks">{text}</small> }
}
