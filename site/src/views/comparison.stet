// The screen on which the buyer chooses what goes in the draft, and prints or copies it.
import icons { Icon }
import widgets/toasts
import ../desk
import ../screens
import ../wording
import ./memo { Memo }

pub view Comparison() {
  if desk.candidates.is_empty() {
    <div class="empty">
      <p>
        "There's nothing on the shortlist for {desk.missing.name}, so there's nothing to compare."
      </p>
      <a href={screens.address_of(:finder)}>"Back to the finder"</a>
    </div>
    return
  }
  <div class="comparison">
    <Controls/>
    if desk.compared.is_empty() {
      <p class="empty">"Tick at least one stand-in to draft a comparison."</p>
    } else {
      <Memo draft={desk.memo} note={desk.note}/>
    }
  </div>
}

view Controls() {
  <div class="controls stack">
    <fieldset>
      <legend>"Stand-ins to compare"</legend>
      if desk.split is not none {
        <label>
          <input
            type="checkbox"
            checked={desk.is_split_compared}
            on.change={desk.set_split_compared(checked)}
          />
          {wording.split_title}
        </label>
      }
      for candidate in desk.candidates key candidate.item.code {
        <label>
          <input
            type="checkbox"
            checked={desk.compared_codes.has(candidate.item.code)}
            on.change={desk.set_compared(candidate.item.code, checked)}
          />
          {candidate.item.name}
        </label>
      }
    </fieldset>
    <label>
      "Note to clinical staff"
      <textarea
        rows="3"
        key={desk.missing.code}
        value={desk.note}
        on.input={desk.set_note(value)}
      ></textarea>
    </label>
    <div class="row">
      <button class="primary" disabled={desk.compared.is_empty()} on.click={Window.print()}>
        <Icon name={icons.printer}/>"Print"
      </button>
      <button disabled={desk.compared.is_empty()} on.click={copy_draft()}>
        <Icon name={icons.clipboard}/>"Copy as text"
      </button>
    </div>
  </div>
}

action copy_draft() {
  skip if running

  if await Clipboard.write(desk.memo.plain_text(desk.note)) {
    toasts.show("The draft is copied.", kind: :success)
  } else {
    toasts.show("This browser wouldn't copy it. Print it instead.", kind: :error)
  }
}
