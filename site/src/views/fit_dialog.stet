// Shows what's on record about one pair of items, and takes the result of trying them together.
import locale
import unicode
import widgets/dialog { Dialog }
import widgets/toasts
import ../desk
import ../rules/fits { Pair, Record }
import ../rules/hospital { Item }
import ../tone { tone_of_fit }
import ../wording
import ./pictogram { Pictogram }
import ./tags { Tag }

var shown: (Item, Item)? = none

// One person often checks several pairs in a row.
var last_checker = ""

pub fn open(first: Item, second: Item) { @shown = (first, second) }

fn close() { @shown = none }

pub view FitDialog() {
  (first, second) = @shown else return
  fit = desk.hospital.fit(first, second)
  record = desk.hospital.record_of(first, second)

  <Dialog aria-labelledby="fit-title" on.close={close()}>
    <h2 id="fit-title">"Do these fit together?"</h2>
    <div class="pair">
      <div><Pictogram kind={first.kind}/>{first.name}</div>
      <Tag tone={tone_of_fit(fit)}>{fit.label}</Tag>
      <div><Pictogram kind={second.kind}/>{second.name}</div>
    </div>
    <p class="source muted">
      if record is some(found) {
        "Source: {wording.source(desk.hospital, found)}"
      } else {
        "Nobody has recorded it."
      }
    </p>
    <CheckForm pair={Pair { first: first.code, second: second.code }}/>
  </Dialog>
}

view CheckForm(pair: Pair) {
  // Neither answer starts out chosen, so a hurried Enter can't record a fit.
  var answer: Bool? = none
  var checker = @last_checker

  live name = unicode.trim(@checker)

  fn save() {
    does_fit = @answer else return
    source = "Bench check by {@name}, {locale.moment_date(Clock.now())}"
    desk.add_check(Record { pair, does_fit, source })
    @last_checker = @name
    if desk.is_unsaved {
      toasts.show("The bench check will be lost when this tab closes.", kind: :error)
    } else {
      toasts.show("The bench check is on record.", kind: :success)
    }

    close()
  }

  <form on.submit={save()}>
    <fieldset>
      <legend>"Record a bench check"</legend>
      for does_fit in [true, false] {
        <label>
          <input
            type="radio"
            name="answer"
            checked={@answer == does_fit}
            on.change={@answer = does_fit}
          />
          if does_fit { "I tried them, and they fit" } else { "I tried them, and they don't fit" }
        </label>
      }
    </fieldset>
    <label>"Checked by" <input maxlength="60" autocomplete="name" value={edit @checker}/></label>
    <footer>
      if desk.hospital.has_check(pair) {
        <button type="button" class="danger" on.click={desk.remove_check(pair)}>
          "Remove check"
        </button>
      }
      <button type="button" on.click={close()}>"Close"</button>
      <button class="primary" disabled={@answer is none or @name.is_empty()}>"Save check"</button>
    </footer>
  </form>
}
