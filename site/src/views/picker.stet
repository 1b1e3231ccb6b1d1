// Shows the missing item, and offers the others.
import router
import text_search
import widgets/combobox { Combobox }
import ../desk
import ../rules/hospital { Item }
import ../wording
import ./pictogram { Pictogram }

pub view Picker() {
  item = desk.missing
  usage = wording.usage(item, desk.hospital.use_of(item))

  <div class="picker">
    <div class="missing">
      <span class="tile"><Pictogram kind={item.kind}/></span>
      <div>
        <p class="eyebrow">"Find a stand-in for"</p>
        <h1>{item.name}</h1>
        <p class="about muted">
          "{item.kind.label} · {item.code} · {usage} on {desk.wards.size.with_noun("ward", "wards")}"
        </p>
      </div>
    </div>
    <div class="others"><Search/><OutOfStock/></div>
  </div>
}

view Search() {
  var typed = ""

  // The items that the wards use come first.
  live found = desk.hospital.items
    .filter(item => is_found(item, @typed))
    .sorted_by(item => desk.hospital.use_of(item) == 0)

  <Combobox
    aria-label="Missing item"
    placeholder="Pick another item, by name, kind or code"
    text={@typed}
    options={@found}
    mode={:auto_highlight}
    no_options="Nothing in the catalog matches that."
    on.input={@typed = value}
    on.pick={
      @typed = ""
      router.push("?item={value.code}")
    }
  >
    view row(item) {
      <span class="option">
        <Pictogram kind={item.kind}/>
        <span>{item.name}</span>
        <span class="code">{item.code}</span>
      </span>
    }
  </Combobox>
}

fn is_found(item: Item, typed: Str) -> Bool {
  description = "{item.name} {item.kind.label} {item.code}"
  typed.words().list().all(word => text_search.contains(description, word))
}

view OutOfStock() {
  <p class="out-of-stock">
    <span class="muted">"Out of stock:"</span>
    for item in desk.hospital.items if item.supplier_packs == 0 {
      <a href="?item={item.code}" aria-current={if item.code == desk.missing.code { "true" }}>
        {item.kind.label}
      </a>
    }
  </p>
}
