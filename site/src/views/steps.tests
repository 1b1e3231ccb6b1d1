// Steps that several page tests share.
import test_tabs { BrowserTab, css }

pub fn enter(tab: BrowserTab, field: Str, text: Str) {
  tab.type(field, text)
  tab.press("tab")
}

pub fn record_check(tab: BrowserTab, button: Str, does_fit: Bool) {
  tab.click(button)
  tab.click(
    if does_fit { "I tried them, and they fit" } else { "I tried them, and they don't fit" }
  )
  tab.type("Checked by", "Ines")
  tab.click("Save check")
}

// The open candidate's place, name, tags and supply, and then what it orders and the total cost.
pub fn open_plan(tab: BrowserTab) -> Text {
  card = tab.texts(css(".open :is(.place, .name, .tag, .supply b)"))
  (card + tab.texts(css("td:nth-child(4) .strong")) + tab.texts(css(".total"))).join(" | ")
}

// The lines of one cell of the draft, which has three options to a table.
pub fn cell(tab: BrowserTab, label: Str, option: Int) -> List<Text> {
  row = tab.texts(css(".topic b")).find(label) else panic("a topic is missing")
  table = ".memo > div:nth-of-type({option / 3 + 1})"
  tab.texts(css("{table} tr:nth-child({row + 1}) td:nth-child({option % 3 + 2}) li"))
}

// Drafts the open candidate, and returns its lines under this label. The copied text has to have
// the same ones.
pub fn drafted(tab: BrowserTab, label: Str) -> List<Text> {
  name = tab.texts(css(".open .name"))[0]
  tab.click("Draft the comparison")
  tab.click("Copy as text")
  headings = tab.texts(css("th:not(:first-child)"))
  option = headings.find_where(it => it.starts_with("{name} (")) else panic("it isn't in the draft")
  lines = cell(tab, label, option)
  paragraph = (tab.copied() else "").split_text("\n\n").list()[option + 2]
  expect "{paragraph}\n- ".contains("- {label}: {lines.join("\n    ")}\n- ")
  tab.click("Finder")
  tab.click(name)
  lines
}

// The open candidate's cautions, which have to be the same in the draft and the copied text.
pub fn cautions_everywhere(tab: BrowserTab) -> List<Text> {
  shown = tab.texts(css(".detail .alert"))
  expect drafted(tab, "Cautions") == if shown.is_empty() { ["None"] } else { shown }
  shown
}
