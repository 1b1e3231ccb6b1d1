// Steps that several page tests share.
import test_tabs { BrowserTab, css, open_tab }

pub const tubing_wards = ["Intensive care", "Emergency", "Surgery", "Oncology", "Maternity"]

// The source of each check that `record_check` makes.
pub const on_the_bench = "Bench check by Ines, Mar 1, 2027"

pub fn enter(tab: BrowserTab, field: Str, text: Str) {
  tab.type(field, text)
  tab.press("tab")
}

pub fn record_check(tab: BrowserTab, button: Str, does_fit: Bool) {
  tab.click(button)
  tab.click(
    if does_fit { "I tried them, and they fit" } else { "I tried them, and they don't fit" }
  )
  tab.type("Checked by", "Ines")
  tab.click("Save check")
}

// Records a check by its button in "Fit records", and then goes to the finder.
pub fn check_pair(tab: BrowserTab, button: Str, does_fit: Bool) {
  tab.click("Fit records")
  record_check(tab, button, does_fit)
  tab.click("Finder")
}

// Surgery and Oncology use these two together.
pub fn open_with_failed_check() -> BrowserTab {
  tab = open_tab("/")
  check_pair(tab, "Brack Twin Cradle with Brack Screw Clamp: Fits", false)
  tab
}

pub fn open_infusa() -> BrowserTab {
  tab = open_tab("/")
  tab.click("Norwick Infusa")
  tab
}

pub fn open_split(code: Str = "TUB-100") -> BrowserTab {
  tab = open_tab("/?item={code}")
  tab.click("Split by ward")
  tab
}

// The button that opens a companion's record, in the open plan's drawing. Both count from 1.
pub fn fit_button(chain: Int, branch: Int) -> Text {
  css(".chain:nth-child({chain}) > ul > li:nth-child({branch}) > .companion > button")
}

pub fn shortlisted(tab: BrowserTab) -> List<Text> { tab.texts(css(".candidate .name")) }

pub fn open_card(tab: BrowserTab) -> List<Text> { tab.texts(css(".open :is(.place, .name, .tag)")) }

// The code of the stand-in that each of the tubing's wards is fixed to, in the open split.
pub fn fixed_codes(tab: BrowserTab) -> List<Text> { tubing_wards.map(ward => tab.value(ward)) }

// The open candidate's place, name, tags and supply, and then what it orders and the total cost.
pub fn open_plan(tab: BrowserTab) -> Text {
  card = tab.texts(css(".open :is(.place, .name, .tag, .supply b)"))
  (card + tab.texts(css("td:nth-child(4) .strong")) + tab.texts(css(".total"))).join(" | ")
}

// Each item in the open plan's order, and how much of it.
pub fn order(tab: BrowserTab) -> Text { tab.texts(css(".order .strong")).join(", ") }

pub fn cautions(tab: BrowserTab) -> List<Text> { tab.texts(css(".detail .alert")) }

// The heading of each option in the draft.
pub fn headings(tab: BrowserTab) -> List<Text> { tab.texts(css("th:not(:first-child)")) }

fn topic_selector(tab: BrowserTab, label: Str, option: Int) -> Text {
  row = tab.texts(css(".topic b")).find(label) else panic("a topic is missing")
  ".memo > div:nth-of-type({option / 3 + 1}) tr:nth-child({row + 1})"
}

// The lines of one cell of the draft, which has three options to a table.
pub fn cell(tab: BrowserTab, label: Str, option: Int) -> List<Text> {
  tab.texts(css("{topic_selector(tab, label, option)} td:nth-child({option % 3 + 2}) li"))
}

// Copies the draft, and returns a cell's lines. The copied text has to have the same ones.
pub fn copied_cell(tab: BrowserTab, label: Str, option: Int) -> List<Text> {
  tab.click("Copy as text")
  lines = cell(tab, label, option)
  hint = tab.texts(css("{topic_selector(tab, label, option)} .topic small")).join("")
  aside = if hint.is_empty() { "" } else { " [{hint}]" }
  paragraph = (tab.copied() else "").split_text("\n\n").list()[option + 2]
  expect "{paragraph}\n- ".contains("- {label}: {lines.join("\n    ")}{aside}\n- ")
  lines
}

// Drafts the open candidate, returns its lines under this label, and opens it again.
pub fn drafted(tab: BrowserTab, label: Str) -> List<Text> {
  name = tab.texts(css(".open .name"))[0]
  tab.click("Draft the comparison")
  option = headings(tab).find_where(it => it.starts_with("{name} (")) else panic("it isn't drafted")
  lines = copied_cell(tab, label, option)
  tab.click("Finder")
  tab.click(name)
  lines
}

// The open candidate's cautions, which have to be the same in the draft and the copied text.
pub fn cautions_everywhere(tab: BrowserTab) -> List<Text> {
  shown = cautions(tab)
  expect drafted(tab, "Cautions") == if shown.is_empty() { ["None"] } else { shown }
  shown
}
