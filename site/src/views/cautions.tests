// What a switch would leave wrong on the wards.
import test_tabs { BrowserTab, css, open_tab }
import ./steps { drafted, record_check }

with test_tabs

// The open candidate's cautions, which have to be the same in the finder and the draft.
fn cautions(tab: BrowserTab) -> List<Text> {
  shown = tab.texts(css(".detail .alert"))
  expect drafted(tab, "Cautions") == if shown.is_empty() { ["None"] } else { shown }
  shown
}

const both_stay =
  "Brack Twin Cradle doesn't fit Brack Screw Clamp, and both stay, in Surgery, Oncology."

fn open_with_failed_check() -> BrowserTab {
  tab = open_tab("/?view=records")
  record_check(tab, "Brack Twin Cradle with Brack Screw Clamp: Fits", false)
  tab.click("Finder")
  tab
}

test "a plan warns of a failed check between two items that both stay" {
  tab = open_with_failed_check()
  expect cautions(tab) == [both_stay]
}
