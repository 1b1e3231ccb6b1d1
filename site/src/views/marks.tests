// What the buyer has ticked for an item holds when it's a companion of the one that's missing.
import test_tabs { BrowserTab, css, open_tab }
import ./steps { open_plan, record_check }

with test_tabs

// Each drawing's wards, and then the replacements that they get.
fn replacements(tab: BrowserTab) -> List<Text> { tab.texts(css(".chain :is(h4, .words b)")) }

test "tubing that's replaced to suit a holder keeps the filter that was ticked for it" {
  tab = open_tab("/")
  tab.click("Filter: 15 µm")
  tab.click("Fit records")
  record_check(tab, "Aldery Flowline 20 with Corvane Wide-Jaw Holder: Fits", false)
  tab.visit("/?item=HLD-20")
  tab.click("Corvane Wide-Jaw Holder")
  expect replacements(tab) == ["Surgery", "Norwick Infusa", "Oncology", "Norwick Infusa"]
  expect open_plan(tab).ends_with(
    "Corvane Wide-Jaw Holder | 1 knock-on change | 126 days | 4 boxes | 9 cases | $4,013.00"
  )

  tab.visit("/?item=TUB-100")
  tab.click("Filter: 15 µm")
  tab.visit("/?item=HLD-20")
  tab.click("Corvane Wide-Jaw Holder")
  expect replacements(tab) == ["Surgery", "Ostrel Monoline", "Oncology", "Norwick Infusa"]
}
