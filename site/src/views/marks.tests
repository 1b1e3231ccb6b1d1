// What the buyer has ticked for an item holds when it's a companion of the one that's missing.
import test_tabs { BrowserTab, css, open_tab }
import ./steps { drafted, open_plan, record_check }

with test_tabs

// Each drawing's wards, and then the replacements that they get.
fn replacements(tab: BrowserTab) -> List<Text> { tab.texts(css(".chain :is(h4, .words b)")) }

test "tubing that's replaced to suit a holder keeps the filter that was ticked for it" {
  tab = open_tab("/")
  tab.click("Filter: 15 µm")
  tab.click("Fit records")
  record_check(tab, "Aldery Flowline 20 with Corvane Wide-Jaw Holder: Fits", false)
  tab.visit("/?item=HLD-20")
  tab.click("Corvane Wide-Jaw Holder")
  expect replacements(tab) == ["Surgery", "Norwick Infusa", "Oncology", "Norwick Infusa"]
  expect open_plan(tab).ends_with(
    "Corvane Wide-Jaw Holder | 1 knock-on change | 126 days | 4 boxes | 9 cases | $4,013.00"
  )
  expect tab.texts(css(".marks")) == ["Must match: Filter", "Must match: Filter"]
  expect drafted(tab, "Known changes")
    == ["Aldery Flowline 20 → Norwick Infusa (Ports: 1), in Surgery, Oncology. Must match: Filter"]

  tab.visit("/?item=TUB-100")
  tab.click("Filter: 15 µm")
  tab.visit("/?item=HLD-20")
  tab.click("Corvane Wide-Jaw Holder")
  expect replacements(tab) == ["Surgery", "Ostrel Monoline", "Oncology", "Norwick Infusa"]
  expect tab.count(css(".marks")) == 0
}

fn open_with_plastic_holders() -> BrowserTab {
  tab = open_tab("/?item=HLD-10")
  tab.click("Material: Plastic")
  tab.visit("/?item=TUB-100")
  tab
}

test "a tick on a holder decides which holder replaces it" {
  tab = open_with_plastic_holders()
  expect replacements(tab)[..3]
    == ["Intensive care, Emergency", "Brack Twin Cradle", "Brack Screw Clamp"]
  expect open_plan(tab)
    == "1 | Aldery Flowline Slim | 2 knock-on changes | 34 days"
      + " | 28 cases | 4 boxes | 37 pieces | $9,056.25"
}

test "a tick can make a dead end, but only for the item that has it" {
  tab = open_with_plastic_holders()
  tab.click("Corvane Clearway")
  expect open_plan(tab).starts_with("5 | Corvane Clearway | 3 knock-on changes | 1 dead end")
  expect tab.texts(css(".chain:first-child :is(h4, .tone-blocked p, .link)"))
    == ["Intensive care, Emergency", "Aldery Snap Holder doesn't fit", "Try Pellam Multigrip"]
  expect replacements(tab)[2..8] == [
    "Surgery", "Corvane Wide-Jaw Holder", "Corvane Plain Cap",
    "Oncology", "Corvane Wide-Jaw Holder", "Corvane Plain Cap",
  ]
  expect tab.texts(css(".marks")) == ["Must match: Material"]
  expect drafted(tab, "Dead ends") == [
    "Aldery Snap Holder doesn't fit Corvane Clearway, in Intensive care, Emergency. "
      + "Must match: Material",
  ]
  expect drafted(tab, "Worth a bench check") == ["Pellam Multigrip with Corvane Clearway"]
}

test "a companion's ticks aren't named where it stays, or where its fit is unknown" {
  tab = open_tab("/?item=HLD-20")
  tab.click("Slots: 2")
  tab.visit("/?item=TUB-100")
  expect tab.count(css(".marks")) == 0
  tab.click("Norwick Infusa")
  expect tab.count(css(".marks")) == 0
  expect drafted(tab, "Unknown fits")[1]
    == "Brack Twin Cradle with Norwick Infusa, in Surgery, Oncology"
}

test "a dead end names every tick, and offers only what meets them all" {
  tab = open_tab("/")
  for label in ["Ports: 2", "Filter: 15 µm", "Fit records"] { tab.click(label) }
  record_check(tab, "Aldery Flowline 20 with Ostrel Extension 40: Unknown", false)
  record_check(tab, "Corvane Clearway with Ostrel Extension 40: Fits", false)
  tab.visit("/?item=EXT-10")
  expect tab.texts(css(".chain:first-child :is(h4, .tone-blocked p, .marks, .link)")) == [
    "Intensive care, Emergency",
    "Aldery Flowline 20 doesn't fit",
    "Must match: Filter, Ports",
    "Try Aldery Flowline Slim",
  ]
  expect drafted(tab, "Dead ends")[0].ends_with("Emergency. Must match: Filter, Ports")
  expect drafted(tab, "Worth a bench check") == ["Aldery Flowline Slim with Ostrel Extension 40"]
}

test "unticking a critical property doesn't let a companion's replacement differ on it" {
  tab = open_tab("/?item=EXT-20")
  tab.click("Light shield: Amber")
  tab.visit("/?item=TUB-100")
  tab.click("Ostrel Monoline")
  expect tab.texts(css(".chain:nth-child(3) :is(h4, .tone-blocked p, .link)"))
    == ["Oncology", "Norwick Amber Extension doesn't fit"]
  expect drafted(tab, "Worth a bench check") == ["None"]
}
