// The split's card, and what opening it shows.
import test_tabs { BrowserTab, css, open_tab }
import ./steps { record_check }

with test_tabs

const better = "Better than any single stand-in"
const confirmed = "Every new fit is confirmed"

fn open_split(code: Str = "TUB-100") -> BrowserTab {
  tab = open_tab("/?item={code}")
  tab.click("Split by ward")
  tab
}

fn shares(tab: BrowserTab) -> List<Text> { tab.texts(css(".share")) }

// The rest of the card, and then the total cost.
fn verdict(tab: BrowserTab) -> Text {
  tab.texts(css(".split-card :is(.better, .group, .tag, .supply p), .total")).join(" | ")
}

fn order(tab: BrowserTab) -> Text { tab.texts(css(".order .strong")).join(", ") }

fn cautions(tab: BrowserTab) -> List<Text> { tab.texts(css(".detail .alert")) }

test "the split stands above the shortlist with no number, and the first candidate opens" {
  tab = open_tab("/")
  expect tab.texts(css(".ranking :is(.name, h2, .place)"))[..4]
    == ["Split by ward", "Shortlist", "1", "Aldery Flowline Slim"]
  expect tab.texts(css(".open :is(.name, .supply b), .total"))
    == ["Aldery Flowline Slim", "34 days", "$9,192.25"]
  expect tab.count(css(".stand-in")) == 0
  tab.click("Split by ward")
  expect tab.texts(css(".open .name, .detail h2")) == ["Split by ward", "Split by ward"]
}

test "two kinds of tubing replace nothing, and are better than any one" {
  tab = open_split()
  expect tab.texts(css(".split-card :is(.share, .differences)")) == [
    "Aldery Flowline Slim in Oncology, Maternity",
    "Length: 180 cm",
    "Ostrel Monoline in Intensive care, Emergency, Surgery",
    "Filter: None",
  ]
  expect verdict(tab)
    == "{better} | {confirmed} | No knock-on changes"
      + " | 114 days, limited by Ostrel Monoline | $8,189.00"
  expect tab.attribute(css(".split-card .bar"), "style") == "width: 100%;"
  expect tab.texts(css(".chain :is(h4, .stand-in)")) == [
    "Intensive care, Emergency", "Ostrel Monoline", "Surgery", "Ostrel Monoline",
    "Oncology", "Aldery Flowline Slim", "Maternity", "Aldery Flowline Slim",
  ]
  expect tab.texts(css(".chain:nth-child(3) .words p"))
    == ["Brack Twin Cradle fits", "Aldery Seal Cap fits", "Norwick Amber Extension fits"]
  expect order(tab) == "Ostrel Monoline, 13 cases, Aldery Flowline Slim, 7 cases"
  expect cautions(tab) == []
}

fn open_with_failed_check() -> BrowserTab {
  tab = open_tab("/?view=records")
  record_check(tab, "Brack Twin Cradle with Brack Screw Clamp: Fits", false)
  for target in ["Finder", "Longest supply", "Split by ward"] { tab.click(target) }
  tab
}

test "the split follows the priority, and warns of a misfit on just the wards that keep it" {
  tab = open_with_failed_check()
  expect shares(tab) == [
    "Corvane Clearway in Emergency, Oncology",
    "Ostrel Monoline in Intensive care, Surgery, Maternity",
  ]
  expect verdict(tab)
    == "{better} | {confirmed} | 5 knock-on changes | 1 misfit stays"
      + " | 144 days, limited by Ostrel Monoline | $9,615.65"
  expect cautions(tab)
    == ["Brack Twin Cradle doesn't fit Brack Screw Clamp, and both stay, in Surgery."]
}

test "a split of holders wins a tie by its cost, and isn't better for being level" {
  tab = open_split(code: "HLD-10")
  expect shares(tab)
    == ["Brack Twin Cradle in Intensive care, Emergency", "Pellam Multigrip in Pediatrics"]
  expect verdict(tab)
    == "{confirmed} | 1 knock-on change | Lasting supply, as it's reusable | $835.25"
  expect cautions(tab)
    == ["Brack Twin Cradle gives 84 slots in place of 126, in Intensive care, Emergency."]
}

test "of two splits that tie on cost too, the first ward gets what's earlier in the catalog" {
  tab = open_split(code: "LIN-200")
  tab.type("days", "7")
  tab.press("tab")
  expect shares(tab) == ["Brack Softliner 1000 in Maternity", "Brack Softliner Gel in Pediatrics"]
  expect verdict(tab)
    == "{confirmed} | 2 knock-on changes | 8 days, limited by Brack Softliner 1000 | $572.50"
}

test "there's no card with one candidate, or with one ward" {
  tab = open_tab("/?item=EXT-10")
  expect tab.texts(css(".ranking .name")) == ["Ostrel Extension 40"]
  tab.visit("/?item=EXT-20")
  for label in ["Light shield: Amber", "DEHP: None"] { tab.click(label) }
  expect tab.texts(css(".ranking .name")).sorted() == ["Aldery Extension 30", "Ostrel Extension 40"]
}

test "the open split gives way to the first candidate if only one is left" {
  tab = open_split(code: "SYR-100")
  tab.click("Scale: 1 mL steps")
  expect tab.texts(css(".open .name, .detail h2")) == ["Ostrel Bolus 60", "Ostrel Bolus 60 SYR-300"]
}
