import test_tabs { css, open_tab }
import ./steps { check_pair, enter, shortlisted }

with test_tabs

test "the first screen ranks the stand-ins for the tubing that has run out" {
  tab = open_tab("/")
  expect tab.texts(css(".about")) == ["IV tubing · TUB-100 · 140 a day on 5 wards"]
  expect shortlisted(tab) == [
    "Aldery Flowline Slim",
    "Pellam Steadydrip",
    "Corvane Clearway",
    "Norwick Infusa",
    "Ostrel Monoline",
  ]
  expect tab.texts(css(".candidate .tag")) == [
    "2 knock-on changes", "2 knock-on changes", "5 knock-on changes", "2 unknown fits",
    "1 dead end",
  ]
  expect tab.texts(css(".candidate .supply p")) == [
    "34 days of supply",
    "18 days of supply, limited by the port cap",
    "65 days of supply",
    "45 days of supply",
    "85 days of supply",
  ]
  expect tab.texts(css(".candidate .differences"))[..3]
    == ["Length: 180 cm", "Length: 250 cm · Ports: 3", "Same on every property"]
  expect tab.texts(css(".ruled-out small"))
    == ["Drop factor: 60 drops/mL", "DEHP: Present", "Latex: Not recorded"]

  // Only one bar falls short of 30 days, and it's 18 / 114 of the longest, which is the split's.
  expect tab.attribute(css(".short .bar"), "style") == "width: 15%;"
  expect tab.attribute(css(".short .tick"), "style") == "left: 26%;"
}

test "each group of the shortlist is under its own heading" {
  expect open_tab("/").texts(css(".ranking h3, h3 + .candidate .place")) == [
    "Every new fit is confirmed",
    "1",
    "Some fits are unknown",
    "4",
    "A companion has no known replacement",
    "5",
    "Ruled out",
  ]
}

test "marking a property rules candidates out, and unmarking one lets them in" {
  tab = open_tab("/")
  tab.click("Length: 230 cm")
  expect shortlisted(tab) == ["Corvane Clearway", "Norwick Infusa", "Ostrel Monoline"]
  tab.click("DEHP: None")
  tab.reload()
  expect shortlisted(tab)[..2] == ["Brack Everyday Set", "Corvane Clearway"]
  expect tab.texts(css(".candidate .differences"))[0] == "DEHP: Present"
}

test "each item keeps its own marks, and Back returns to the last item" {
  tab = open_tab("/")
  tab.click("Latex: None")
  tab.click("ECG electrode")
  expect tab.is_checked("Latex: None")
  tab.back()
  expect not tab.is_checked("Latex: None")
}

test "the shortlist can put the longest supply first" {
  tab = open_tab("/")
  tab.click("Longest supply")
  expect shortlisted(tab)[..3] == ["Corvane Clearway", "Aldery Flowline Slim", "Pellam Steadydrip"]
}

test "an item is picked by typing words from its name and kind" {
  tab = open_tab("/")
  tab.type("Missing item", "zzz")
  expect tab.is_visible("Nothing in the catalog matches that.")
  tab.type("Missing item", "holder brack")
  tab.press("enter")
  expect tab.texts(css(".about")) == ["Line holder · HLD-20 · 28 in service on 2 wards"]
  expect tab.value("Missing item") == ""
}

test "a search offers the items that are in use first" {
  tab = open_tab("/")
  tab.type("Missing item", "liner")
  expect tab.texts(css(".option > span:not(.code)")) == [
    "Brack Softliner 1000",
    "Corvane Vacpouch 1000",
    "Brack Softliner Gel",
    "Corvane Vacpouch 2000",
    "Tessaly Drawbag",
  ]
}

test "the page says so if nothing qualifies, or if nothing is needed" {
  tab = open_tab("/?item=EXT-20")
  expect tab.is_visible("Nothing in the catalog qualifies. The reasons are below.")
  tab.visit("/?item=TUB-200")
  expect tab.is_visible("No ward uses Corvane Clearway, so it needs no stand-in.")
  expect shortlisted(tab) == []
}

test "finding a few more of a scarce liner doesn't move other wards onto it" {
  tab = open_tab("/?item=LIN-100")
  enter(tab, "cases", "9")

  // Its 480 pieces outnumber the gel liner's 455, but three wards already use 42 of them a day.
  tab.visit("/?item=CAN-20")
  expect tab.texts(css(".words b")) == ["Brack Softliner Gel", "Brack Ring Bracket"]
  expect tab.texts(css(".open .supply b")) == ["65 days"]
}

// The liner is earlier in the catalog than the hose.
test "a card names a companion as its limit only if that runs out before the stand-in" {
  tab = open_tab("/?item=LIN-100")
  check_pair(tab, "Corvane Vacpouch 1000 with Tessaly Ribbed Hose: Fits", false)
  for (pieces, supply) in [
    ("19", "56 days of supply"),
    ("18", "55 days of supply, limited by the suction liner"),
  ] {
    tab.visit("/?item=LIN-100")
    for (field, text) in [("cases", "54"), ("boxes", "1"), ("pieces", pieces)] {
      enter(tab, field, text)
    }

    tab.visit("/?item=HOS-10")
    expect tab.has_text(css(".chain:has(.words b)"), "Maternity, Pediatrics")
    expect tab.texts(css(".words b"))[0] == "Brack Softliner 1000"
    expect tab.texts(css(".open :is(.name, .supply p)")) == ["Tessaly Ribbed Hose", supply]
  }
}

test "a candidate is ruled out while there's none to be had, and one piece lets it in" {
  tab = open_tab("/?item=LIN-100")
  for field in ["cases", "boxes", "pieces"] { enter(tab, field, "0") }
  tab.visit("/?item=LIN-200")
  expect tab.texts(css(".ruled-out li:first-child > *"))
    == ["Brack Softliner 1000", "None to be had"]
  tab.visit("/?item=LIN-100")
  enter(tab, "pieces", "1")
  tab.visit("/?item=LIN-200")
  expect shortlisted(tab) == ["Brack Softliner Gel", "Brack Softliner 1000", "Tessaly Drawbag"]
  expect tab.texts(css(".candidate .supply p"))[1] == "0 days of supply"
}
