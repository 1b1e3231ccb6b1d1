import test_tabs { BrowserTab, css, open_tab }

with test_tabs

fn chain(tab: BrowserTab, number: Int) -> List<Text> {
  tab.texts(css(".chain:nth-child({number}) :is(h4, .words p)"))
}

test "wards with the same supplies share a drawing, and a change hangs off its cause" {
  tab = open_tab("/")
  tab.click("Corvane Clearway")
  expect tab.texts(css(".chain h4"))
    == ["Intensive care, Emergency", "Surgery", "Oncology", "Maternity"]
  expect chain(tab, 1) == [
    "Intensive care, Emergency",
    "Aldery Snap Holder changes to Corvane Wide-Jaw Holder",
    "Aldery Dovetail Clamp changes to Brack Screw Clamp",
    "Aldery Swab Cap changes to Corvane Scrub Cap",
    "Aldery Extension 30 fits",
  ]
  expect tab.texts(css(".branches .branches b")) == ["Brack Screw Clamp"]
  expect tab.texts(css(".branches .branches small")) == ["Material: Steel"]
  expect chain(tab, 4)
    == ["Maternity", "Corvane Wide-Jaw Holder fits", "Aldery Seal Cap changes to Corvane Plain Cap"]
}

test "an unrecorded fit is drawn as unknown, and a dead end as one" {
  tab = open_tab("/")
  tab.click("Norwick Infusa")
  expect chain(tab, 2) == ["Surgery", "Brack Twin Cradle fit unknown", "Aldery Seal Cap fits"]
  expect tab.count(css(".chain li.tone-unknown")) == 3
  tab.click("Ostrel Monoline")
  expect tab.texts(css(".chain li.tone-blocked p")) == ["Norwick Amber Extension doesn't fit"]
}

test "the open candidate gives way to the first if it's ruled out" {
  tab = open_tab("/")
  tab.click("Pellam Steadydrip")
  expect tab.texts(css(".detail h2")) == ["Pellam Steadydrip TUB-300"]
  tab.click("Length: 230 cm")
  expect tab.texts(css(".detail h2")) == ["Corvane Clearway TUB-200"]
}
