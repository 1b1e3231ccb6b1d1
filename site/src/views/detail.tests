import test_tabs { BrowserTab, css, open_tab }
import ./steps { enter }

with test_tabs

fn chain(tab: BrowserTab, number: Int) -> List<Text> {
  tab.texts(css(".chain:nth-child({number}) :is(h4, .words p)"))
}

test "wards with the same supplies share a drawing, and a change hangs off its cause" {
  tab = open_tab("/")
  tab.click("Corvane Clearway")
  expect tab.texts(css(".chain h4"))
    == ["Intensive care, Emergency", "Surgery", "Oncology", "Maternity"]
  expect chain(tab, 1) == [
    "Intensive care, Emergency",
    "Aldery Snap Holder changes to Corvane Wide-Jaw Holder",
    "Aldery Dovetail Clamp changes to Brack Screw Clamp",
    "Aldery Swab Cap changes to Corvane Scrub Cap",
    "Aldery Extension 30 fits",
  ]
  expect tab.texts(css(".branches .branches b")) == ["Brack Screw Clamp"]
  expect tab.texts(css(".branches .branches small")) == ["Material: Steel"]
  expect chain(tab, 4)
    == ["Maternity", "Corvane Wide-Jaw Holder fits", "Aldery Seal Cap changes to Corvane Plain Cap"]
}

test "an unrecorded fit is drawn as unknown, and a dead end as one" {
  tab = open_tab("/")
  expect not tab.has_text(css(".detail"), "This order may grow")
  tab.click("Norwick Infusa")
  expect tab.has_text(css(".detail"), "This order may grow")
  expect chain(tab, 2) == ["Surgery", "Brack Twin Cradle fit unknown", "Aldery Seal Cap fits"]
  expect tab.count(css(".chain li.tone-unknown")) == 3
  tab.click("Ostrel Monoline")
  expect tab.texts(css(".chain li.tone-blocked p")) == ["Norwick Amber Extension doesn't fit"]
}

test "the open candidate gives way to the first if it's ruled out" {
  tab = open_tab("/")
  tab.click("Pellam Steadydrip")
  expect tab.texts(css(".detail h2")) == ["Pellam Steadydrip TUB-300"]
  tab.click("Length: 230 cm")
  expect tab.texts(css(".detail h2")) == ["Corvane Clearway TUB-200"]
}

fn order_row(tab: BrowserTab, number: Int) -> List<Text> {
  List.filled_by(
    5,
    column => tab.texts(css("tr:nth-child({number}) td:nth-child({column + 1}) .two-lines > *"))
      .join("; "),
  )
}

test "the order is in whole packs, after what's on the shelf" {
  tab = open_tab("/")
  expect order_row(tab, 1) == [
    "Aldery Flowline Slim; 1 case = 6 boxes of 25",
    "4,200; 140 a day",
    "60",
    "28 cases; 4,200 pieces",
    "$8,316.00",
  ]
  expect order_row(tab, 2) == [
    "Corvane Wide-Jaw Holder; 1 case = 6 boxes of 8",
    "42; 42 in service",
    "2",
    "5 boxes; 40 pieces",
    "$460.00",
  ]
  expect order_row(tab, 3) == [
    "Brack Screw Clamp; 1 case = 4 boxes of 6",
    "42; 42 in service",
    "5",
    "37 pieces; 37 pieces",
    "$416.25",
  ]
  expect tab.texts(css(".total")) == ["$9,192.25"]
  expect tab.count(css(".alert")) == 0

  // A week is 980 pieces. With 60 on the shelf, six cases of 150 would be 20 short.
  enter(tab, "days", "7")
  expect order_row(tab, 1)[1..] == ["980; 140 a day", "60", "7 cases; 1,050 pieces", "$2,079.00"]
}
