// What "Use up what's left first" does to the orders and the draft.
import test_tabs { BrowserTab, css, open_tab }
import ./steps {
  cautions, cautions_everywhere, cell, check_pair, drafted, enter, on_the_bench, open_plan, order,
}

with test_tabs

const tick = "Use up what's left first"
const slim = "1 | Aldery Flowline Slim | 2 knock-on changes | 34 days"

fn open_ticked(code: Str = "TUB-100") -> BrowserTab {
  tab = open_tab("/?item={code}")
  tab.click(tick)
  tab
}

// Each line's pieces needed, and the note under them.
fn needs(tab: BrowserTab) -> List<Text> {
  tab.texts(css(".order td:nth-child(2) .two-lines > *")).chunks(2).map(parts => parts.join("; "))
}

fn cost(tab: BrowserTab) -> Text { tab.texts(css(".total")).join("") }

test "what's left comes off the stand-in's need, until it's unticked" {
  tab = open_tab("/")
  expect not tab.is_checked(tick)
  cards = tab.texts(css(".candidate"))
  tab.click(tick)
  for _ in 0..2 {
    expect tab.is_checked(tick) and tab.texts(css(".candidate")) == cards
    expect needs(tab) == [
      "3,465; 140 a day, less 735 of Aldery Flowline 20",
      "42; 42 in service",
      "42; 42 in service",
    ]
    expect open_plan(tab) == "{slim} | 23 cases | 5 boxes | 37 pieces | $7,707.25"
    tab.reload()
  }

  tab.click(tick)
  expect needs(tab)[0] == "4,200; 140 a day"
  expect open_plan(tab) == "{slim} | 28 cases | 5 boxes | 37 pieces | $9,192.25"
}

test "companions are still ordered for all the days" {
  tab = open_ticked()
  tab.click("Pellam Steadydrip")
  expect order(tab)
    == "Pellam Steadydrip, 87 boxes, Pellam Multigrip, 9 boxes, Pellam Port Cap, 39 boxes"
  expect cost(tab) == "$9,249.00" and needs(tab)[2] == "3,900; 130 a day"
  expect tab.texts(css(".open .supply b")) == ["18 days"]
  untried = "What's left of Aldery Flowline 20 isn't known to fit"
  expect cautions(tab) == [
    "The supplier has only 24 of the 39 boxes of Pellam Port Cap.",
    "Delivery takes 7 days, but Aldery Flowline 20 lasts only 5 days.",
    "{untried} Pellam Multigrip, in Intensive care, Emergency.",
    "{untried} Pellam Port Cap, in Surgery, Oncology, Maternity.",
  ]
}

test "a need never goes below 0" {
  tab = open_ticked()
  enter(tab, "days", "5")
  expect needs(tab)[0] == "0; 140 a day, less 700 of Aldery Flowline 20"
  expect open_plan(tab) == "{slim} | 0 cases | 5 boxes | 37 pieces | $876.25"
  enter(tab, "days", "6")
  expect needs(tab)[0] == "105; 140 a day, less 735 of Aldery Flowline 20"
  expect open_plan(tab) == "{slim} | 1 case | 5 boxes | 37 pieces | $1,173.25"
}

fn open_vacpouch(days: Str) -> BrowserTab {
  tab = open_ticked(code: "LIN-100")
  enter(tab, "days", days)
  tab.click("Corvane Vacpouch 1000")
  tab
}

// The wards that switch use 42 of the 49 a day, and Maternity and Pediatrics use the other 7.
test "wards that already use the stand-in are still ordered for" {
  tab = open_vacpouch("7")
  expect needs(tab)[0] == "49; 49 a day, less 294 of Brack Softliner 1000"
  expect order(tab)
    == "Corvane Vacpouch 1000, 1 case, Corvane Oval Canister, 4 boxes, Corvane Slide Bracket, 8 boxes"
  expect cost(tab) == "$2,163.00"
  enter(tab, "days", "5")
  expect needs(tab)[0] == "35; 49 a day, less 210 of Brack Softliner 1000"
  enter(tab, "days", "10")
  expect needs(tab)[0] == "110; 49 a day, less 380 of Brack Softliner 1000"
}

test "no more comes off a full shelf than the wards that switch would use" {
  tab = open_vacpouch("30")
  for (field, text) in [("cases", "30"), ("boxes", "0"), ("pieces", "0")] {
    enter(tab, field, text)
  }

  expect needs(tab)[0] == "210; 49 a day, less 1,260 of Brack Softliner 1000"
  expect order(tab).starts_with("Corvane Vacpouch 1000, 2 cases, ") and cost(tab) == "$2,406.00"
}

fn open_liner_split() -> BrowserTab {
  tab = open_vacpouch("7")
  tab.click("Split by ward")
  tab.type("Intensive care", "Corvane Vacpouch 1000")
  for ward in ["Emergency", "Surgery"] { tab.type(ward, "Brack Softliner Gel") }
  tab
}

test "no more comes off either of a split's stand-ins than its own wards would use" {
  tab = open_liner_split()
  expect needs(tab)[..2] == [
    "49; 21 a day, less 98 of Brack Softliner 1000",
    "0; 28 a day, less 196 of Brack Softliner 1000",
  ]
  expect order(tab).starts_with("Corvane Vacpouch 1000, 1 case, Brack Softliner Gel, 0 cases, ")
  expect cost(tab) == "$1,203.00"
}

test "a recount takes effect at once" {
  tab = open_ticked()
  for (field, text) in [("cases", "8"), ("boxes", "1"), ("pieces", "15")] {
    enter(tab, field, text)
  }

  expect needs(tab)[0] == "3,360; 140 a day, less 840 of Aldery Flowline 20"
  expect open_plan(tab) == "{slim} | 22 cases | 5 boxes | 37 pieces | $7,410.25"
  enter(tab, "pieces", "14")
  expect open_plan(tab) == "{slim} | 23 cases | 5 boxes | 37 pieces | $7,707.25"
  for field in ["cases", "boxes", "pieces"] { enter(tab, field, "0") }
  expect needs(tab)[0] == "4,200; 140 a day"
  expect open_plan(tab) == "{slim} | 28 cases | 5 boxes | 37 pieces | $9,192.25"
}

test "the caution about the supplier follows the smaller order" {
  tab = open_tab("/")
  enter(tab, "days", "36")
  expect cautions(tab) == ["The supplier has only 32 of the 34 cases of Aldery Flowline Slim."]
  tab.click(tick)
  expect open_plan(tab) == "{slim} | 29 cases | 5 boxes | 37 pieces | $9,489.25"
  expect cautions(tab) == []
}

test "there's no caution about delivery once nothing has to be delivered" {
  tab = open_tab("/?item=ELC-100")
  enter(tab, "days", "5")
  enter(tab, "cases", "4")
  expect cautions(tab) == ["Delivery takes 9 days, but Ostrel Cardiodot lasts only 5 days."]
  tab.click(tick)
  expect cost(tab) == "$0.00" and cautions(tab) == []
}

test "each missing item has its own tick, and starting over clears them all" {
  tab = open_ticked()
  tab.visit("/?item=ELC-100")
  expect not tab.is_checked(tick) and order(tab) == "Tessaly Tracepad, 15 cases"
  tab.click(tick)
  expect needs(tab) == ["9,550; 490 a day, less 5,150 of Ostrel Cardiodot"]
  expect order(tab) == "Tessaly Tracepad, 10 cases" and cost(tab) == "$1,480.00"
  expect cautions(tab) == ["The supplier has only 9 of the 10 cases of Tessaly Tracepad."]
  tab.click("IV tubing")
  expect tab.is_checked(tick)
  for target in ["Catalog", "Start over", "Erase", "Finder"] { tab.click(target) }
  for missing in ["IV tubing", "ECG electrode"] {
    tab.click(missing)
    expect not tab.is_checked(tick)
  }
}

test "a reusable item has no tick, and heeds none that's been saved" {
  tab = open_tab("/?item=HLD-10")
  expect tab.texts(css(".left b")) == ["6 pieces"] and not tab.is_visible(tick)
  expect needs(tab)[0] == "52; 52 in service"
  before = tab.screen()
  tab.store(:unsent, "storeroom", `{"choices":{"HLD-10":{"is_using_up":true}}}`)
  expect tab.screen() == before
  expect opening(tab) == "6 pieces left."
}

// The wards that get Monoline use 105 of the 140 a day, and three quarters of 735 is 551.25.
test "a split's two stand-ins share what's left, and no piece comes off twice" {
  tab = open_ticked()
  tab.click("Split by ward")
  expect needs(tab) == [
    "2,599; 105 a day, less 551 of Aldery Flowline 20",
    "866; 35 a day, less 184 of Aldery Flowline 20",
  ]
  expect order(tab) == "Ostrel Monoline, 11 cases, Aldery Flowline Slim, 6 cases"
  expect cost(tab) == "$6,952.00" and tab.texts(css(".open .supply b")) == ["114 days"]
}

// The end of the draft's opening paragraph, which the copied text has to have too.
fn opening(tab: BrowserTab) -> Text {
  for target in ["Comparison", "Copy as text"] { tab.click(target) }
  paragraph = tab.texts(css(".situation"))[0]
  expect (tab.copied() else "").split_text("\n\n").list()[1] == paragraph
  tab.click("Finder")
  paragraph.cut_text("The storeroom has ").1 else panic("it says what's left")
}

test "the draft has the smaller order, and says that it counts on what's left" {
  tab = open_ticked()
  expect drafted(tab, "Order for 30 days") == [
    "23 cases of Aldery Flowline Slim",
    "5 boxes of Corvane Wide-Jaw Holder",
    "37 pieces of Brack Screw Clamp",
  ]
  expect drafted(tab, "Cost") == ["$7,707.25"]
  expect opening(tab)
    == "735 pieces left, enough for 5 days. The orders count on using these up first."
  tab.click(tick)
  expect drafted(tab, "Cost") == ["$9,192.25"]
  expect opening(tab) == "735 pieces left, enough for 5 days."
}

test "the draft says nothing of using up an empty shelf" {
  tab = open_ticked()
  for field in ["cases", "boxes", "pieces"] { enter(tab, field, "0") }
  expect opening(tab) == "0 pieces left, enough for 0 days."
}

test "the split's column has its smaller order too" {
  tab = open_ticked()
  for target in ["Split by ward", "Draft the comparison"] { tab.click(target) }
  expect cell(tab, "Order for 30 days", 0)
    == ["11 cases of Ostrel Monoline", "6 cases of Aldery Flowline Slim"]
  expect cell(tab, "Cost", 0) == ["$6,952.00"]
}

test "the largest count and the most days are worked out in full" {
  tab = open_ticked()
  tab.click("Split by ward")
  for field in ["cases", "boxes", "pieces"] { enter(tab, field, "999999") }
  enter(tab, "days", "365")
  expect needs(tab) == [
    "0; 105 a day, less 38,325 of Aldery Flowline 20",
    "0; 35 a day, less 12,775 of Aldery Flowline 20",
  ]
}

const infusa_wards = "Norwick Infusa, in Intensive care, Emergency."

test "there's a caution where what's left isn't known to fit a replacement" {
  tab = open_ticked(code: "CAP-15")
  expect cautions_everywhere(tab)
    == ["What's left of Aldery Swab Cap isn't known to fit {infusa_wards}"]
  expect order(tab) == "Corvane Scrub Cap, 12 boxes, Norwick Infusa, 13 cases"
  expect cost(tab) == "$5,787.00"
  expect drafted(tab, "Fit on the wards") == ["Every new fit is confirmed"]
  tab.click(tick)
  expect cautions_everywhere(tab) == []
  tab.click(tick)
  for field in ["cases", "boxes", "pieces"] { enter(tab, field, "0") }
  expect cautions_everywhere(tab)
    == ["Delivery takes 4 days, but Aldery Swab Cap lasts only 0 days."]
}

test "a bench check on what's left settles its caution, and the draft names it either way" {
  tab = open_ticked(code: "CAP-15")
  check_pair(tab, "Norwick Infusa with Aldery Swab Cap: Unknown", false)
  expect cautions_everywhere(tab) == ["What's left of Aldery Swab Cap doesn't fit {infusa_wards}"]
  expect drafted(tab, "Bench checks used")
    == ["Norwick Infusa doesn't fit Aldery Swab Cap. {on_the_bench}"]
  check_pair(tab, "Norwick Infusa with Aldery Swab Cap: Doesn't fit", true)
  expect cautions_everywhere(tab) == [] and cost(tab) == "$5,787.00"
  expect drafted(tab, "Bench checks used")
    == ["Norwick Infusa fits Aldery Swab Cap. {on_the_bench}"]
  tab.click(tick)
  expect drafted(tab, "Bench checks used") == ["None"]
}

test "there's a caution where what's left doesn't fit a companion that stays" {
  tab = open_ticked()
  expect cautions_everywhere(tab) == []
  check_pair(tab, "Aldery Flowline 20 with Aldery Swab Cap: Fits", false)
  expect cautions_everywhere(tab) == [
    "What's left of Aldery Flowline 20 doesn't fit Aldery Swab Cap, in Intensive care, Emergency.",
  ]
  expect open_plan(tab) == "{slim} | 23 cases | 5 boxes | 37 pieces | $7,707.25"
  overrules = "Overrules: Storeroom fit register"
  expect drafted(tab, "Bench checks used")
    == ["Aldery Flowline 20 doesn't fit Aldery Swab Cap. {on_the_bench}. {overrules}"]
}

test "the caution about what's left names just the wards that have the misfit, in a split too" {
  misfit =
    "What's left of Brack Softliner 1000 doesn't fit Corvane Oval Canister, in Intensive care"
  tab = open_liner_split()
  expect cautions(tab) == ["{misfit}."]
  tab.click("Draft the comparison")
  expect cell(tab, "Cautions", 0) == ["{misfit}."]
  for target in ["Finder", "Corvane Vacpouch 1000"] { tab.click(target) }
  expect cautions_everywhere(tab) == ["{misfit}, Emergency, Surgery."]
}
