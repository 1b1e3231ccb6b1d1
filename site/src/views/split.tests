// The split's card, what opening it shows, and its column in the draft.
import test_tabs { BrowserTab, css, open_tab }
import ./steps {
  cautions, copied_cell, enter, fixed_codes, headings, open_split, open_with_failed_check, order,
  tubing_wards,
}

with test_tabs

const better = "Better than any single stand-in"
const confirmed = "Every new fit is confirmed"

fn shares(tab: BrowserTab) -> List<Text> { tab.texts(css(".share")) }

// The rest of the card, and then the total cost.
fn verdict(tab: BrowserTab) -> Text {
  tab.texts(css(".split-card :is(.better, .group, .tag, .supply p), .total")).join(" | ")
}

test "the split stands above the shortlist with no number, and the first candidate opens" {
  tab = open_tab("/")
  expect tab.texts(css(".ranking :is(.name, h2, .place)"))[..4]
    == ["Split by ward", "Shortlist", "1", "Aldery Flowline Slim"]
  expect tab.texts(css(".open :is(.name, .supply b), .total"))
    == ["Aldery Flowline Slim", "34 days", "$9,192.25"]
  expect tab.count(css(".stand-in")) == 0
  tab.click("Split by ward")
  expect tab.texts(css(".open .name, .detail h2")) == ["Split by ward", "Split by ward"]
}

test "two kinds of tubing replace nothing, and are better than any one" {
  tab = open_split()
  expect tab.texts(css(".split-card :is(.share, .differences)")) == [
    "Aldery Flowline Slim in Oncology, Maternity",
    "Length: 180 cm",
    "Ostrel Monoline in Intensive care, Emergency, Surgery",
    "Filter: None",
  ]
  expect verdict(tab)
    == "{better} | {confirmed} | No knock-on changes"
      + " | 114 days, limited by Ostrel Monoline | $8,189.00"
  expect tab.attribute(css(".split-card .bar"), "style") == "width: 100%;"
  expect tab.texts(css(".chain :is(h4, .stand-in)")) == [
    "Intensive care, Emergency", "Ostrel Monoline", "Surgery", "Ostrel Monoline",
    "Oncology", "Aldery Flowline Slim", "Maternity", "Aldery Flowline Slim",
  ]
  expect tab.texts(css(".chain:nth-child(3) .words p"))
    == ["Brack Twin Cradle fits", "Aldery Seal Cap fits", "Norwick Amber Extension fits"]
  expect order(tab) == "Ostrel Monoline, 13 cases, Aldery Flowline Slim, 7 cases"
  expect cautions(tab) == []
}

fn open_split_with_misfit() -> BrowserTab {
  tab = open_with_failed_check()
  for target in ["Longest supply", "Split by ward"] { tab.click(target) }
  tab
}

test "the split follows the priority, and warns of a misfit on just the wards that keep it" {
  tab = open_split_with_misfit()
  expect shares(tab) == [
    "Corvane Clearway in Emergency, Oncology",
    "Ostrel Monoline in Intensive care, Surgery, Maternity",
  ]
  expect verdict(tab)
    == "{better} | {confirmed} | 5 knock-on changes | 1 misfit stays"
      + " | 144 days, limited by Ostrel Monoline | $9,615.65"
  expect cautions(tab)
    == ["Brack Twin Cradle doesn't fit Brack Screw Clamp, and both stay, in Surgery."]
}

test "a split of holders wins a tie by its cost, and isn't better for being level" {
  tab = open_split(code: "HLD-10")
  expect shares(tab)
    == ["Brack Twin Cradle in Intensive care, Emergency", "Pellam Multigrip in Pediatrics"]
  expect verdict(tab)
    == "{confirmed} | 1 knock-on change | Lasting supply, as it's reusable | $835.25"
  expect cautions(tab) == [
    "Brack Twin Cradle gives 84 slots in place of 126, in Intensive care, Emergency.",
    "Aldery Flowline 20 stays, in Intensive care, Emergency, but the supplier has none"
      + " and it lasts only 5 days.",
  ]
}

test "of two splits that tie on cost too, the first ward gets what's earlier in the catalog" {
  tab = open_split(code: "LIN-200")
  enter(tab, "days", "7")
  expect shares(tab) == ["Brack Softliner 1000 in Maternity", "Brack Softliner Gel in Pediatrics"]
  expect verdict(tab)
    == "{confirmed} | 2 knock-on changes | 8 days, limited by Brack Softliner 1000 | $572.50"
}

test "there's no card with one candidate, or with one ward" {
  tab = open_tab("/?item=EXT-10")
  expect tab.texts(css(".ranking .name")) == ["Ostrel Extension 40"]
  tab.visit("/?item=EXT-20")
  for label in ["Light shield: Amber", "DEHP: None"] { tab.click(label) }
  expect tab.texts(css(".ranking .name")).sorted() == ["Aldery Extension 30", "Ostrel Extension 40"]
}

test "the open split gives way to the first candidate if only one is left" {
  tab = open_split(code: "SYR-100")
  tab.click("Scale: 1 mL steps")
  expect tab.texts(css(".open .name, .detail h2")) == ["Ostrel Bolus 60", "Ostrel Bolus 60 SYR-300"]
}

const slim = "Aldery Flowline Slim"
const clearway = "Corvane Clearway"
const monoline = "Ostrel Monoline"
const best = "Best for the split"
const no_split = "No split of two stand-ins keeps these choices"

test "each ward starts on the best for the split, and offers just the shortlist" {
  tab = open_split()
  expect tab.texts(css(".wards select")).size == 5 and fixed_codes(tab) == ["", "", "", "", ""]
  expect tab.texts(css(".wards label:first-child option"))
    == [best, slim, "Pellam Steadydrip", clearway, "Norwick Infusa", monoline]
}

test "a change that both fixed stand-ins cause counts once, and the choices outlast a reload" {
  tab = open_split()
  tab.type("Intensive care", slim)
  tab.type("Emergency", clearway)
  for _ in 0..2 {
    expect fixed_codes(tab) == ["TUB-110", "TUB-200", "", "", ""]
    expect shares(tab)
      == ["{slim} in Intensive care, Surgery, Oncology, Maternity", "{clearway} in Emergency"]
    expect verdict(tab)
      == "{confirmed} | 3 knock-on changes | 46 days, limited by {slim} | $9,887.05"
    expect order(tab)
      == "{slim}, 21 cases, {clearway}, 11 cases, Corvane Wide-Jaw Holder, 5 boxes, "
        + "Brack Screw Clamp, 37 pieces, Corvane Scrub Cap, 14 boxes"
    tab.reload()
    tab.click("Split by ward")
  }
}

test "choices of three stand-ins, or of one for every ward, leave no split until they're changed" {
  tab = open_split()
  for at, name in [slim, clearway, monoline] { tab.type(tubing_wards[at], name) }
  expect tab.texts(css(".split-card p, .detail .empty")) == [no_split, no_split]
  expect tab.count(css(".chain, .order")) == 0
  for ward in tubing_wards { tab.type(ward, slim) }
  expect tab.texts(css(".split-card p, .detail .empty")) == [no_split, no_split]
  tab.type("Surgery", best)
  expect shares(tab)
    == ["{slim} in Intensive care, Emergency, Oncology, Maternity", "{monoline} in Surgery"]
}

test "the split keeps a fixed ward, even at a dead end" {
  tab = open_split()
  tab.type("Intensive care", slim)
  expect shares(tab)
    == ["{slim} in Intensive care, Oncology", "{monoline} in Emergency, Surgery, Maternity"]
  expect verdict(tab)
    == "{better} | {confirmed} | 2 knock-on changes | 75 days, limited by {slim} | $9,050.75"

  tab.type("Intensive care", best)
  tab.type("Oncology", monoline)
  expect shares(tab)
    == ["{slim} in Surgery, Maternity", "{monoline} in Intensive care, Emergency, Oncology"]
  expect verdict(tab)
    == "A companion has no known replacement | 1 dead end"
      + " | 118 days, limited by {slim} | $8,016.00"
  expect tab.texts(css(".chain:has(.tone-blocked) :is(h4, .tone-blocked p)"))
    == ["Oncology", "Norwick Amber Extension doesn't fit"]
}

test "a ward isn't fixed while its stand-in is off the shortlist, and is again once that's back" {
  tab = open_split()
  tab.type("Surgery", monoline)
  tab.click("Filter: 15 µm")
  expect tab.texts(css(".lapsed span"))
    == ["Ostrel Monoline is off the shortlist, so Surgery isn't fixed."]
  expect fixed_codes(tab) == ["", "", "", "", ""]
  expect shares(tab)
    == ["{slim} in Surgery, Oncology, Maternity", "Pellam Steadydrip in Intensive care, Emergency"]
  expect verdict(tab)
    == "{better} | {confirmed} | 1 knock-on change | 77 days, limited by {slim} | $9,740.50"
  expect tab.texts(css(".words b")) == ["Pellam Multigrip"]
  expect cautions(tab) == ["Delivery takes 7 days, but Aldery Flowline 20 lasts only 5 days."]

  // Changing another ward meanwhile doesn't lose the choice.
  tab.type("Maternity", slim)
  tab.click("Filter: 15 µm")
  expect fixed_codes(tab) == ["", "", "TUB-500", "", "TUB-110"] and tab.count(css(".lapsed")) == 0
}

test "a choice that's off the shortlist can be forgotten" {
  tab = open_split()
  tab.type("Surgery", monoline)
  for target in ["Filter: 15 µm", "Forget this choice for Surgery", "Filter: 15 µm"] {
    tab.click(target)
  }

  expect fixed_codes(tab) == ["", "", "", "", ""]
}

test "fixing a ward can trade a change for an unknown fit" {
  tab = open_split(code: "SYR-100")
  expect shares(tab)
    == ["Pellam Feedwell 60 in Intensive care, Surgery, Pediatrics", "Ostrel Bolus 60 in Oncology"]
  expect verdict(tab)
    == "{better} | {confirmed} | 1 knock-on change"
      + " | 56 days, limited by Pellam Feedwell 60 | $2,146.00"

  tab.type("Pediatrics", "Ostrel Bolus 60")
  expect shares(tab)
    == ["Pellam Feedwell 60 in Intensive care, Surgery", "Ostrel Bolus 60 in Oncology, Pediatrics"]
  expect verdict(tab)
    == "Some fits are unknown | 1 unknown fit | 41 days, limited by Ostrel Bolus 60 | $1,991.20"
  expect tab.texts(css(".chain:has(.tone-unknown) :is(h4, .tone-unknown p)"))
    == ["Pediatrics", "Norwick Nasal Tube 6 fit unknown"]
}

test "each missing item has its own choices, and starting over clears them" {
  tab = open_split()
  tab.type("Surgery", clearway)
  for target in ["Feeding syringe", "Split by ward"] { tab.click(target) }
  expect tab.value("Surgery") == "" and tab.count(css(".lapsed")) == 0
  for target in ["IV tubing", "Split by ward"] { tab.click(target) }
  expect tab.value("Surgery") == "TUB-200"
  for target in ["Catalog", "Start over", "Erase", "Finder", "Split by ward"] { tab.click(target) }
  expect tab.value("Surgery") == ""
}

const usual_options: List<Text> = [
  "{slim} (TUB-110)",
  "Pellam Steadydrip (TUB-300)",
  "{clearway} (TUB-200)",
]

test "the split starts unticked, and drafting from it makes it the first column" {
  tab = open_tab("/?view=comparison")
  expect not tab.is_checked("Split by ward") and headings(tab) == usual_options
  for target in ["Finder", "Split by ward", "Draft the comparison"] { tab.click(target) }
  tab.reload()
  heading = "{slim} (TUB-110) in Oncology, Maternity; {monoline} (TUB-500) in Intensive care, Emergency, Surgery"
  expect tab.is_checked("Split by ward") and headings(tab) == [heading] + usual_options
  expect tab.texts(css(".boxes li"))[0] == "Approve {heading}"
  expect copied_cell(tab, "Filter", 0)
    == ["15 µm, in Oncology, Maternity", "None (differs), in Intensive care, Emergency, Surgery"]
  expect copied_cell(tab, "Ports", 0) == ["2"]
  expect copied_cell(tab, "Supply", 0) == ["114 days, limited by {monoline}"]
  expect copied_cell(tab, "Order for 30 days", 0) == ["13 cases of {monoline}", "7 cases of {slim}"]
  expect copied_cell(tab, "Cost", 0) == ["$8,189.00"]
    and copied_cell(tab, "Cautions", 0) == ["None"]
  copied = tab.copied() else ""
  expect copied.contains("Option 1: {heading}\n") and copied.contains("[ ] Approve {heading}\n")
  tab.click("Split by ward")
  expect headings(tab) == usual_options
}

test "the split can be the only option" {
  tab = open_tab("/?item=SYR-100&view=comparison")
  for name in ["Pellam Feedwell 60", "Ostrel Bolus 60", "Split by ward"] { tab.click(name) }
  expect headings(tab).size == 1 and not tab.is_disabled("Print")
  expect copied_cell(tab, "Known changes", 0)
    == ["Norwick Bottle Adapter → Pellam Stepped Adapter (Material: Silicone), in Pediatrics"]
}

test "the split's column names the check behind its misfit" {
  tab = open_split_with_misfit()
  tab.click("Draft the comparison")
  [used] = copied_cell(tab, "Bench checks used", 0) else panic("there's one check")
  expect used.starts_with("Brack Twin Cradle doesn't fit Brack Screw Clamp. Bench check by Ines")
  expect copied_cell(tab, "Cautions", 0)
    == ["Brack Twin Cradle doesn't fit Brack Screw Clamp, and both stay, in Surgery."]
}

test "the draft always has the current split, or none while no split keeps the choices" {
  tab = open_split()
  for target in ["Draft the comparison", "Finder", "Split by ward"] { tab.click(target) }
  for at, name in [slim, clearway, monoline] { tab.type(tubing_wards[at], name) }
  expect not tab.is_visible("Draft the comparison")
  tab.click("Comparison")
  expect headings(tab) == usual_options and not tab.is_visible("Split by ward")

  for target in ["Finder", "Split by ward"] { tab.click(target) }
  for at, name in [best, best, best, monoline] { tab.type(tubing_wards[at], name) }
  tab.click("Comparison")
  expect copied_cell(tab, "Dead ends", 0)
    == ["Norwick Amber Extension doesn't fit {monoline}, in Oncology"]
  expect copied_cell(tab, "Supply", 0) == ["118 days, limited by {slim}, and may shrink"]
  expect copied_cell(tab, "Cost", 0) == ["$8,016.00, and may grow"]
}
