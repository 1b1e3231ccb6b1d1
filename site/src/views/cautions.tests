// What a switch would leave wrong on the wards.
import test_tabs { css, open_tab }
import ./steps {
  cautions, cautions_everywhere, cell, check_pair, drafted, enter, on_the_bench, open_card,
  open_plan, open_with_failed_check,
}

with test_tabs

const both_stay =
  "Brack Twin Cradle doesn't fit Brack Screw Clamp, and both stay, in Surgery, Oncology."

test "a short or a late order is flagged, and a recount of the shelf can close the gap" {
  tab = open_tab("/")
  tab.click("Pellam Steadydrip")
  short = "The supplier has only 24 of the 39 boxes of Pellam Port Cap."
  expect tab.texts(css(".alert"))
    == [short, "Delivery takes 7 days, but Aldery Flowline 20 lasts only 5 days."]
  enter(tab, "pieces", "255")
  expect tab.texts(css(".left b")) == ["980 pieces, or 7 days"]
  expect tab.texts(css(".alert")) == [short]
}

test "a plan warns of a failed check between two items that both stay" {
  tab = open_with_failed_check()
  expect cautions_everywhere(tab) == [both_stay]
}

test "the card flags a misfit that stays, but keeps its group, rank, supply and order" {
  tab = open_with_failed_check()
  expect tab.texts(css(".ranking h3"))[0] == "Every new fit is confirmed"
  expect open_plan(tab)
    == "1 | Aldery Flowline Slim | 2 knock-on changes | 1 misfit stays | 34 days"
      + " | 28 cases | 5 boxes | 37 pieces | $9,192.25"
  expect drafted(tab, "Fit on the wards") == ["Every new fit is confirmed"]
}

test "an item whose new fit is unknown stays too, and the draft names the failed check" {
  tab = open_with_failed_check()
  tab.click("Norwick Infusa")
  expect cautions_everywhere(tab) == [both_stay]
  [used] = drafted(tab, "Bench checks used") else panic("there's one check")
  expect used.starts_with("Brack Twin Cradle doesn't fit Brack Screw Clamp. Bench check by Ines")
}

test "there's no warning where one of the pair is replaced, or the pair is in another chain" {
  tab = open_with_failed_check()
  tab.click("Corvane Clearway")
  expect cautions_everywhere(tab) == []
  tab.click("Suction liner")
  for name in ["Brack Softliner Gel", "Corvane Vacpouch 1000", "Tessaly Drawbag"] {
    tab.click(name)
    expect tab.has_text(css(".chains"), "Surgery")
    expect not cautions_everywhere(tab).any(line => line.contains("both stay"))
    expect not open_plan(tab).contains("misfit")
  }
}

test "a stand-in with fewer slots is still ordered one for one, with a caution" {
  tab = open_tab("/?item=HLD-10")
  tubing = tubing_runs_out("Intensive care, Emergency", "5 days")
  tab.click("Brack Twin Cradle")
  expect open_plan(tab).ends_with("| 4 boxes | 47 pieces | $852.75")
  expect cautions_everywhere(tab) == [
    "Brack Twin Cradle gives 104 slots in place of 156, in Intensive care, Emergency, Pediatrics.",
    tubing,
  ]
  for name in ["Pellam Multigrip", "Corvane Wide-Jaw Holder"] {
    tab.click(name)
    expect cautions_everywhere(tab) == [tubing]
  }
}

test "a replacement with fewer slots has the caution too" {
  tab = open_tab("/?item=HLD-10")
  tab.click("Material: Plastic")
  tab.visit("/?item=TUB-100")
  expect cautions_everywhere(tab)
    == ["Brack Twin Cradle gives 84 slots in place of 126, in Intensive care, Emergency."]
}

fn tubing_runs_out(wards: Str, days: Str) -> Text {
  "Aldery Flowline 20 stays, in {wards}, but the supplier has none and it lasts only {days}."
}

test "a companion that's about to run out has a caution, which changes no rank, supply or cost" {
  tab = open_tab("/?item=HLD-30")
  expect cautions_everywhere(tab) == [tubing_runs_out("Maternity", "5 days")]
  expect tab.texts(css(".open :is(.place, .name, .supply b), .total"))
    == ["1", "Aldery Snap Holder", "Lasting", "$180.00"]
  tab.click("Pellam Multigrip")
  expect tab.has_text(css(".chains"), "Aldery Flowline 20 fit unknown")
  expect cautions_everywhere(tab) == [tubing_runs_out("Maternity", "5 days")]
}

test "a companion that lasts for all the days that are ordered for has no caution" {
  tab = open_tab("/?item=HLD-30")
  enter(tab, "days", "6")
  expect cautions_everywhere(tab) == [tubing_runs_out("Maternity", "5 days")]
  enter(tab, "days", "5")
  expect cautions_everywhere(tab) == []
}

// The whole hospital uses 140 a day, and a case has 100.
test "a companion's caution follows a recount of its shelf" {
  set_time_limit(120s)
  tab = open_tab("/")
  for (count, expected) in [
    (["41", "3", "24"], some("29 days")),
    (["42", "0", "0"], none),
    (["0", "0", "140"], some("1 day")),
    (["0", "0", "139"], some("0 days")),
  ] {
    tab.visit("/?item=TUB-100")
    for at, field in ["cases", "boxes", "pieces"] { enter(tab, field, count[at]) }
    tab.visit("/?item=HLD-30")
    expect cautions_everywhere(tab)
      == if expected is some(days) { [tubing_runs_out("Maternity", days)] } else { [] }
  }
}

// Pediatrics has the Snap Holder too, but with other tubing.
test "a split has one caution for a companion that runs out under both of its stand-ins" {
  tab = open_tab("/?item=HLD-10")
  tab.click("Split by ward")
  tab.type("Intensive care", "Corvane Wide-Jaw Holder")
  tab.type("Emergency", "Pellam Multigrip")
  expected = [tubing_runs_out("Intensive care, Emergency", "5 days")]
  expect cautions(tab) == expected
  tab.click("Draft the comparison")
  expect cell(tab, "Cautions", 0) == expected
}

test "cautions go by kind: supplier, delivery, misfits, slots, and then what's left" {
  set_time_limit(120s)
  tab = open_tab("/?item=HLD-10")
  tab.click("Material: Plastic")
  check_pair(tab, "Corvane Wide-Jaw Holder with Corvane Quarter-Turn Clamp: Fits", false)
  check_pair(tab, "Aldery Flowline 20 with Aldery Swab Cap: Fits", false)
  tab.click("IV tubing")
  enter(tab, "cases", "0")
  enter(tab, "days", "60")
  tab.click("Use up what's left first")
  expect tab.texts(css(".left b, .open .name, .total"))
    == ["35 pieces, or 0 days", "Aldery Flowline Slim", "$17,372.25"]
  expect cautions_everywhere(tab) == [
    "The supplier has only 32 of the 56 cases of Aldery Flowline Slim.",
    "Delivery takes 3 days, but Aldery Flowline 20 lasts only 0 days.",
    "Corvane Wide-Jaw Holder doesn't fit Corvane Quarter-Turn Clamp, and both stay, in Maternity.",
    "Brack Twin Cradle gives 84 slots in place of 126, in Intensive care, Emergency.",
    "What's left of Aldery Flowline 20 doesn't fit Aldery Swab Cap, in Intensive care, Emergency.",
  ]
}

test "a companion that's about to run out comes after the other cautions" {
  tab = open_tab("/?item=HOS-10")
  for other in ["Brack Suction Hose", "Brack Round Canister"] {
    check_pair(tab, "Brack Softliner 1000 with {other}: Fits", false)
  }

  tab.click("Use up what's left first")
  expect tab.texts(css(".order .strong, .total")) == ["$832.00", "Tessaly Ribbed Hose", "13 cases"]
  wards = "Intensive care, Emergency, Surgery"
  expect cautions_everywhere(tab) == [
    "Brack Softliner 1000 doesn't fit Brack Round Canister, and both stay, in {wards}.",
    "What's left of Brack Suction Hose doesn't fit Brack Softliner 1000, in {wards}.",
    "Brack Softliner 1000 stays, in {wards}, but the supplier has none and it lasts only 9 days.",
  ]
}

test "misfits are in the catalog's order, and their checks in the order of recording" {
  tab = open_tab("/")
  check_pair(tab, "Corvane Wide-Jaw Holder with Corvane Quarter-Turn Clamp: Fits", false)
  check_pair(tab, "Brack Twin Cradle with Brack Screw Clamp: Fits", false)
  expect open_card(tab) == ["1", "Aldery Flowline Slim", "2 knock-on changes", "2 misfits stay"]
  wide_jaw = "Corvane Wide-Jaw Holder doesn't fit Corvane Quarter-Turn Clamp"
  expect cautions_everywhere(tab) == [both_stay, "{wide_jaw}, and both stay, in Maternity."]
  source = "{on_the_bench}. Overrules: Storeroom fit register"
  expect drafted(tab, "Bench checks used")
    == ["{wide_jaw}. {source}", "Brack Twin Cradle doesn't fit Brack Screw Clamp. {source}"]
}
