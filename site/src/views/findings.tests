// No claim says what a view draws. So these tests enter bench checks at random, and compare the
// card, the drawing and the draft with each plan's joints, without going through its findings.
import json
import random
import test_tabs { BrowserTab, css, open_tab }
import ../data/sample { larkfield }
import ../rules/cautions/misfits { misfits_that_stay }
import ../rules/examples { random_records, request_for }
import ../rules/hospital { Hospital }
import ../rules/knock_on { Joint }
import ../rules/plans { Plan }
import ../rules/shortlist { Request }
import ../rules/splits { best_split }
import ../rules/ward_groups { setups_of, shares_of }
import ../saved { Choices, Saved }
import ./steps { cell }

with test_tabs

// Opens the page with checks on a third of the infusion pairs, and every option in the draft.
fn open_with_checks(code: Str, seed: u64) -> (BrowserTab, Hospital, List<Plan>) {
  var rng = random.new(seed)
  var saved = Saved { checks: random_records(edit rng, :infusion) }
  request = Request { ..request_for(code), required: [] }
  hospital = saved.applied_to(larkfield)
  candidates = shortlist.shortlist(hospital, request)
  split = best_split(hospital, request, Map()) else panic("each of these items can be split")
  compared = candidates.map(it => it.item.code)
  saved.choices[code] = Choices { required: [], compared, is_split_compared: true }
  tab = open_tab("/?item={code}")
  tab.store(:unsent, "storeroom", json.encode(saved))
  (tab, hospital, [split] + candidates.map(it => it.plan))
}

// Goes from the words for each joint that has some to the wards that it's on.
fn wards_by(plan: Plan, words_for: fn(Joint) -> Text?) -> Map<Text, List<Text>> {
  var found = Map<Text, List<Text>>()
  for on_ward in plan.wards {
    for words in on_ward.joints.filter_map(words_for) {
      found.get_or_insert(words, []).push(on_ward.ward.name)
    }
  }

  found
}

fn changes(plan: Plan) -> Map<Text, List<Text>> {
  wards_by(plan, joint => {
    :changes_to(item) = joint.outcome else return none
    "{joint.companion.name} → {item.name}"
  })
}

fn unknown_fits(plan: Plan) -> Map<Text, List<Text>> {
  wards_by(plan, joint => {
    if joint.outcome is not :unknown { return none }
    "{joint.companion.name} with {joint.incoming.name}"
  })
}

fn dead_ends(plan: Plan) -> Map<Text, List<Text>> {
  wards_by(plan, joint => {
    if joint.outcome is not :dead_end { return none }
    "{joint.companion.name} doesn't fit {joint.incoming.name}"
  })
}

// The pairs that the drawing offers to try, once each.
fn offered_pairs(tab: BrowserTab, plan: Plan) -> List<Text> {
  var pairs = List<Text>()
  for at, setup in setups_of(plan) {
    for label in tab.texts(css(".chain:nth-child({at + 1}) .link")) {
      item = larkfield.items.first_where(it => label == "Try {it.name}") else panic("no such item")
      joint = setup.joints.first_where(it => it.companion.kind == item.kind) else panic("no joint")
      pair = "{item.name} with {joint.incoming.name}"
      if not pairs.has(pair) { pairs.push(pair) }
    }
  }

  pairs
}

fn check_card(tab: BrowserTab, plan: Plan, misfit_count: Int) {
  var tags = [
    changes(plan).size.with_noun("knock-on change", "knock-on changes"),
    unknown_fits(plan).size.with_noun("unknown fit", "unknown fits"),
    dead_ends(plan).size.with_noun("dead end", "dead ends"),
  ].filter(tag => not tag.starts_with("0 "))
  if tags.is_empty() { tags.push("No knock-on changes") }
  if misfit_count > 0 {
    tags.push(misfit_count.with_noun("misfit stays", "misfits stay"))
  }

  expect tab.texts(css(".open .tag")) == tags
}

fn check_drawing(tab: BrowserTab, plan: Plan) {
  headings = tab.texts(css(".chain h4"))
  expect headings.sum(heading => heading.split(',').list().size) == plan.wards.size
  for on_ward in plan.wards {
    at = headings.find_where(it => it.contains(on_ward.ward.name)) else panic("a ward isn't drawn")
    chain = ".chain:nth-child({at + 1})"
    if plan.is_split() {
      expect tab.texts(css("{chain} .stand-in")) == [on_ward.stand_in.name]
    }

    expect tab.texts(css("{chain} .words p")) == on_ward.joints.map(joint => match joint.outcome {
      :stays => "{joint.companion.name} fits"
      :unknown => "{joint.companion.name} fit unknown"
      :dead_end => "{joint.companion.name} doesn't fit"
      :changes_to(item) => "{joint.companion.name} changes to {item.name}"
    })

    expect tab.count(css("{chain} li.tone-unknown"))
      == on_ward.joints.count(joint => joint.outcome is :unknown)
  }
}

// A change's line may also say how the replacement differs, which other tests cover.
fn without_aside(line: Str) -> Text {
  (before, some(rest)) = line.cut_text(" (") else return line
  before + (rest.cut(')').1 else "")
}

fn check_draft(tab: BrowserTab, plan: Plan, option: Int) {
  copied = tab.copied() else ""
  paragraph = copied.split_text("\n\n").list()[option + 2]
  expect paragraph.starts_with("Option {option + 1}: {shares_of(plan)[0].item.name}")
  for (label, found) in [
    ("Known changes", changes(plan)),
    ("Unknown fits", unknown_fits(plan)),
    ("Dead ends", dead_ends(plan)),
  ] {
    lines = cell(tab, label, option)
    expected = found.map((words, wards) => "{words}, in {wards.join(", ")}")
    expect lines.map(line => without_aside(line))
      == if found.is_empty() { ["None"] } else { expected }
    expect paragraph.contains("- {label}: {lines.join("\n    ")}\n- ")
  }

  expect cell(tab, "Fit on the wards", option)
    == [standing(dead_ends(plan).size, unknown_fits(plan).size)]
}

table standing(dead_end_count: Int, unknown_count: Int) -> Str {
  0 | 0 => "Every new fit is confirmed"
  0 | _ => "Some fits are unknown"
  _ | _ => "A companion has no known replacement"
}

test "the card, the drawing and the draft show every joint that matters, on every ward" {
  set_time_limit(5m)
  var seen = List<Plan>(), most_offers = 0
  for seed, code in ["TUB-100", "TUB-100", "HLD-10", "CLP-20", "CAP-10", "EXT-10"] {
    (tab, hospital, plans) = open_with_checks(code, u64(seed))
    var offers = List<List<Text>>()
    for plan in plans {
      tab.click(if plan.stand_ins is :single(item) { item.name } else { "Split by ward" })
      check_card(tab, plan, misfits_that_stay(hospital, request_for(code).missing, plan).size)
      check_drawing(tab, plan)
      offers.push(offered_pairs(tab, plan))
    }

    tab.click("Comparison")
    tab.click("Copy as text")
    for option, plan in plans {
      check_draft(tab, plan, option)
      expect cell(tab, "Worth a bench check", option)
        == if offers[option].is_empty() { ["None"] } else { offers[option] }
      most_offers = max(most_offers, offers[option].size)
    }

    tab.close()
    seen += plans
  }

  expect most_offers > 1

  // The seeds have to reach the places where an unknown fit is easiest to lose.
  expect seen.any(plan => unknown_fits(plan).size > 0 and dead_ends(plan).size > 0)
  expect seen.any(plan => plan.wards.any(on_ward => on_ward.joints.any(joint => {
    joint.outcome is :unknown and joint.incoming.code != on_ward.stand_in.code
  })))
}
