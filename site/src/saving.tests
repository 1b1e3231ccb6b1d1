// Tries each kind of thing that the buyer enters against each way in which it could be lost.
import test_tabs { BrowserTab, css, open_blank_tab, open_tab, role }
import ./views/steps {
  enter, fit_button, fixed_codes, open_card, open_infusa, open_split, record_check, shortlisted,
}

with test_tabs

table Entry | screen: Str {
  mark      | "Finder"
  recount   | "Finder"
  use_up    | "Finder"
  days      | "Finder"
  priority  | "Finder"
  ward      | "Finder"
  split     | "Comparison"
  option    | "Comparison"
  note      | "Comparison"
  check     | "Fit records"
}

// There are two different entries of each kind, and `which` is 0 or 1.
fn make_entry(tab: BrowserTab, entry: Entry, which: Int = 0) {
  tab.click(entry.screen)
  match entry {
    :mark => tab.click(["Filter: 15 µm", "Length: 230 cm"][which])
    :recount => enter(tab, ["cases", "boxes"][which], "3")
    :use_up => {
      for target in [["IV tubing", "Feeding syringe"][which], "Use up what's left first"] {
        tab.click(target)
      }
    }
    :days => enter(tab, "days", ["7", "14"][which])
    :priority => tab.click(["Longest supply", "Fewest changes"][which])
    :ward => {
      tab.click("Split by ward")
      tab.type(["Surgery", "Oncology"][which], "Corvane Clearway")
    }
    :split => {
      missing = ["IV tubing", "Feeding syringe"][which]
      for target in ["Finder", missing, "Comparison", "Split by ward"] { tab.click(target) }
    }
    :option => tab.click(["Norwick Infusa", "Corvane Clearway"][which])
    :note => tab.type("Note to clinical staff", ["By Friday.", "By Monday."][which])
    :check => {
      holder = ["Aldery Snap Holder", "Brack Twin Cradle"][which]
      record_check(tab, "Ostrel Monoline with {holder}: Fits", false)
    }
  }
}

fn saved_text(tab: BrowserTab) -> Text {
  tab.stored(:unsent, "storeroom") else panic("nothing was saved")
}

fn one_of_each() -> Text {
  tab = open_tab("/", browser: "one of each")
  for entry in Entry.all { make_entry(tab, entry) }
  saved_text(tab)
}

test "an entry does the same in a tab that has missed another's saves as in one that hasn't" {
  set_time_limit(5m)
  others = one_of_each()
  for entry in Entry.all {
    [asleep, awake] = [false, true].map(is_heard => {
      tab = open_tab("/", browser: "{entry.name} {is_heard}")
      tab.store(:unsent, "storeroom", others, is_heard: is_heard)
      make_entry(tab, entry, which: 1)
      saved_text(tab)
    }) else panic("there are two")

    expect asleep == awake and awake != others
  }
}

test "a tab that was asleep doesn't untick what another has marked as a must" {
  tab = open_tab("/")
  marks = `{"choices":{"TUB-100":{"required":["drop_factor","latex","dehp","filter"]}}}`
  tab.store(:unsent, "storeroom", marks, is_heard: false)
  tab.click("Length: 230 cm")
  expect shortlisted(tab) == ["Corvane Clearway", "Norwick Infusa"]
}

test "checks that are under way in two tabs are both kept" {
  (first, second) = (open_infusa(), open_infusa())
  first.click(fit_button(1, 2))
  first.click("I tried them, and they fit")
  first.type("Checked by", "Omar")
  record_check(second, fit_button(2, 1), true)
  first.click("Save check")
  for tab in [first, second] { expect open_card(tab)[2..] == ["No knock-on changes"] }
}

test "wards that are fixed in two tabs are both kept" {
  (first, second) = (open_split(), open_split())
  first.type("Surgery", "Corvane Clearway")
  second.type("Oncology", "Aldery Flowline Slim")
  for tab in [first, second] {
    expect fixed_codes(tab) == ["", "", "TUB-200", "TUB-110", ""]
  }
}

test "every entry that can't be saved says so, and none is announced as a success" {
  set_time_limit(120s)
  tab = open_tab("/")
  tab.set_storage_full(true)
  for entry in Entry.all {
    make_entry(tab, entry)
    expect tab.count(role(:alert), showing: "couldn't be saved") > 0
    expect tab.count(css("[data-kind=success]")) == 0
    if tab.is_visible("Dismiss") { tab.click("Dismiss") }
  }

  tab.set_storage_full(false)
  make_entry(tab, :check, which: 1)
  expect tab.count(role(:alert), showing: "couldn't be saved") == 0
  expect tab.count(css("[data-kind=success]")) == 1
  tab.reload()
  expect tab.count(css(".fit small")) == 2
}

test "a check that couldn't be saved isn't said to be on record" {
  tab = open_infusa()
  tab.set_storage_full(true)
  record_check(tab, fit_button(1, 2), false)
  expect not tab.is_visible("The bench check is on record.")
  tab.set_storage_full(false)
  record_check(tab, fit_button(1, 2), false)
  expect tab.is_visible("The bench check is on record.")
}

test "however what's saved is damaged, every screen warns of it until the next save" {
  set_time_limit(120s)
  saved = one_of_each()
  swaps = [("filter", "color"), (`"cases":3`, `"cases":-3`), (":7", ":0"), ("false", `"no"`)]
  tab = open_tab("/")
  for damaged in swaps.map(((good, bad)) => saved.replace(good, bad)) + [saved.first_bytes(90)] {
    tab.store(:unsent, "storeroom", damaged)
    for screen in ["Catalog", "Fit records", "Comparison", "Finder"] {
      tab.click(screen)
      expect tab.count(role(:alert), showing: "can't be read") == 1
    }
  }

  make_entry(tab, :mark)
  expect tab.count(role(:alert)) == 0
}

test "a bad address and damaged saved data fall back to the first screen" {
  tab = open_tab("/?item=nothing&view=nowhere")
  tab.store(:unsent, "storeroom", `{"cover_days":7}`)
  expect tab.is_visible("Order for 7 days, in whole packs")
  tab.store(:unsent, "storeroom", `{"cover_days":0}`)
  tab.reload()
  expect tab.texts(css("h1, .total")) == ["Aldery Flowline 20", "$9,192.25"]
}

test "a failed bench check doesn't quietly turn back into a fit when what's saved is damaged" {
  tab = open_tab("/?view=records")
  record_check(tab, "Corvane Clearway with Corvane Scrub Cap: Fits", false)
  expect not tab.has_text(css("main"), "can't be read")
  saved = tab.stored(:unsent, "storeroom") else panic("nothing was saved")
  tab.store(:unsent, "storeroom", saved.replace("fewest_changes", "cheapest"))
  tab.reload()
  expect tab.has_text(css("main"), "can't be read")
}

// Of the browser's areas, only :unsent outlasts a kill.
test "every kind of entry goes at once where a crash can't lose it" {
  set_time_limit(120s)
  tab = open_tab("/")
  for entry in Entry.all {
    before = tab.stored(:unsent, "storeroom")
    make_entry(tab, entry)
    expect tab.stored(:unsent, "storeroom") != before
  }
}

// A test can't kill the browser. So this takes away what a kill can, which is a save in :local.
test "a note outlasts a browser that's killed" {
  tab = open_tab("/?view=comparison")
  tab.type("Note to clinical staff", "By Friday, please.")
  tab.store(:local, "storeroom", none, is_heard: false)
  tab.reload()
  expect tab.value("Note to clinical staff") == "By Friday, please."
}

test "what an earlier release saved is carried over, and erased by starting over" {
  set_time_limit(120s)
  earlier = one_of_each()
  tab = open_blank_tab()
  tab.store(:local, "storeroom", earlier)
  tab.visit("/")
  expect tab.is_checked("Filter: 15 µm")
  make_entry(tab, :days, which: 1)
  expect saved_text(tab) == earlier.replace(`"cover_days":7`, `"cover_days":14`)
  for target in ["Catalog", "Start over", "Erase", "Finder"] { tab.click(target) }
  tab.reload()
  expect not tab.is_checked("Filter: 15 µm")
  expect tab.stored(:local, "storeroom") == saved_text(tab)
}

test "damage to what an earlier release saved is warned of too" {
  tab = open_tab("/")
  tab.store(:local, "storeroom", `{"cover_days":0}`)
  expect tab.count(role(:alert), showing: "can't be read") == 1
  make_entry(tab, :mark)
  expect tab.count(role(:alert)) == 0
}

test "what was saved before there were splits still opens" {
  tab = open_tab("/")
  choices = `{"TUB-100":{"required":["latex","length"],"compared":["TUB-400"],"note":"By Friday."}}`
  rest = `"counts":{},"checks":[],"cover_days":7,"priority":"longest_supply"`
  tab.store(:unsent, "storeroom", "\{\"choices\":{choices},{rest}}")
  tab.visit("/?view=comparison")
  expect tab.count(role(:alert)) == 0
  expect tab.texts(css("th:not(:first-child), .note"))
    == ["From the buyer: By Friday.", "Norwick Infusa (TUB-400)"]
  for target in ["Finder", "Split by ward"] { tab.click(target) }
  expect tab.is_checked("Length: 230 cm") and tab.value("Surgery") == ""
}

test "what was saved before the shelf could be used up still opens, unticked" {
  tab = open_tab("/")
  choices = `{"TUB-100":{"note":"","fixed":{"Surgery":"TUB-200"},"is_split_compared":true}}`
  rest = `"counts":{},"checks":[],"cover_days":30,"priority":"fewest_changes"`
  tab.store(:unsent, "storeroom", "\{\"choices\":{choices},{rest}}")
  tab.reload()
  expect tab.count(role(:alert)) == 0
  expect not tab.is_checked("Use up what's left first")
  expect tab.texts(css(".total")) == ["$9,192.25"]
  tab.click("Split by ward")
  expect tab.value("Surgery") == "TUB-200"
}
