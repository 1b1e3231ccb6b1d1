import json
import test_tabs { BrowserTab, css, open_tab }
import ../data/sample { larkfield }
import ../rules/examples
import ../rules/kinds { attaches_to }
import ../saved { Saved }
import ./steps { drafted, fit_button, on_the_bench, open_card, open_infusa, record_check }

with test_tabs

test "a candidate rises only once its last unknown fit has been checked" {
  tab = open_infusa()
  record_check(tab, fit_button(2, 1), true)
  expect open_card(tab) == ["4", "Norwick Infusa", "1 unknown fit"]
  record_check(tab, fit_button(1, 2), true)
  expect open_card(tab) == ["1", "Norwick Infusa", "No knock-on changes"]
  tab.reload()
  expect open_card(tab) == ["1", "Norwick Infusa", "No knock-on changes"]
}

test "a second check replaces the first, and removing it leaves the fit unknown" {
  tab = open_infusa()
  record_check(tab, fit_button(1, 2), true)
  record_check(tab, fit_button(1, 2), false)
  expect open_card(tab)[2..] == ["1 knock-on change", "1 unknown fit"]
  tab.click(fit_button(1, 2))
  expect tab.has_text(css(".source"), "Source: Bench check by Ines, ")
  tab.click("Remove check")
  expect tab.texts(css("dialog :is(.tag, .source)")) == ["Unknown", "Nobody has recorded it."]
  tab.click("Close")
  expect open_card(tab)[2..] == ["2 unknown fits"]
}

test "a half-filled check isn't saved, and its answer isn't carried to the next pair" {
  tab = open_infusa()
  tab.click(fit_button(1, 2))
  tab.click("I tried them, and they fit")
  tab.type("Checked by", "  ")
  tab.press("enter")
  tab.press("escape")
  tab.click(fit_button(2, 1))
  tab.type("Checked by", "Ines")
  tab.press("enter")
  expect tab.is_disabled("Save check")
  tab.click("Close")
  expect open_card(tab)[2..] == ["2 unknown fits"]
}

test "the next check starts with the last one's name, but with no answer" {
  tab = open_infusa()
  record_check(tab, fit_button(1, 2), true)
  tab.click(fit_button(2, 1))
  expect tab.value("Checked by") == "Ines" and tab.is_disabled("Save check")
  tab.click("I tried them, and they fit")
  expect tab.is_enabled("Save check")
}

test "a dead end offers the replacements that nobody has tried" {
  tab = open_tab("/")
  tab.click("Ostrel Monoline")
  record_check(tab, fit_button(1, 2), false)
  expect open_card(tab)[2..] == ["2 dead ends"]
  record_check(tab, "Try Corvane Scrub Cap", true)
  expect open_card(tab)[2..] == ["1 knock-on change", "1 dead end"]
}

// Opens a pair's dialog, and returns what it says of the source.
fn source_of(tab: BrowserTab, button: Str) -> Text {
  tab.click(button)
  text = tab.texts(css(".source")).join("")
  tab.click("Close")
  text
}

test "a check that contradicts a data sheet says so, in the draft and the dialog" {
  tab = open_tab("/")
  pair = fit_button(1, 1)
  record_check(tab, pair, true)
  expect open_card(tab) == ["1", "Aldery Flowline Slim", "No knock-on changes"]
  source = "{on_the_bench}. Overrules: Aldery data sheet"
  expect drafted(tab, "Bench checks used")
    == ["Aldery Flowline Slim fits Aldery Snap Holder. {source}"]
  expect source_of(tab, pair) == "Source: {source}"
  for target in [pair, "Remove check"] { tab.click(target) }
  expect tab.texts(css(".source")) == ["Source: Aldery data sheet"]
}

test "a check that agrees with the catalog, or is on an unknown pair, overrules nothing" {
  tab = open_tab("/")
  for name in ["Aldery Flowline Slim", "Norwick Infusa"] {
    tab.click(name)

    // The second check contradicts the first, which isn't the catalog's record.
    for does_fit in [false, true] {
      tab.click("Fit records")
      record_check(tab, css("[aria-label^='{name} with Brack Twin Cradle']"), does_fit)
    }

    for target in ["Finder", name] { tab.click(target) }
    expect drafted(tab, "Bench checks used") == ["{name} fits Brack Twin Cradle. {on_the_bench}"]
    expect source_of(tab, fit_button(2, 1)) == "Source: {on_the_bench}"
  }
}

// This family has pairs that fit, that don't, and that are unknown.
test "every pair's dialog names the catalog's record just when a check contradicts it" {
  set_time_limit(120s)
  tab = open_tab("/?item=ELC-100&view=records")
  items = larkfield.items.filter(item => item.kind.family == :monitoring)
  pairs = items.flat_map(b => items.filter(a => attaches_to(b.kind) == a.kind).map(a => (a, b)))
  for does_fit in [true, false] {
    checks = pairs.map(((a, b)) => Record { ..examples.fit(b.code, a.code), does_fit })
    tab.store(:unsent, "storeroom", json.encode(Saved { checks }))
    for (a, b) in pairs {
      against = larkfield.catalog_records.filter(
        it => it.pair.is_of(a.code, b.code) and it.does_fit != does_fit
      )
      expect source_of(tab, css("[aria-label^='{a.name} with {b.name}:']"))
        == "Source: Test" + against.map(it => ". Overrules: {it.source}").join("")
    }
  }
}
