import test_tabs { css, open_tab }
import ./data/sample { larkfield }
import ./views/steps { headings }

with test_tabs

test "the worked example in README.md is just what the page shows" {
  tab = open_tab("/")
  expect tab.texts(css("h1, .left b")) == ["Aldery Flowline 20", "735 pieces, or 5 days"]
  expect tab.texts(css(".property:has(:checked) small")) == ["Drop factor", "Latex", "DEHP"]
  expect tab.count(css(".candidate")) == 5
  expect tab.texts(css(".open :is(.place, .name, .tag, .supply p), .total"))
    == ["1", "Aldery Flowline Slim", "2 knock-on changes", "34 days of supply", "$9,192.25"]
  expect tab.texts(css(".chain:first-child :is(h4, .words p)"))[..3] == [
    "Intensive care, Emergency",
    "Aldery Snap Holder changes to Corvane Wide-Jaw Holder",
    "Aldery Dovetail Clamp changes to Brack Screw Clamp",
  ]
  for target in ["Draft the comparison", "Copy as text"] { tab.click(target) }
  expect headings(tab).size == 3 and tab.is_visible("The draft is copied.")
  expect (tab.copied() else "").contains("""
    - Supply: 34 days
    - Order for 30 days: 28 cases of Aldery Flowline Slim
        5 boxes of Corvane Wide-Jaw Holder
        37 pieces of Brack Screw Clamp
    - Cost: $9,192.25
    - Cautions: None

    Option 2:
    """)
}

test "the finder and the draft can be drawn for every item in use" {
  set_time_limit(5m)
  tab = open_tab("/")
  for item in larkfield.items.filter(it => larkfield.use_of(it) > 0) {
    tab.visit("/?item={item.code}")
    expect tab.texts(css("h1")) == [item.name]
    shortlisted = tab.count(css(".candidate .supply"))
    expect shortlisted + tab.count(css(".ruled-out li")) == larkfield.items_of(item.kind).size - 1
    can_split = shortlisted >= 2 and larkfield.wards_using(item).size >= 2
    expect tab.count(css(".split-card")) == tab.count(css(".split-card .supply"))
    expect tab.is_visible("Split by ward") == can_split
    tab.click("Comparison")
    expect tab.is_visible("Split by ward") == can_split
    expect tab.count(css("th:not(:first-child)")) == min(shortlisted, 3)
  }
}

test "every screen fits a phone and a tablet" {
  set_time_limit(120s)
  tab = open_tab("/")
  for width in [360, 800] {
    tab.resize(width, 800)
    for screen in Screen.all {
      tab.click(screen.label)
      expect not tab.overflows_horizontally(css("html"))
    }
  }
}

test "the opened split and its column fit a phone" {
  set_time_limit(120s)
  tab = open_tab("/")
  tab.resize(360, 800)
  tab.click("Split by ward")
  expect not tab.overflows_horizontally(css("html"))
  tab.click("Draft the comparison")
  expect not tab.overflows_horizontally(css(".memo > div:nth-of-type(1) tbody tr:first-child"))
}

test "the note on what came off a need leaves room for the rest of the order" {
  set_time_limit(120s)
  tab = open_tab("/")
  tab.click("Use up what's left first")
  for width in [360, 1090] {
    tab.resize(width, 800)
    expect not tab.overflows_horizontally(css("html"))
    expect not tab.overflows_horizontally(css(".detail :has(> table)"))
  }
}

test "clicking and typing at random breaks nothing" {
  set_time_limit(120s)
  open_tab("/").run_random_steps(80)
}
