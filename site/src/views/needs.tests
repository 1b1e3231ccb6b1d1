// What the buyer is told of a number that's refused.
import test_tabs { BrowserTab, css, open_tab, role }
import ./steps { enter }

with test_tabs

fn messages(tab: BrowserTab) -> Text { tab.texts(role(:alert)).join(" ") }

test "refused days say what's allowed, and the order stays as it was" {
  tab = open_tab("/")
  for text in ["400", "0", "2.5", "abc"] {
    enter(tab, "days", text)
    expect messages(tab).contains("a whole number from 1 to 365")
    expect tab.value("days") == "30" and tab.is_visible("Order for 30 days, in whole packs")
    tab.click("Dismiss")
    expect messages(tab) == ""
  }
}

test "a refused count says what's allowed, and the shelf stays as it was" {
  tab = open_tab("/")
  for (field, text) in [("cases", "2.5"), ("boxes", "-1"), ("pieces", "1000000")] {
    enter(tab, field, text)
    expect messages(tab).contains("a whole number from 0 to 999,999")
    expect tab.texts(css(".left b")) == ["735 pieces, or 5 days"]
    tab.click("Dismiss")
  }

  enter(tab, "cases", "1,000")
  enter(tab, "boxes", "")
  expect tab.texts(css(".left b")) == ["100,010 pieces, or 714 days"] and messages(tab) == ""
}
