// The shelf count and the days, and what the buyer is told of a number that's refused.
import test_tabs { BrowserTab, css, open_tab, role }
import ./steps { enter }

with test_tabs

fn messages(tab: BrowserTab) -> Text { tab.texts(role(:alert)).join(" ") }

test "a shelf count is kept as it was typed, for that item alone" {
  tab = open_tab("/")
  expect ["cases", "boxes", "pieces"].map(field => tab.value(field)) == ["7", "1", "10"]
  enter(tab, "boxes", "9")
  enter(tab, "cases", "")
  tab.reload()
  expect ["cases", "boxes", "pieces"].map(field => tab.value(field)) == ["0", "9", "10"]
  expect tab.texts(css(".left b")) == ["235 pieces, or 1 day"]
  tab.click("Suction liner")
  expect tab.texts(css(".left b")) == ["380 pieces, or 9 days"]
}

test "a number that makes no sense changes nothing" {
  tab = open_tab("/")
  for text in ["-1", "2.5", "lots", "99999999999999999999"] {
    enter(tab, "cases", text)
    enter(tab, "days", text)
  }

  for text in ["", "0", "366"] { enter(tab, "days", text) }
  expect (tab.value("cases"), tab.value("days")) == ("7", "30")
  expect tab.texts(css(".left b, .total")) == ["735 pieces, or 5 days", "$9,192.25"]
}

test "refused days say what's allowed, and the order stays as it was" {
  tab = open_tab("/")
  expect tab.is_visible("From 1 to 365")
  for text in ["400", "0", "2.5", "abc"] {
    enter(tab, "days", text)
    expect messages(tab).contains("a whole number from 1 to 365")
    expect tab.value("days") == "30" and tab.is_visible("Order for 30 days, in whole packs")
    tab.click("Dismiss")
    expect messages(tab) == ""
  }
}

test "a refused count says what's allowed, and the shelf stays as it was" {
  tab = open_tab("/")
  for (field, text) in [("cases", "2.5"), ("boxes", "-1"), ("pieces", "1000000")] {
    enter(tab, field, text)
    expect messages(tab).contains("a whole number from 0 to 999,999")
    expect tab.texts(css(".left b")) == ["735 pieces, or 5 days"]
    tab.click("Dismiss")
  }

  enter(tab, "cases", "1,000")
  enter(tab, "boxes", "")
  expect tab.texts(css(".left b")) == ["100,010 pieces, or 714 days"] and messages(tab) == ""
}

// The limits are read from the message, so a field can't name any but those that it keeps to.
test "every field for a number names its true limits, whatever it refuses" {
  set_time_limit(120s)
  tab = open_tab("/")
  fields = tab.texts(css("label:has(input[inputmode=numeric])"))
  expect fields.size == tab.count(css("input:is([inputmode], [type=number])")) and fields.size > 0
  for field in fields {
    enter(tab, field, "none")
    message = messages(tab)
    tab.click("Dismiss")
    expect message.starts_with("{field}: ") and message.contains("a whole number from ")
    [low, high] = message
        .replace(",", "")
        .replace(".", " ")
        .words()
        .list()
        .filter_map(it => it.to_int())
      else panic("it names two limits")
    for number in [low, high] {
      enter(tab, field, "{number}")
      expect messages(tab) == ""
    }

    for text in ["{low - 1}", "{high + 1}", "{low}.5", "1e1", "99999999999999999999"] {
      enter(tab, field, text)
      expect messages(tab) == message and tab.value(field) == "{high}"
      tab.click("Dismiss")
    }
  }
}

test "the message outlasts a click that leaves the finder, and is in sight on a phone" {
  set_time_limit(120s)
  tab = open_tab("/")
  tab.resize(360, 700)
  tab.type("days", "400")
  tab.click("Comparison")
  expect messages(tab) == "days: Enter a whole number from 1 to 365. Dismiss"
  (message, navigation) = (tab.bounding_box(role(:alert)), tab.bounding_box(css("nav")))
  expect message.y > 0 and message.y + message.height < navigation.y
}
