import test_tabs { BrowserTab, css, open_tab, wait }
import ./steps { headings }

with test_tabs

fn topic_row(tab: BrowserTab, number: Int) -> List<Text> {
  tab.texts(css("tr:nth-child({number}) li"))
}

test "the draft starts with the top three, side by side" {
  tab = open_tab("/")
  tab.click("Draft the comparison")
  expect headings(tab) == [
    "Aldery Flowline Slim (TUB-110)",
    "Pellam Steadydrip (TUB-300)",
    "Corvane Clearway (TUB-200)",
  ]
  expect topic_row(tab, 4) == ["180 cm (differs)", "250 cm (differs)", "230 cm"]
  expect topic_row(tab, 13) == ["34 days", "18 days, limited by the port cap", "65 days"]

  // The last is 44 × $196.80 + 9 × $92 + 37 × $11.25 + 32 × $43.50 + 4 × $125.
  expect topic_row(tab, 15) == ["$9,192.25", "$10,941.00", "$11,795.45"]
  expect tab.count(css(".boxes li")) == 4
}

test "options keep the shortlist's order, and a fourth starts a second table" {
  tab = open_tab("/?view=comparison")
  for name in ["Ostrel Monoline", "Norwick Infusa", "Pellam Steadydrip"] { tab.click(name) }
  expect tab.count(css("table")) == 2
  expect topic_row(tab, 13)
    == ["34 days", "65 days", "45 days, and may shrink", "85 days, and may shrink"]
}

test "a ticked candidate leaves the draft once it's ruled out" {
  tab = open_tab("/?view=comparison")
  tab.click("Norwick Infusa")
  tab.click("Finder")
  tab.click("Length: 230 cm")
  tab.click("Comparison")
  expect headings(tab) == ["Corvane Clearway (TUB-200)", "Norwick Infusa (TUB-400)"]
}

test "the note is kept for its own item, and is copied with the draft" {
  tab = open_tab("/?item=LIN-100&view=comparison")
  tab.type("Note to clinical staff", "By Friday, please.")
  tab.reload()
  expect tab.texts(css(".note")) == ["From the buyer: By Friday, please."]
  tab.click("Copy as text")
  copied = tab.copied() else ""
  expect copied.contains("By Friday, please.\n\nOption 1: Brack Softliner Gel (LIN-110)")
  tab.visit("/?item=TUB-100&view=comparison")
  expect tab.value("Note to clinical staff") == ""
}

test "copying the draft says that it's done" {
  tab = open_tab("/?view=comparison")
  tab.click("Copy as text")
  expect tab.is_visible("The draft is copied.")
}

test "there's nothing to print or copy without an option" {
  tab = open_tab("/?item=SYR-100&view=comparison")
  for name in ["Pellam Feedwell 60", "Ostrel Bolus 60"] { tab.click(name) }
  expect tab.is_visible("Tick at least one stand-in to draft a comparison.")
  expect tab.is_disabled("Print") and tab.is_disabled("Copy as text")
  tab.visit("/?item=EXT-20&view=comparison")
  tab.click("Back to the finder")
  expect tab.texts(css("h1")) == ["Norwick Amber Extension"]
}

test "a draft that's started from a candidate includes it" {
  tab = open_tab("/")
  tab.click("Ostrel Monoline")
  tab.click("Draft the comparison")
  expect headings(tab)[3..] == ["Ostrel Monoline (TUB-500)"]
}

test "a draft that's left open overnight has the new day's date" {
  tab = open_tab("/?view=comparison")
  yesterday = tab.texts(css(".eyebrow"))
  wait(25h)
  expect tab.texts(css(".eyebrow")) != yesterday
}

test "however long a draft has been open, it reads as one that's just been opened" {
  set_time_limit(120s)
  tab = open_tab("/?view=comparison")
  for time in [5h, 11h, 11h, 72h] {
    wait(time)
    fresh = open_tab("/?view=comparison")
    expect tab.texts(css(".memo")) == fresh.texts(css(".memo"))
    fresh.close()
  }
}
