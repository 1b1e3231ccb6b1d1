import test_tabs { css, open_tab, wait }

with test_tabs

test "the catalog shows an item's stock in its own packs, and leads to its stand-ins" {
  tab = open_tab("/?view=catalog")
  tab.type("Search", "CAP-15")
  wait(1s)
  expect tab.texts(css("td:nth-child(3), td:nth-child(5)")) == ["160 a day", "19"]
  expect tab.texts(css("td:not(:first-child) .two-lines > *"))
    == ["3,100", "2 cases + 3 boxes + 100 pieces", "90 boxes of 200", "$52.00 a box, in 3 days"]
  tab.click("Aldery Swab Cap")
  expect tab.texts(css(".candidate .name")) == ["Corvane Scrub Cap"]
}

test "sorting by the days left puts what's about to run out first" {
  tab = open_tab("/?view=catalog")
  tab.click("Days left")
  expect tab.texts(css(".row-link"))[..5] == [
    "Corvane Vacpouch 1000",
    "Norwick Entera 60",
    "Aldery Flowline 20",
    "Brack Softliner 1000",
    "Ostrel Cardiodot",
  ]
  expect tab.texts(css("td:nth-child(5)"))[..5] == ["0", "3", "5", "9", "10"]
  expect tab.texts(css("td:nth-child(6)"))[..5].map(text => text == "Out of stock")
    == [false, true, true, true, true]
}

test "starting over erases what was entered, but only once it's confirmed" {
  tab = open_tab("/")
  tab.click("Length: 230 cm")
  for answer in ["Cancel", "Erase"] {
    tab.click("Catalog")
    tab.click("Start over")
    tab.click(answer)
    tab.click("Finder")
    expect tab.is_checked("Length: 230 cm") == (answer == "Cancel")
  }
}
