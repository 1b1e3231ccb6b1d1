import test_tabs { css, open_tab, wait }

with test_tabs

test "the catalog shows an item's stock in its own packs, and leads to its stand-ins" {
  tab = open_tab("/?view=catalog")
  tab.type("Search", "CAP-15")
  wait(1s)
  expect tab.texts(css("td:nth-child(3), td:nth-child(5)")) == ["160 a day", "19"]
  expect tab.texts(css("td:not(:first-child) .two-lines > *"))
    == ["3,100", "2 cases + 3 boxes + 100 pieces", "90 boxes of 200", "$52.00 a box, in 3 days"]
  tab.click("Aldery Swab Cap")
  expect tab.texts(css(".candidate .name")) == ["Corvane Scrub Cap"]
}

test "starting over erases what was entered, but only once it's confirmed" {
  tab = open_tab("/")
  tab.click("Length: 230 cm")
  for answer in ["Cancel", "Erase"] {
    tab.click("Catalog")
    tab.click("Start over")
    tab.click(answer)
    tab.click("Finder")
    expect tab.is_checked("Length: 230 cm") == (answer == "Cancel")
  }
}
