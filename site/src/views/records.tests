import test_tabs { css, open_tab }
import ./steps { record_check }

with test_tabs

test "the grids show each pair as it's recorded, and the rest as unknown" {
  tab = open_tab("/?view=records")
  tab.click("Heart monitoring")
  expect tab.texts(css(".fit-grid h2"))
    == ["ECG electrode and lead set", "Lead set and trunk cable"]
  snap_leads = tab.texts(css(".fit-grid:first-child td:nth-child(2)"))
  clip_leads = tab.texts(css(".fit-grid:first-child td:nth-child(3)"))
  expect snap_leads == ["Fits", "Fits", "Fits", "Doesn't fit", "Unknown"]
  expect clip_leads == ["Fits", "Unknown", "Fits", "Fits", "Unknown"]
}

test "a bench check overrules a data sheet until it's removed" {
  tab = open_tab("/?item=ELC-100&view=records")
  record_check(tab, "Tessaly Tracepad with Ostrel Snap Leads: Fits", false)
  expect tab.count(css(".fit small")) == 1
  tab.click("Tessaly Tracepad with Ostrel Snap Leads: Doesn't fit")
  tab.click("Remove check")
  expect tab.texts(css("dialog :is(.tag, .source)")) == ["Fits", "Source: Tessaly data sheet"]
}
