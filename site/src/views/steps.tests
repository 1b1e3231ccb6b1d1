// Steps that several page tests share.
import test_tabs { BrowserTab }

pub fn record_check(tab: BrowserTab, button: Str, does_fit: Bool) {
  tab.click(button)
  tab.click(
    if does_fit { "I tried them, and they fit" } else { "I tried them, and they don't fit" }
  )
  tab.type("Checked by", "Ines")
  tab.click("Save check")
}
