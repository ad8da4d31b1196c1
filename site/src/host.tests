// Steps that the page tests share.
import test_tabs { BrowserTab }

pub fn add_act(tab: BrowserTab, spanish: Str, english: Str, minutes: Str) {
  tab.type("Act in Spanish", spanish)
  tab.type("Act in English", english)
  tab.type("Minutes", minutes)
  tab.click("Add act")
}
