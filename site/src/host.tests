// Steps that the page tests share.
import test_tabs { BrowserTab, css, role }

pub fn add_act(tab: BrowserTab, spanish: Str, english: Str, minutes: Str) {
  tab.type("Act in Spanish", spanish)
  tab.type("Act in English", english)
  tab.type("Minutes", minutes)
  tab.click("Add act")
}

pub fn go_to(tab: BrowserTab, screen: Str) { tab.click(role(:tab, screen)) }

pub fn add_sponsor(tab: BrowserTab, name: Str, spanish: Str, english: Str, moment: Str) {
  tab.click("Add padrino")
  tab.type("Name, as you'll say it", name)
  tab.type("Gift in Spanish", spanish)
  tab.type("Gift in English", english)
  tab.type(css("dialog select"), moment)
  tab.click("Save padrino")
}
