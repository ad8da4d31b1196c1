// Steps that the page tests share.
import test_tabs { BrowserTab, css, open_tab, role, wait }

pub fn add_act(tab: BrowserTab, spanish: Str, english: Str, minutes: Str) {
  tab.type("Act in Spanish", spanish)
  tab.type("Act in English", english)
  tab.type("Minutes", minutes)
  tab.click("Add act")
}

pub fn go_to(tab: BrowserTab, screen: Str) { tab.click(role(:tab, screen)) }

pub fn add_sponsor(tab: BrowserTab, name: Str, spanish: Str, english: Str, moment: Str) {
  tab.click("Add padrino")
  tab.type("Name, as you'll say it", name)
  tab.type("Gift in Spanish", spanish)
  tab.type("Gift in English", english)
  tab.type(css("dialog select"), moment)
  tab.click("Save padrino")
}

pub fn open_sample() -> BrowserTab {
  tab = open_tab("/")
  tab.click("Try a sample dance")
  tab
}

pub fn open_program() -> BrowserTab {
  tab = open_tab("/")
  tab.click("Plan my dance")
  tab
}

// The names on the card that's inside `place`, which have to be the same in both languages.
pub fn names_on(tab: BrowserTab, place: Str) -> List<Text> {
  spanish = tab.texts(css("{place} [lang=es] .name"))
  expect tab.texts(css("{place} [lang=en] .name")) == spanish
  spanish
}

// Finishes the card in hand, and returns the names on it.
pub fn finish_card(tab: BrowserTab) -> List<Text> {
  names = names_on(tab, "dialog")
  wait(1s)
  tab.click("I've read it")
  wait(1s)
  names
}

pub fn read_next_card(tab: BrowserTab) -> List<Text> {
  tab.click("Read this card")
  finish_card(tab)
}
