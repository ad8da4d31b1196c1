// Steps that the page tests share.
import json
import test_tabs { BrowserTab, css, open_tab, role, wait }
import ./rules/evening { Evening }
import ./rules/sponsors { SponsorId }
import ./state { Saved }

pub fn add_act(tab: BrowserTab, spanish: Str, english: Str, minutes: Str) {
  tab.type("Act in Spanish", spanish)
  tab.type("Act in English", english)
  tab.type("Minutes", minutes)
  tab.click("Add act")
}

pub fn set_breaks(tab: BrowserTab, act: Str, breaks: Str) {
  go_to(tab, "Program")
  tab.click("Edit {act}")
  tab.type(css("dialog .breaks input"), breaks)
  tab.click("Save act")
}

pub fn go_to(tab: BrowserTab, screen: Str) { tab.click(role(:tab, screen)) }

pub fn add_sponsor(tab: BrowserTab, name: Str, spanish: Str, english: Str, moment: Str) {
  tab.click("Add padrino")
  tab.type("Name, as you'll say it", name)
  tab.type("Gift in Spanish", spanish)
  tab.type("Gift in English", english)
  tab.type(css("dialog select"), moment)
  tab.click("Save padrino")
}

pub fn type_over(tab: BrowserTab, from: Str, to: Str) {
  go_to(tab, "Padrinos")
  tab.click("Edit {from}")
  tab.type("Name, as you'll say it", to)
  tab.click("Save padrino")
}

pub fn give_note(tab: BrowserTab, name: Str, note: Str) {
  go_to(tab, "Padrinos")
  tab.click("Edit {name}")
  tab.type("How to say it", note)
  tab.click("Save padrino")
}

pub fn withhold(tab: BrowserTab, name: Str) {
  go_to(tab, "Padrinos")
  tab.click("Edit {name}")
  save_as_anonymous(tab)
}

// For a form that's already open.
pub fn save_as_anonymous(tab: BrowserTab) {
  tab.click("Keep this donor anonymous")
  tab.click("Save padrino")
}

// Changes how a family is marked at the door, where `marked` is as in "In the hall: Ruiz".
pub fn mark_again(tab: BrowserTab, marked: Str, choice: Str) {
  tab.click(marked)
  tab.click(role(:menuitemradio, choice))
}

pub fn choose_from_menu(tab: BrowserTab, item: Str) {
  tab.click("More")
  tab.click(item)
}

// This leaves the dialog open.
pub fn download_copy(tab: BrowserTab) -> List<u8> {
  choose_from_menu(tab, "Back up, or move to another device")
  tab.click("Download a copy")
  tab.downloads()[0].body
}

// This stops before she agrees to replace the dance.
pub fn open_copy(tab: BrowserTab, contents: [u8]) {
  choose_from_menu(tab, "Back up, or move to another device")
  tab.add_file("padrinos.json", "application/json", contents)
  tab.type(css("input[type=file]"), "padrinos.json")
}

// Drags with a mouse, from a point of the target.
pub fn drag_down(tab: BrowserTab, target: Str, x: F64, y: F64, distance: F64) {
  tab.point_at(target, x, y)
  tab.pointer_down()
  for part in [0.5, 1.0] {
    tab.point_at(target, x, y + part * distance)
    wait(100ms)
  }

  tab.pointer_up()
  wait(1s)
}

pub fn warned_as_leaving(tab: BrowserTab) -> List<Text> { tab.texts(css(".leaving-warning li")) }

// Both notices, and then the target, are wholly in a window of this height, and none covers
// another.
pub fn expect_below_notices(tab: BrowserTab, target: Str, height: Int) {
  var top = 0.0
  for part in [css(".break-notice"), css(".leaving-warning"), Text(target)] {
    box = tab.bounding_box(part)
    expect top <= box.y
    top = box.y + box.height
  }

  expect top <= F64(height)
}

pub fn open_sample() -> BrowserTab {
  tab = open_tab("/")
  tab.click("Try a sample dance")
  tab
}

pub fn open_program() -> BrowserTab {
  tab = open_tab("/")
  tab.click("Plan my dance")
  tab
}

pub fn open_with_one_sponsor() -> BrowserTab {
  tab = open_program()
  add_act(tab, "La cena", "Dinner", "45")
  go_to(tab, "Padrinos")
  add_sponsor(tab, "Familia Peña", "la birria", "the birria", "Dinner")
  tab
}

pub const only_sponsor = SponsorId(0)

pub fn open_dance(dance: Evening, is_sample: Bool = false) -> BrowserTab {
  tab = open_tab("/")
  store_dance(tab, dance, is_sample: is_sample)
  tab
}

// Saves a dance as another tab would. A tab that's frozen doesn't hear of it.
pub fn store_dance(
  tab: BrowserTab,
  dance: Evening,
  is_sample: Bool = false,
  is_heard: Bool = true,
) {
  store_text(tab, json.encode(Saved { dance, is_sample }), is_heard: is_heard)
}

// For a dance that's damaged, or from an older page.
pub fn store_text(tab: BrowserTab, text: Str, is_heard: Bool = true) {
  tab.store(:unsent, "dance", text, is_heard: is_heard)
}

pub fn saved_text(tab: BrowserTab) -> Text? { tab.stored(:unsent, "dance") }

// Unlike what a test reads from the screen, this has every space of a name.
pub fn saved_dance(tab: BrowserTab) -> Evening {
  text = saved_text(tab) else panic("nothing is saved")
  (json.try_decode<Saved>(text) else panic("what's saved can't be read")).dance
}

// Each note that's saved, after its padrino's name.
pub fn saved_notes(tab: BrowserTab) -> List<(Text?, Text)> {
  saved_dance(tab).sponsors.values().filter_map(sponsor => (sponsor.name, try sponsor.note))
}

// What the list of padrinos says, cell by cell.
pub fn sponsor_cells(tab: BrowserTab) -> List<Text> {
  tab.texts(css("tbody td")).filter(cell => cell != "")
}

// The names on the card that's inside `place`, which have to be the same in both languages.
pub fn names_on(tab: BrowserTab, place: Str) -> List<Text> {
  spanish = tab.texts(css("{place} [lang=es] .name"))
  expect tab.texts(css("{place} [lang=en] .name")) == spanish
  spanish
}

// Finishes the card in hand, and returns the names on it.
pub fn finish_card(tab: BrowserTab) -> List<Text> {
  names = names_on(tab, "dialog")
  wait(1s)
  tab.click("I've read it")
  wait(1s)
  names
}

pub fn read_next_card(tab: BrowserTab) -> List<Text> {
  tab.click("Read this card")
  finish_card(tab)
}

// Returns the names on each card, up to and including the last.
pub fn read_to_the_end(tab: BrowserTab) -> List<List<Text>> {
  go_to(tab, "Tonight")
  var cards = List<List<Text>>()
  while tab.is_visible("Read this card") { cards.push(read_next_card(tab)) }
  cards
}
