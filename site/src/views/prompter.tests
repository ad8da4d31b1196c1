import test_tabs { css, open_tab, wait }
import ../host {
  finish_card, go_to, mark_again, names_on, open_sample, read_next_card, saved_dance, store_dance,
}
import ../other_tab { Meddling, meddle }
import ../sample_ids { butcher, de_la_torre, dona_cuca }

with test_tabs

const at_dinner: List<Text> = ["Doña Cuca Saldívar", "Don Chuy y doña Lupe", "Carnicería El Torito"]

test "a card that's put down thanks nobody" {
  tab = open_sample()
  tab.click("Read this card")
  expect tab.is_disabled("I've read it")
  wait(1s)
  if each(true, false) { tab.click("I didn't read it") } else { tab.press("escape") }
  expect read_next_card(tab) == at_dinner
}

test "a reload keeps the card in hand, and the cards that were read" {
  tab = open_sample()
  tab.click("Read this card")
  tab.reload()
  expect finish_card(tab) == at_dinner
  tab.reload()
  expect read_next_card(tab) == ["Florería Azucena"]
}

test "two tabs can't both thank the same family" {
  tab = open_sample()
  other = open_tab("/")
  tab.click("Read this card")
  other.click("Fill a pause")
  expect finish_card(other) == at_dinner[..1]
  expect tab.is_visible("This card is out of date, because of a change in another tab.")
  tab.click("Go back")
  expect read_next_card(tab) == at_dinner[1..]
}

test "a tab that missed another's card can't thank its family again" {
  tab = open_sample()
  var elsewhere = saved_dance(tab)
  expect planner.pause_card(elsewhere, 0) is some(card) and elsewhere.record(card, 0)
  tab.click("Read this card")
  store_dance(tab, elsewhere, is_sample: true, is_heard: false)
  wait(1s)
  tab.click("I've read it")
  expect saved_dance(tab) == elsewhere
  expect tab.is_visible("This card is out of date, because of a change in another tab.")
}

test "a family that leaves while its card is in hand goes to the last card" {
  tab = open_sample()
  tab.click("Read this card")
  mark_again(open_tab("/"), "In the hall: Doña Cuca Saldívar", "Has left")
  tab.click("Go back")
  expect read_next_card(tab) == at_dinner[1..]
  expect tab.texts(css(".entry:last-child .missing .name")).has("Doña Cuca Saldívar")
}

test "the evening goes on when the browser has no room to save it" {
  tab = open_sample()
  tab.set_storage_full(true)
  expect read_next_card(tab) == at_dinner
  expect read_next_card(tab) == ["Florería Azucena"]
  expect read_next_card(tab) == ["Kevin & Itzel O'Brien"]
}

test "the page is covered for a moment after a card, against a second tap" {
  tab = open_sample()
  tab.resize(390, 800)
  tab.click("Read this card")
  wait(1s)
  tab.click("I've read it")
  curtain = tab.bounding_box(css(".curtain"))
  expect (curtain.width, curtain.height) == (390.0, 800.0)
  wait(1s)
  expect tab.count(css(".curtain")) == 0
}

test "an arrival doesn't move a name up the last card while it's being read" {
  tab = open_sample()
  tab.click("Skip to the last card")
  picked_up = names_on(tab, "dialog")
  open_tab("/").click("Check in Familia de la Torre")
  expect finish_card(tab) == picked_up
}

test "a donor who's given a name while their card is in hand is thanked by that name" {
  tab = open_sample()
  _ = read_next_card(tab)
  tab.click("Read this card")
  other = open_tab("/")
  go_to(other, "Padrinos")
  other.click("Edit Anonymous donor")
  other.click("Keep this donor anonymous")
  other.type("Name, as you'll say it", "Joyería Luz")
  other.click("Save padrino")
  go_to(other, "Tonight")
  other.click("Check in Joyería Luz")
  expect tab.is_visible("This card is out of date, because of a change in another tab.")
  tab.click("Go back")
  expect read_next_card(tab) == ["Joyería Luz", "Florería Azucena"]
}

test "whatever another tab does, a card keeps its words, or else it can't be recorded" {
  set_time_limit(240s)
  (button, id) = each(
    ("Read this card", butcher),
    ("Fill a pause", dona_cuca),
    ("Skip to the last card", butcher),
    ("Skip to the last card", de_la_torre),
  )
  meddling = each(Meddling.all)
  tab = open_sample()
  tab.click(button)
  picked_up = tab.texts(css("dialog .words p"))
  wait(1s)
  is_heard = each(true, false)
  dance = meddle(tab, meddling, id, is_heard)

  // Comings and goings only spoil a card that would then thank an empty chair. Notes spoil none.
  if meddling is :arrival | :new_note
      or (meddling is :departure and button == "Skip to the last card") {
    expect tab.texts(css("dialog .words p")) == picked_up
    tab.click("I've read it")
    expect saved_dance(tab).readings.size == dance.readings.size + 1
  } else {
    if not is_heard { tab.click("I've read it") }
    expect tab.is_visible("This card is out of date, because of a change in another tab.")
    expect saved_dance(tab) == dance
  }
}
