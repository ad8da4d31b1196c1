import test_tabs { css, open_tab, wait }
import ../host { finish_card, names_on, open_sample, read_next_card }

with test_tabs

const at_dinner: List<Text> = ["Doña Cuca Saldívar", "Don Chuy y doña Lupe", "Carnicería El Torito"]

test "a card that's put down thanks nobody" {
  tab = open_sample()
  tab.click("Read this card")
  expect tab.is_disabled("I've read it")
  wait(1s)
  if each(true, false) { tab.click("I didn't read it") } else { tab.press("escape") }
  expect read_next_card(tab) == at_dinner
}

test "a reload keeps the card in hand, and the cards that were read" {
  tab = open_sample()
  tab.click("Read this card")
  tab.reload()
  expect finish_card(tab) == at_dinner
  tab.reload()
  expect read_next_card(tab) == ["Florería Azucena"]
}

test "two tabs can't both thank the same family" {
  tab = open_sample()
  other = open_tab("/")
  tab.click("Read this card")
  other.click("Fill a pause")
  expect finish_card(other) == at_dinner[..1]
  expect tab.is_visible("This card is out of date, because of a change in another tab.")
  tab.click("Go back")
  expect read_next_card(tab) == at_dinner[1..]
}

test "the evening goes on when the browser has no room to save it" {
  tab = open_sample()
  tab.set_storage_full(true)
  expect read_next_card(tab) == at_dinner
  expect read_next_card(tab) == ["Florería Azucena"]
  expect read_next_card(tab) == ["Kevin & Itzel O'Brien"]
}

test "the page is covered for a moment after a card, against a second tap" {
  tab = open_sample()
  tab.resize(390, 800)
  tab.click("Read this card")
  wait(1s)
  tab.click("I've read it")
  curtain = tab.bounding_box(css(".curtain"))
  expect (curtain.width, curtain.height) == (390.0, 800.0)
  wait(1s)
  expect tab.count(css(".curtain")) == 0
}
