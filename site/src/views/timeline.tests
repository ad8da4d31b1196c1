import test_tabs { css, open_tab }
import ../host { finish_card, open_sample, read_next_card }

with test_tabs

test "every card is listed with its time and its names" {
  tab = open_sample()
  expect tab.texts(css(".entry time"))
    == ["7:00 PM", "7:10 PM", "7:35 PM", "8:25 PM", "8:55 PM", "9:15 PM", "11:15 PM"]
  expect tab.texts(css(".entry.read h3")) == ["The anthems", "The folk dancers"]
  expect tab.texts(css(".entry[aria-current] h3")) == ["Dinner and mariachi"]
  expect tab.texts(css(".entry:nth-child(4) .name")) == ["Florería Azucena", "Anonymous donor"]
  expect tab.count(css(".entry:last-child .missing")) == 5
  tab.click("Check in Familia de la Torre")
  expect tab.texts(css(".entry:nth-child(4) .name"))
    == ["Florería Azucena", "Familia de la Torre", "Anonymous donor"]
  expect tab.count(css(".entry:last-child .missing")) == 4
}

test "a card that's taken back comes up again" {
  tab = open_sample()
  names = read_next_card(tab)
  tab.click("Take back")
  tab.click("Yes, take it back")
  expect read_next_card(tab) == names
}

test "a card that another tab reads meanwhile isn't the one taken back" {
  tab = open_sample()
  tab.click("Take back")
  _ = read_next_card(open_tab("/"))
  tab.click("Yes, take it back")
  expect tab.count(css(".entry.read")) == 3
}

test "ending early still thanks everyone" {
  tab = open_sample()
  thanked = tab.texts(css(".entry.read .name"))
  tab.click("Skip to the last card")
  expect (thanked + finish_card(tab)).sorted() == tab.texts(css(".door .name")).sorted()
  expect tab.is_visible("Every padrino has been thanked.")
}
