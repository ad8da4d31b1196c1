// A night with breaks, as the host sees it.
import test_tabs { css }
import ./host { go_to, open_sample, read_next_card, set_breaks }

with test_tabs

test "the sample's latecomers are thanked in the band's first break" {
  set_time_limit(120s)
  tab = open_sample()
  set_breaks(tab, "Dancing with the band", "3")
  go_to(tab, "Tonight")
  expect tab.texts(css(".entry time"))[5..]
    == ["9:15 PM", "9:45 PM", "10:15 PM", "10:45 PM", "11:15 PM"]
  expect tab.texts(css(".entry h3"))[5..] == [
    "Dancing with the band",
    "Dancing with the band · break 1 of 3",
    "Dancing with the band · break 2 of 3",
    "Dancing with the band · break 3 of 3",
    "The last card",
  ]
  expect read_next_card(tab)
    == ["Doña Cuca Saldívar", "Don Chuy y doña Lupe", "Carnicería El Torito"]
  expect read_next_card(tab) == ["Florería Azucena"]
  expect read_next_card(tab) == ["Kevin & Itzel O'Brien"]
  expect read_next_card(tab) == ["Familia Núñez Peña"]

  latecomers: List<Text> = ["Dr. Efraín Quiñones", "Familia Villagrana", "Taller Argüelles"]
  for name in latecomers { tab.click("Check in {name}") }
  ending: List<Text> = [
    "Seguimos con: El baile con la banda",
    "We continue with: Dancing with the band",
  ]
  expect tab.texts(css(".next-card .ending")) == ending
  expect read_next_card(tab).sorted() == latecomers
  for _ in 2..=3 {
    expect tab.texts(css(".next-card .card-face p")) == ending
    _ = read_next_card(tab)
  }

  expect tab.texts(css(".next-card [lang=en] p"))[1]
    == "We send a hug to those who aren't in the hall."
  expect read_next_card(tab) == ["Los hermanos Bañuelos", "Familia de la Torre"]
  expect tab.texts(css(".finale p")) == ["16 padrinos, 10 cards, and nobody twice."]
}
