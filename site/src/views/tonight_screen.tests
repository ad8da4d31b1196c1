import test_tabs { css, open_tab }
import ../host {
  add_act, add_sponsor, finish_card, go_to, names_on, open_program, open_sample, read_next_card,
  saved_dance, store_dance,
}
import ../rules/fixtures { three_acts }

with test_tabs

test "the sample's next card is shown in both languages" {
  tab = open_sample()
  expect tab.texts(css(".next-card [lang=es] p")) == [
    "Nuestra gente nunca se olvida de su pueblo.",
    "Por la banda, gracias a",
    "Doña Cuca Saldívar",
    "Por la birria, gracias a",
    "Don Chuy y doña Lupe",
    "Carnicería El Torito",
    "¡Gracias de todo corazón!",
    "Y ahora: La cena con mariachi",
  ]
  expect tab.texts(css(".next-card [lang=en] p")) == [
    "Our people never forget their hometown.",
    "For the band, we thank",
    "Doña Cuca Saldívar",
    "For the birria, we thank",
    "Don Chuy y doña Lupe",
    "Carnicería El Torito",
    "Thank you, from the bottom of our hearts!",
    "And now: Dinner and mariachi",
  ]
}

test "leaving the sample gives an empty program" {
  tab = open_sample()
  tab.click("Start my own")
  tab.click("Erase the sample")
  expect tab.is_visible("No acts yet. Add them in the order that they'll happen.")
}

test "leaving the sample spares a dance that another tab has begun meanwhile" {
  tab = open_sample()
  tab.click("Start my own")
  other = open_tab("/")
  other.click("Start my own")
  other.click("Erase the sample")
  add_act(other, "La cena", "Dinner", "45")
  tab.click("Erase the sample")
  expect tab.texts(css(".act strong")) == ["La cena"]
}

test "a tab that has slept through the planning doesn't put the sample in its place" {
  tab = open_tab("/")
  store_dance(tab, three_acts(), is_heard: false)
  tab.click("Try a sample dance")
  expect saved_dance(tab) == three_acts()
  expect tab.texts(css(".next-card h2")) == ["dinner"]
}

test "the sample is read to its end, with the absent on the last card" {
  tab = open_sample()
  expect read_next_card(tab)
    == ["Doña Cuca Saldívar", "Don Chuy y doña Lupe", "Carnicería El Torito"]
  expect tab.texts(css(".unnamed"))
    == ["alguien que prefiere no dar su nombre", "someone who prefers not to be named"]
  expect read_next_card(tab) == ["Florería Azucena"]
  expect read_next_card(tab) == ["Kevin & Itzel O'Brien"]
  expect read_next_card(tab) == ["Familia Núñez Peña"]
  expect tab.is_disabled("Fill a pause")
  expect read_next_card(tab) == [
    "Los hermanos Bañuelos",
    "Taller Argüelles",
    "Familia Villagrana",
    "Dr. Efraín Quiñones",
    "Familia de la Torre",
  ]
  expect tab.texts(css(".finale p")) == ["16 padrinos, 7 cards, and nobody twice."]
}

test "a pause takes its names off the next card, and doesn't move the program on" {
  tab = open_sample()
  tab.click("Fill a pause")
  expect finish_card(tab) == ["Doña Cuca Saldívar"]
  expect tab.texts(css(".next-card h2")) == ["Dinner and mariachi"]
  expect names_on(tab, ".next-card") == ["Don Chuy y doña Lupe", "Carnicería El Torito"]
}

test "the sample isn't offered in place of a dance that has only a name or a time so far" {
  tab = open_program()
  (field, typed) = each(("Association", "Club Jerez"), ("First act starts at", "20:30"))
  tab.type(field, typed)
  go_to(tab, "Tonight")
  expect not tab.is_visible("Try a sample dance")
}

test "the small dance in README.md runs as it's shown there" {
  tab = open_program()
  tab.type("Association", "Club Jerez")
  add_act(tab, "La cena", "Dinner", "60")
  tab.click("On to the padrinos")
  add_sponsor(tab, "Familia Ruiz", "las flores", "the flowers", "Dinner")
  add_sponsor(tab, "Tía Chelo", "el pastel", "the cake", "Dinner")
  tab.click("On to tonight")
  tab.click("Check in Familia Ruiz")
  expect tab.texts(css(".next-card [lang=en] p")) == [
    "Good evening! Club Jerez welcomes you.",
    "For the flowers, we thank",
    "Familia Ruiz",
    "A big round of applause, please!",
    "And now: Dinner",
  ]
  expect read_next_card(tab) == ["Familia Ruiz"]
  expect tab.texts(css(".next-card [lang=en] p")) == [
    "Before we say good night, we have some thanks to give.",
    "We send a hug to those who aren't in the hall.",
    "For the cake, we thank",
    "Tía Chelo",
    "Let's hear it for them!",
    "Thank you all for coming. Get home safely!",
  ]
  expect read_next_card(tab) == ["Tía Chelo"]
  expect tab.texts(css(".finale p")) == ["2 padrinos, 2 cards, and nobody twice."]
}
