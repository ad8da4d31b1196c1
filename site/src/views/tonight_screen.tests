import test_tabs { css }
import ../host { open_sample }

with test_tabs

test "the sample's next card is shown in both languages" {
  tab = open_sample()
  expect tab.texts(css(".next-card [lang=es] p")) == [
    "Nuestra gente nunca se olvida de su pueblo.",
    "Por la banda, gracias a",
    "Doña Cuca Saldívar",
    "Por la birria, gracias a",
    "Don Chuy y doña Lupe",
    "Carnicería El Torito",
    "¡Gracias de todo corazón!",
    "Y ahora: La cena con mariachi",
  ]
  expect tab.texts(css(".next-card [lang=en] p")) == [
    "Our people never forget their hometown.",
    "For the band, we thank",
    "Doña Cuca Saldívar",
    "For the birria, we thank",
    "Don Chuy y doña Lupe",
    "Carnicería El Torito",
    "Thank you, from the bottom of our hearts!",
    "And now: Dinner and mariachi",
  ]
}

test "leaving the sample gives an empty program" {
  tab = open_sample()
  tab.click("Start my own")
  tab.click("Erase the sample")
  expect tab.is_visible("No acts yet. Add them in the order that they'll happen.")
}
