import test_tabs { css, open_blank_tab, open_tab, wait }
import ../host {
  add_act, add_sponsor, finish_card, give_note, go_to, mark_again, names_on, open_sample,
  read_next_card, warned_as_leaving,
}

with test_tabs

test "a family joins the next card as it arrives, and comes off it if that was a slip" {
  tab = open_sample()
  expect tab.is_visible("10 of 15 in the hall")
  tab.type("Find a family", "banuelos ")
  expect tab.texts(css(".door .name")) == ["Los hermanos Bañuelos"]
  tab.click("Check in Los hermanos Bañuelos")
  expect tab.is_visible("11 of 15 in the hall")
  expect names_on(tab, ".next-card").has("Los hermanos Bañuelos")
  mark_again(tab, "In the hall: Los hermanos Bañuelos", each("Not here yet", "Has left"))
  expect tab.is_visible("10 of 15 in the hall")
  expect not names_on(tab, ".next-card").has("Los hermanos Bañuelos")
}

test "the door finds a name that's typed without its full stop, or without one of its surnames" {
  (typed, name) =
    each(("dr efrain", "Dr. Efraín Quiñones"), ("familia luna", "Familia Ortega Luna"))
  tab = open_sample()
  tab.type("Find a family", typed)
  expect tab.texts(css(".door .name")) == [name]
}

test "the door finds a family, and no other, by any two of its words, with any marks between" {
  set_time_limit(120s)
  tab = open_sample()
  for first in ["Kevin", "itzel", "BRIEN"] {
    for second in ["kev", "Ítzel", "obrien"] {
      for between in [" ", ",\u{a0} ", "’"] {
        tab.type("Find a family", "{first}{between}{second}")
        expect tab.texts(css(".door .name")) == ["Kevin & Itzel O'Brien"]
      }
    }

    tab.type("Find a family", "{first} Robles")
    expect tab.is_visible("Nobody on the list has that name.")
  }
}

test "the door finds a family by its note as it does by its name, or by a word of each" {
  tab = open_sample()
  give_note(tab, "Maestra Xóchitl Ibarra", "SOH-cheel")
  go_to(tab, "Tonight")
  for typed in ["cheel", "xochitl", "sohcheel", "CHÉEL, soh", "maestra cheel"] {
    tab.type("Find a family", typed)
    expect tab.texts(css(".door .name")) == ["Maestra Xóchitl Ibarra"]
  }

  for typed in ["cheel Robles", "ibarrasoh"] {
    tab.type("Find a family", typed)
    expect tab.is_visible("Nobody on the list has that name.")
  }
}

test "the warning names those who are leaving, until they've been thanked" {
  tab = open_sample()
  mark_again(tab, "In the hall: Familia Núñez Peña", "Leaving")
  mark_again(tab, "In the hall: Familia Ortega Luna", "Leaving")
  expect warned_as_leaving(tab)
    == ["Familia Núñez Peña · leaving now", "Doña Cuca Saldívar · leaves at 7:45 PM"]
  tab.click("Thank them now")
  expect finish_card(tab) == ["Familia Núñez Peña", "Doña Cuca Saldívar"]
  expect warned_as_leaving(tab).is_empty()
  expect tab.texts(css(".door li:has(.success) .name")) == [
    "Doña Cuca Saldívar",
    "Familia Núñez Peña",
    "Familia Ortega Luna",
    "Las primas Robles",
    "Maestra Xóchitl Ibarra",
    "Panadería La Espiga",
  ]
}

test "someone who arrives while a card is being read waits for the next one" {
  tab = open_sample()
  door = open_tab("/")
  tab.click("Read this card")
  door.click("Check in Los hermanos Bañuelos")
  expect not finish_card(tab).has("Los hermanos Bañuelos")
  expect read_next_card(tab) == ["Los hermanos Bañuelos", "Florería Azucena"]
}

test "the clock alone brings the warning on" {
  tab = open_blank_tab()
  tab.set_time_zone("America/Anchorage")  // A test's clock starts at midnight there.
  tab.visit("/")
  tab.click("Plan my dance")
  add_act(tab, "La cena", "Dinner", "10")
  add_act(tab, "El vals", "The waltz", "10")
  go_to(tab, "Tonight")
  tab.click("Add padrino")
  tab.type("Name, as you'll say it", "<b>tía</b> CHELO")
  tab.type("Leaving early? At what time", "00:40")
  tab.click("Save padrino")
  expect read_next_card(tab).is_empty()
  tab.click("Check in <b>tía</b> CHELO")
  wait(24m)
  expect warned_as_leaving(tab).is_empty()
  wait(90s)
  expect warned_as_leaving(tab) == ["<b>tía</b> CHELO · leaves at 12:40 AM"]
  expect read_next_card(tab) == ["<b>tía</b> CHELO"]
}

test "nobody can be added after the last card" {
  tab = open_sample()
  for _ in 0..5 { _ = read_next_card(tab) }
  add_sponsor(tab, "Tío Beto", "el hielo", "the ice", "All evening")
  expect tab.is_visible("The last card has been read. Take it back to add someone.")
}

test "a family that's added at the door is down for the last card until it's checked in" {
  tab = open_sample()
  add_sponsor(tab, "Familia Zamora", "el arroz", "the rice", "Dinner and mariachi")
  expect tab.is_visible("10 of 16 in the hall")
  expect tab.texts(css(".entry:last-child .missing")).has("Familia Zamora · not here")
  tab.click("Check in Familia Zamora")
  expect names_on(tab, ".next-card")
    == ["Doña Cuca Saldívar", "Familia Zamora", "Don Chuy y doña Lupe", "Carnicería El Torito"]
}
