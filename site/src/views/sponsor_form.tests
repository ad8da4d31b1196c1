import test_tabs { BrowserTab, css, open_tab }
import ../host {
  add_act, add_sponsor, go_to, mark_again, names_on, only_sponsor, open_program, open_sample,
  open_with_one_sponsor, read_next_card, saved_dance, sponsor_cells, type_over, warned_as_leaving,
}
import ../sample_ids { ortega_luna }

with test_tabs

// Trimming, squeezing, recasing, normalizing, escaping or shortening would each change one of
// these.
const awkward_names: List<Text> = [
  "  Familia   Peña\u{a0}Ruiz ",
  "ma. DE la o",
  "Nu\u{301}n\u{303}ez y Núñez",
  "D’Ávila O'Brien-Ⅲ 🌹",
  `<i>"El Güero"</i> &amp; {hijos} \n`,
  "Los Bañuelos".repeat(9),
]

fn saved_names(tab: BrowserTab) -> List<Text> {
  saved_dance(tab).sponsors.values().filter_map(sponsor => sponsor.name)
}

fn add_names(names: [Text]) -> BrowserTab {
  tab = open_program()
  go_to(tab, "Padrinos")
  for name in names {
    tab.click("Add padrino")
    tab.paste("Name, as you'll say it", name)
    tab.click("Save padrino")
  }

  go_to(tab, "Tonight")
  tab
}

fn rename(tab: BrowserTab, from: Str, to: Str) {
  type_over(tab, from, to)
  go_to(tab, "Tonight")
}

test "a new name is saved exactly as it's typed" {
  expect saved_names(add_names(awkward_names)) == awkward_names
}

test "a corrected name is saved exactly as it's typed, and so is one that's left alone" {
  set_time_limit(120s)
  name = each(awkward_names)
  tab = open_sample()
  type_over(tab, "Familia Ortega Luna", name)
  tab.click("It's a correction")
  expect saved_dance(tab).sponsors[ortega_luna].name == name
  corrected = saved_dance(tab)
  tab.click(css("tbody tr:first-child .row-buttons button:first-child"))
  expect tab.value("Name, as you'll say it") == name
  tab.click("Save padrino")
  expect saved_dance(tab) == corrected
}

// A test reads any run of spaces as one plain space, so the first name is left to the next test.
test "a card shows a name with its own letters and marks" {
  expect read_next_card(add_names(awkward_names[1..])) == awkward_names[1..]
}

test "a card shows a name with its own spaces, which here push it onto a second line" {
  tab = add_names(["A B", "C{" ".repeat(200)}D"])
  tab.click("Read this card")
  for language in ["es", "en"] {
    boxes = tab.bounding_boxes(css("dialog [lang={language}] .name"))
    expect boxes[1].height > 1.9 * boxes[0].height
  }
}

test "correcting the name of a family that's leaving keeps its warning" {
  tab = open_sample()
  mark_again(tab, "In the hall: Familia Núñez Peña", "Leaving")
  rename(tab, "Familia Núñez Peña", "Familia Nuñes Peña")
  expect warned_as_leaving(tab)
    == ["Familia Nuñes Peña · leaving now", "Doña Cuca Saldívar · leaves at 7:45 PM"]
}

test "correcting the name of a family that has left keeps it for the last card" {
  tab = open_sample()
  mark_again(tab, "In the hall: Carnicería El Torito", "Has left")
  rename(tab, "Carnicería El Torito", "Carnicería El Toro")
  expect names_on(tab, ".next-card") == ["Doña Cuca Saldívar", "Don Chuy y doña Lupe"]
  expect tab.texts(css(".entry:last-child .missing .name")).has("Carnicería El Toro")
}

test "a padrino with a moment but no words for their gift is thanked at that moment" {
  tab = open_sample()
  add_sponsor(tab, "Tío Beto", "", "", "Dinner and mariachi")
  tab.click("Check in Tío Beto")
  expect saved_dance(tab).sponsors.values().last()?.gifts.size == 1
  expect names_on(tab, ".next-card").has("Tío Beto")
  expect tab.is_visible("Por su apoyo, gracias a")
}

test "whichever parts of a gift are filled in, the form opens again just as it was saved" {
  set_time_limit(120s)
  tab = open_program()
  add_act(tab, "La cena", "Dinner", "45")
  go_to(tab, "Padrinos")
  (spanish, english) = (each("el pastel", ""), each("the cake", ""))
  (moment, act_number) = each(("Dinner", "0"), ("All evening", ""))
  add_sponsor(tab, "Ruiz", spanish, english, moment)
  tab.click("Edit Ruiz")
  expect (tab.value("Gift in Spanish"), tab.value("Gift in English")) == (spanish, english)
  expect tab.value(css("dialog select")) == act_number
}

test "correcting a name keeps the family in the hall, with its leaving time" {
  tab = open_sample()
  go_to(tab, "Padrinos")
  tab.click("Edit Doña Cuca Saldívar")
  tab.type("Name, as you'll say it", "Doña Cuca Zaldívar")
  tab.click("Save padrino")
  expect warned_as_leaving(tab) == ["Doña Cuca Zaldívar · leaves at 7:45 PM"]
}

test "a form that's canceled, or has no name, saves nothing" {
  tab = open_with_one_sponsor()
  add_sponsor(tab, each("", "  "), "el pan", "the bread", "Dinner")
  tab.click("Cancel")
  tab.click("Edit Familia Peña")
  tab.click("Keep this donor anonymous")
  tab.click("Remove gift 1")
  tab.click("Cancel")
  expect sponsor_cells(tab) == ["Familia Peña", "the birria", "Dinner", "Not yet"]
}

test "an open form doesn't drop a gift that another tab has added" {
  tab = open_with_one_sponsor()
  tab.click("Edit Familia Peña")
  other = open_tab("/")
  add_sponsor(other, "Familia Peña", "el pan", "the bread", "All evening")
  other.click("Add the gift to them")
  tab.click("Save padrino")
  expect saved_dance(tab).sponsors[only_sponsor].gifts.size == 2
  expect tab.has_text(css("dialog [role=alert]"), "Nothing was saved")
}
