// Entering a name that's already on the list.
import test_tabs { BrowserTab, css }
import ../host {
  add_sponsor, open_dance, open_sample, open_with_one_sponsor, read_next_card, saved_dance,
  sponsor_cells, type_over, warned_as_leaving,
}
import ../other_tab { read_card_elsewhere }
import ../rules/evening { Card }
import ../rules/fixtures { family, three_acts }
import ../rules/sponsors { Gift, Sponsor, SponsorId }
import ../rules/words { Words }
import ../sample_ids { butcher, ortega_luna }

with test_tabs

const waiting = "Not thanked yet."
const unannounced = "Already thanked, so the new gift won't be announced."

fn listed(tab: BrowserTab) -> List<Text> { tab.texts(css(".namesakes li > div > *")) }

test "a gift goes to the second of two namesakes, if that's the one she chooses" {
  set_time_limit(120s)
  hall: List<Text> = ["Familia Ortega Luna", "the hall", unannounced]
  tab = open_sample()
  add_sponsor(tab, "Familia Ortega Luna", "el hielo", "the ice", "All evening")
  expect listed(tab) == hall
  tab.click("It's someone else")
  add_sponsor(tab, "Familia Ortega Luna", "el pastel", "the cake", "All evening")
  expect tab.count("Add the gift to them") == 2
  expect listed(tab) == hall + ["Familia Ortega Luna", "the ice", waiting]
  tab.click(css(".namesakes li:nth-child(2) button"))
  expect tab.is_visible("Padrinos thanked: 4 of 17")
  expect saved_dance(tab).sponsors[ortega_luna].gifts.map(gift => gift.what.english) == ["the hall"]

  for _ in 0..4 { _ = read_next_card(tab) }
  tab.click("Read this card")
  expect tab.texts(css("dialog .words [lang=en]"))
    .join(" ")
    .contains("For the ice and the cake, we thank Familia Ortega Luna")
}

test "every namesake is listed, and only the chosen one gets the gift" {
  set_time_limit(120s)
  spellings: List<Text> = ["Sra. Peña", "sra pena", "Sra. Peña"]
  var dance = three_acts(), ids = List<SponsorId>(), notes = List<Text>()
  for i, name in spellings[..each(1..=3)] {
    dance.add_sponsor(family("Sra. Peña Ruiz"))
    gift = Gift { what: Words("regalo {i}", "gift {i}") }
    id = dance.add_sponsor(Sponsor { name, gifts: [gift], presence: :here })
    is_thanked = each(true, false)
    if is_thanked {
      expect dance.record(Card { occasion: :pause, sponsors: [id] }, 0)
    }

    ids.push(id)
    notes += [name, "gift {i}", if is_thanked { unannounced } else { waiting }]
  }

  tab = open_dance(dance)
  add_sponsor(tab, "Sra Pena", "el pastel", "the cake", "All evening")
  expect listed(tab) == notes

  choice = each(0..ids.size)
  tab.click(css(".namesakes li:nth-child({choice + 1}) button"))
  var expected = copy dance.sponsors
  expected[ids[choice]].gifts.push(Gift { what: Words("el pastel", "the cake") })
  expect saved_dance(tab).sponsors == expected
}

test "a gift waits for the warning if another tab has just thanked its family" {
  tab = open_sample()
  add_sponsor(tab, "Carnicería El Torito", "el pastel", "the cake", "All evening")
  dance = read_card_elsewhere(tab, false)
  expect listed(tab) == ["Carnicería El Torito", "the birria", waiting]
  tab.click("Add the gift to them")
  expect saved_dance(tab) == dance
  expect tab.is_visible("Nothing was saved, because another tab has just thanked this padrino.")
  expect listed(tab) == ["Carnicería El Torito", "the birria", unannounced]
  tab.click("Add the gift to them")
  expect saved_dance(tab).sponsors[butcher].gifts.size == 2
}

test "a padrino who's being edited is shown their namesakes, but can't be joined to one" {
  tab = open_sample()
  type_over(tab, "Taller Argüelles", "Familia Ortega Luna")
  expect listed(tab) == ["Familia Ortega Luna", "the hall", "Already thanked."]
  expect not tab.is_visible("Add the gift to them")
}

test "a family that's entered with other spaces, marks or titles is asked about, and keeps its name" {
  set_time_limit(120s)
  (typed, known) = each(
    ("Kevin & Itzel OBrien", "Kevin & Itzel O'Brien"),
    ("Familia Dela Torre", "Familia de la Torre"),
    ("Efraín Quiñones", "Dr. Efraín Quiñones"),
    ("Fam. Ortega Luna", "Familia Ortega Luna"),
    ("La familia Ortega Luna", "Familia Ortega Luna"),
    ("Familia Ortega Luna\u{200b}", "Familia Ortega Luna"),
  )
  tab = open_sample()
  before = saved_dance(tab)
  add_sponsor(tab, typed, "el pastel", "the cake", "All evening")
  expect tab.texts(css(".namesakes .name")) == [known] and saved_dance(tab) == before
  tab.click("Add the gift to them")
  sponsors = saved_dance(tab).sponsors.values()
  expect sponsors.map(sponsor => sponsor.name) == before.sponsors.values().map(was => was.name)
  expect sponsors.filter(sponsor => sponsor.gifts.size == 2).map(sponsor => sponsor.name) == [known]
  expect tab.is_visible("Padrinos thanked: 4 of 16")
}

fn added_names(tab: BrowserTab) -> List<Text> {
  saved_dance(tab).sponsors.values()[16..].filter_map(sponsor => sponsor.name)
}

test "nothing is asked about fewer surnames, another order, or names that are all titles" {
  set_time_limit(120s)
  names = each<List<Text>>(["Familia Ortega"], ["Familia Luna Ortega"], ["La Familia", "El Don"])
  tab = open_sample()
  for name in names {
    add_sponsor(tab, name, "el pastel", "the cake", "All evening")
  }

  expect tab.count(css("dialog")) == 0 and added_names(tab) == names
}

test "namesakes that she keeps apart are saved as typed, and nobody is their own namesake" {
  tab = open_sample()
  add_sponsor(tab, "Familia De León", "el pastel", "the cake", "All evening")
  add_sponsor(tab, "Familia DeLeón", "el hielo", "the ice", "All evening")
  expect listed(tab) == ["Familia De León", "the cake", waiting]
  tab.click("It's someone else")
  expect added_names(tab) == ["Familia De León", "Familia DeLeón"]

  type_over(tab, "Familia Ortega Luna", "Fam. Ortega Luna")
  tab.click("It's a correction")
  expect tab.count(css("dialog")) == 0 and tab.is_visible("Padrinos thanked: 4 of 18")
  expect saved_dance(tab).sponsors[ortega_luna].name == "Fam. Ortega Luna"
}

test "a name with an emoji after it is a namesake of the same name without" {
  tab = open_sample()
  add_sponsor(tab, "Familia Ortega Luna 🌹", "el pastel", "the cake", "All evening")
  expect tab.texts(css(".namesakes .name")) == ["Familia Ortega Luna"]
}

test "namesakes that she has kept apart are only asked about again if the name's words change" {
  tab = open_sample()
  add_sponsor(tab, "Taller Arguelles", "el pastel", "the cake", "All evening")
  tab.click("It's someone else")
  type_over(tab, "Taller Arguelles", "TALLER ARGUELLES")
  expect tab.count(css("dialog")) == 0 and added_names(tab) == ["TALLER ARGUELLES"]
  type_over(tab, "TALLER ARGUELLES", "El Taller Arguelles")
  expect tab.texts(css(".namesakes .name")) == ["Taller Argüelles"]
  expect not tab.is_visible("Add the gift to them")
  tab.click("It's someone else")
  expect tab.is_visible("Padrinos thanked: 4 of 17") and added_names(tab) == ["El Taller Arguelles"]
}

test "a name that's entered twice is one family or two, as the host says" {
  tab = open_with_one_sponsor()
  add_sponsor(tab, "familia pena", "el pan", "the bread", "All evening")
  tab.click("Add the gift to them")
  expect sponsor_cells(tab) == ["Familia Peña", "the birria and the bread", "Dinner", "Not yet"]
  add_sponsor(tab, "Familia Pena", "el café", "the coffee", "All evening")
  tab.click("It's someone else")
  expect tab.texts(css("tbody .name")) == ["Familia Peña", "Familia Pena"]
}

test "adding a gift to a family keeps its warning, unless she gives a new time" {
  (typed, shown) = each(("", "7:45 PM"), ("19:40", "7:40 PM"))
  tab = open_sample()
  tab.click("Add padrino")
  tab.type("Name, as you'll say it", "dona cuca saldivar")
  tab.type("Gift in Spanish", "el pastel")
  tab.type("Leaving early? At what time", typed)
  tab.click("Save padrino")
  tab.click("Add the gift to them")
  expect warned_as_leaving(tab) == ["Doña Cuca Saldívar · leaves at {shown}"]
  expect tab.is_visible("Por la banda y el pastel, gracias a")
}

test "a gift that's entered again is read once, though its moment or its English was left out" {
  tab = open_sample()
  tab.click("Add padrino")
  tab.type("Name, as you'll say it", "Doña Cuca Saldívar")
  tab.type("Gift in Spanish", "la banda")
  tab.type("Gift in English", each("the band", ""))
  tab.click("Save padrino")
  tab.click("Add the gift to them")
  expect tab.is_visible("Por la banda, gracias a") and tab.is_visible("For the band, we thank")
}
