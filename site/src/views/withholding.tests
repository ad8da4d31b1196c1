// Withholding a name: first what the host is shown, and then that the name is gone for good.
import test_tabs { BrowserTab, TabStorageArea, css, open_tab }
import ../host {
  add_sponsor, give_note, go_to, names_on, only_sponsor, open_sample, open_with_one_sponsor,
  read_next_card, save_as_anonymous, saved_dance, saved_text, sponsor_cells, store_text,
  warned_as_leaving, withhold,
}
import ../other_tab { meddle }

with test_tabs

fn expect_shown(tab: BrowserTab, texts: List<Text>) {
  expect tab.texts(css(".question p"))
    == texts.map(text => "“{text}” would be read aloud, and has this donor's name in it.")
}

test "a name of initials or titles is noticed in a gift, and isn't withheld until she answers" {
  set_time_limit(120s)
  (name, spanish, english) = each(
    ("H-E-B", "el pastel de H-E-B", "the cake from H-E-B"),
    ("H-E-B", "el pastel", "the HEB cake"),
    ("J&R", "el pastel", "J&R's cake"),
    ("La Familia", "el pastel", "cake from La Familia"),
    ("Tacos Los Primos", "el pastel", "#TacosLosPrimos"),
  )
  tab = open_sample()
  add_sponsor(tab, name, spanish, english, "Dinner and mariachi")
  before = saved_dance(tab)
  withhold(tab, name)
  expect_shown(tab, if spanish == "el pastel" { [english] } else { [spanish, english] })
  expect saved_dance(tab) == before
  tab.click("That isn't about them. Save")
  expect saved_dance(tab).sponsors.values()[16].name is none
}

test "a name isn't noticed across parts of other words, as H-E-B is in the band" {
  tab = open_sample()
  add_sponsor(tab, "H-E-B", "el pastel", "the cake", "Dinner and mariachi")
  withhold(tab, "H-E-B")
  expect tab.count(css("dialog")) == 0 and saved_dance(tab).sponsors.values()[16].name is none
}

test "a second entry, a note inside another and a name without its apostrophe are noticed" {
  set_time_limit(120s)
  tab = open_sample()
  add_sponsor(tab, "Xóchitl Ibarra", "el pastel", "the cake", "All evening")
  expect tab.count(css("dialog")) == 0
  give_note(tab, "Maestra Xóchitl Ibarra", "SOH-cheel ee-BAH-rrah")
  give_note(tab, "Doña Cuca Saldívar", "mamá de SOH-cheel ee-BAH-rrah")
  before = saved_dance(tab)
  withhold(tab, "Maestra Xóchitl Ibarra")
  expect_shown(tab, ["Xóchitl Ibarra", "mamá de SOH-cheel ee-BAH-rrah"])
  tab.click("Cancel")
  expect saved_dance(tab) == before

  tab.click("Edit Kevin & Itzel O'Brien")
  tab.type("Gift in English", "the OBrien prizes")
  tab.click("Save padrino")
  withhold(tab, "Kevin & Itzel O'Brien")
  expect_shown(tab, ["the OBrien prizes"])
}

test "the note that was saved is looked for, and so is one that she has just typed over it" {
  tab = open_sample()
  give_note(tab, "Maestra Xóchitl Ibarra", "SOH-cheel")
  give_note(tab, "Doña Cuca Saldívar", "mamá de SOH-cheel")
  give_note(tab, "Taller Argüelles", "tío de SHO-chee")
  tab.click("Edit Maestra Xóchitl Ibarra")
  tab.type("How to say it", "SHO-chee")
  save_as_anonymous(tab)
  expect_shown(tab, ["tío de SHO-chee", "mamá de SOH-cheel"])
}

test "a word of a name is noticed in the plural or cut at its apostrophe, but not inside another" {
  set_time_limit(120s)
  (gift, is_shown) = each(
    ("Brien's prizes", true),
    ("prizes from the O'Briens", true),
    ("the Kevins", true),
    ("#VivaItzel", false),
    ("the OBriens", false),
    ("the O prizes", false),
  )
  tab = open_sample()
  go_to(tab, "Padrinos")
  tab.click("Edit Kevin & Itzel O'Brien")
  tab.type("Gift in English", gift)
  tab.click("Save padrino")
  withhold(tab, "Kevin & Itzel O'Brien")
  expect_shown(tab, if is_shown { [gift] } else { [] })
  expect tab.is_visible("Edit Kevin & Itzel O'Brien") == is_shown
}

test "unticking the box drops the question, and brings back the name and the leaving time" {
  tab = open_sample()
  go_to(tab, "Padrinos")
  tab.click("Edit Doña Cuca Saldívar")
  tab.type("Gift in English", "Cuca's band")
  save_as_anonymous(tab)
  expect_shown(tab, ["Cuca's band"])
  tab.click("Keep this donor anonymous")
  expect_shown(tab, [])
  expect tab.value("Name, as you'll say it") == "Doña Cuca Saldívar"
  tab.click("Save padrino")
  expect tab.count(css("dialog")) == 0
  expect warned_as_leaving(tab) == ["Doña Cuca Saldívar · leaves at 7:45 PM"]
}

test "the host is stopped if a gift would give an anonymous donor away" {
  tab = open_with_one_sponsor()
  tab.click("Edit Familia Peña")
  tab.type("Gift in Spanish", "la birria de la familia Peña")
  save_as_anonymous(tab)
  expect tab.has_text(
    css("dialog [role=alert]"),
    "“la birria de la familia Peña” would be read aloud",
  )
  tab.type("Gift in Spanish", "la birria")
  tab.click("Save padrino")
  expect sponsor_cells(tab) == ["Anonymous donor", "the birria", "Dinner", "Not yet"]
}

// Returns the question that the form then asks, or "" if it saved without one.
fn add_anonymously(tab: BrowserTab, name: Str, gift: Str) -> Text {
  tab.click("Add padrino")
  tab.type("Name, as you'll say it", name)
  tab.type("Gift in Spanish", gift)
  save_as_anonymous(tab)
  tab.texts(css("dialog [role=alert]")).join(" ")
}

test "an innocent match doesn't hide the gift that gives a donor away" {
  question = add_anonymously(open_sample(), "Familia Flores", "el pan de la familia Flores")
  expect question.contains("“las flores”") and question.contains("“el pan de la familia Flores”")
}

test "the host is told if an anonymous donor is also on the list by name" {
  question = add_anonymously(open_sample(), "Carnicería El Torito", "el hielo")
  expect question.contains("“Carnicería El Torito” would be read aloud")
}

test "a withheld name is noticed in the plural" {
  question = add_anonymously(open_sample(), "Familia Medina", "the Medinas' tamales")
  expect question.contains("“the Medinas' tamales” would be read aloud")
}

test "the form says to keep an anonymous donor's name out of gifts and acts" {
  tab = open_sample()
  go_to(tab, "Padrinos")
  tab.click("Edit Anonymous donor")
  expect tab.texts(css("dialog .alert"))
    == ["No name is kept. Keep it out of the gifts and the acts too, since those are read aloud."]
}

// The keys of all that the browser has stored with this in it.
fn keys_with(tab: BrowserTab, name: Str) -> List<Text> {
  TabStorageArea.all.flat_map(area => {
    tab.stored_keys(area).filter(key => tab.stored(area, key)?.contains(name) == true)
  })
}

test "a name that's withheld goes from the page, from storage and from another tab's form" {
  tab = open_with_one_sponsor()
  other = open_tab("/")
  go_to(other, "Padrinos")
  other.click("Edit Familia Peña")
  expect saved_text(tab)?.contains("Peña") == true
  withhold(tab, "Familia Peña")
  other.click("Save padrino")
  expect sponsor_cells(tab) == ["Anonymous donor", "the birria", "Dinner", "Not yet"]
  expect keys_with(tab, "Peña").is_empty()
}

test "a form in a tab that has slept doesn't bring a withheld name back" {
  tab = open_with_one_sponsor()
  tab.click("Edit Familia Peña")
  _ = meddle(tab, :withholding, only_sponsor, false)
  tab.click("Save padrino")
  expect saved_dance(tab).sponsors[only_sponsor].name is none
  expect not tab.screen().contains("Peña")
}

test "a name that's withheld after it was read goes from the record too" {
  tab = open_sample()
  expect tab.screen().contains("Ibarra")
  go_to(tab, "Padrinos")
  expect tab.texts(css("tbody tr:nth-child(2) .badge")) == ["Thanked at 7:10 PM"]
  expect tab.is_disabled("Remove Maestra Xóchitl Ibarra")
  withhold(tab, "Maestra Xóchitl Ibarra")
  go_to(tab, "Tonight")
  expect not tab.screen().contains("Ibarra")
}

test "a new anonymous donor's name is never stored, though it was typed first" {
  tab = open_sample()
  tab.click("Add padrino")
  tab.type("Name, as you'll say it", "Eufrosina")
  save_as_anonymous(tab)
  expect tab.is_visible("Padrinos thanked: 4 of 17")
  expect keys_with(tab, "Eufrosina").is_empty() and not tab.screen().contains("Eufrosina")
}

test "a note goes with the name that's withheld, from the page and from storage" {
  tab = open_sample()
  give_note(tab, "Doña Cuca Saldívar", "KOO-kah")
  go_to(tab, "Tonight")
  tab.click("Read this card")
  expect keys_with(tab, "KOO-kah") == ["dance"]
  tab.click("I didn't read it")
  go_to(tab, "Padrinos")
  tab.click("Edit Doña Cuca Saldívar")

  // A line that she can no longer see mustn't hold up the form.
  if each(true, false) { tab.type("How to say it", "KOO-kah".repeat(9)) }
  tab.click("Keep this donor anonymous")
  expect not tab.is_visible("How to say it")
  tab.click("Save padrino")
  expect keys_with(tab, "KOO-kah").is_empty() and not tab.screen().contains("KOO-kah")
}

test "the card in hand is stored without its names, which may yet be withheld" {
  tab = open_sample()
  tab.click("Read this card")
  expect tab.stored(:session, "hand") is not none and keys_with(tab, "Torito") == ["dance"]
}

test "a name that's withheld also goes from the copy of a dance that couldn't be read in full" {
  tab = open_sample()
  text = saved_text(tab) else panic("the sample is saved")
  damaged = each(text[..text.size - 1], `{"from_a_later_version":1,` + text[1..])
  store_text(tab, damaged)

  // The copy is made by the next save, which may be the one that withholds the name.
  if each(true, false) {
    tab.click("Check in Taller Argüelles")
    expect keys_with(tab, "Ibarra").size == 2
  }

  withhold(tab, "Maestra Xóchitl Ibarra")
  expect keys_with(tab, "Ibarra").is_empty()
}

fn retitle_dinner(tab: BrowserTab, spanish: Str) {
  go_to(tab, "Program")
  tab.click("Edit Dinner and mariachi")
  tab.type(css("#edited-act"), spanish)
  tab.click("Save act")
}

test "a withheld name can be taken out of the title of an act that has begun" {
  tab = open_sample()
  retitle_dinner(tab, "La cena de la Carnicería El Torito")
  go_to(tab, "Tonight")
  _ = read_next_card(tab)
  expect tab.is_visible("Padrinos thanked: 7 of 16")
  retitle_dinner(tab, "La cena")
  withhold(tab, "Carnicería El Torito")
  expect tab.count(css("dialog")) == 0
  for screen in ["Padrinos", "Tonight", "Program"] {
    go_to(tab, screen)
    expect not tab.screen().contains("Torito")
  }

  expect keys_with(tab, "Torito").is_empty()
  expect tab.texts(css(".begun strong")) == ["Los himnos", "El ballet folklórico", "La cena"]
  expect saved_dance(tab).program.acts[2].minutes == 50
  go_to(tab, "Tonight")
  expect tab.is_visible("Padrinos thanked: 7 of 16")
  expect names_on(tab, ".next-card") == ["Florería Azucena"]
}
