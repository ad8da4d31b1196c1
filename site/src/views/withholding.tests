// What the host is shown when she withholds a name.
import test_tabs { BrowserTab, css }
import ../host { add_sponsor, give_note, go_to, open_sample, saved_dance, warned_as_leaving }

with test_tabs

fn withhold(tab: BrowserTab, name: Str) {
  go_to(tab, "Padrinos")
  tab.click("Edit {name}")
  tab.click("Keep this donor anonymous")
  tab.click("Save padrino")
}

fn expect_shown(tab: BrowserTab, texts: List<Text>) {
  expect tab.texts(css(".question p"))
    == texts.map(text => "“{text}” would be read aloud, and has this donor's name in it.")
}

test "a name of initials or titles is noticed in a gift, and isn't withheld until she answers" {
  set_time_limit(120s)
  (name, spanish, english) = each(
    ("H-E-B", "el pastel de H-E-B", "the cake from H-E-B"),
    ("H-E-B", "el pastel", "the HEB cake"),
    ("J&R", "el pastel", "J&R's cake"),
    ("La Familia", "el pastel", "cake from La Familia"),
    ("Tacos Los Primos", "el pastel", "#TacosLosPrimos"),
  )
  tab = open_sample()
  add_sponsor(tab, name, spanish, english, "Dinner and mariachi")
  before = saved_dance(tab)
  withhold(tab, name)
  expect_shown(tab, if spanish == "el pastel" { [english] } else { [spanish, english] })
  expect saved_dance(tab) == before
  tab.click("That isn't about them. Save")
  expect saved_dance(tab).sponsors.values()[16].name is none
}

test "a name isn't noticed across parts of other words, as H-E-B is in the band" {
  tab = open_sample()
  add_sponsor(tab, "H-E-B", "el pastel", "the cake", "Dinner and mariachi")
  withhold(tab, "H-E-B")
  expect tab.count(css("dialog")) == 0 and saved_dance(tab).sponsors.values()[16].name is none
}

test "a second entry, a note inside another and a name without its apostrophe are noticed" {
  set_time_limit(120s)
  tab = open_sample()
  add_sponsor(tab, "Xóchitl Ibarra", "el pastel", "the cake", "All evening")
  expect tab.count(css("dialog")) == 0
  give_note(tab, "Maestra Xóchitl Ibarra", "SOH-cheel ee-BAH-rrah")
  give_note(tab, "Doña Cuca Saldívar", "mamá de SOH-cheel ee-BAH-rrah")
  before = saved_dance(tab)
  withhold(tab, "Maestra Xóchitl Ibarra")
  expect_shown(tab, ["Xóchitl Ibarra", "mamá de SOH-cheel ee-BAH-rrah"])
  tab.click("Cancel")
  expect saved_dance(tab) == before

  tab.click("Edit Kevin & Itzel O'Brien")
  tab.type("Gift in English", "the OBrien prizes")
  tab.click("Save padrino")
  withhold(tab, "Kevin & Itzel O'Brien")
  expect_shown(tab, ["the OBrien prizes"])
}

test "the note that was saved is looked for, and so is one that she has just typed over it" {
  tab = open_sample()
  give_note(tab, "Maestra Xóchitl Ibarra", "SOH-cheel")
  give_note(tab, "Doña Cuca Saldívar", "mamá de SOH-cheel")
  give_note(tab, "Taller Argüelles", "tío de SHO-chee")
  tab.click("Edit Maestra Xóchitl Ibarra")
  tab.type("How to say it", "SHO-chee")
  tab.click("Keep this donor anonymous")
  tab.click("Save padrino")
  expect_shown(tab, ["tío de SHO-chee", "mamá de SOH-cheel"])
}

test "a word of a name is noticed in the plural or cut at its apostrophe, but not inside another" {
  set_time_limit(120s)
  (gift, is_shown) = each(
    ("Brien's prizes", true),
    ("prizes from the O'Briens", true),
    ("the Kevins", true),
    ("#VivaItzel", false),
    ("the OBriens", false),
    ("the O prizes", false),
  )
  tab = open_sample()
  go_to(tab, "Padrinos")
  tab.click("Edit Kevin & Itzel O'Brien")
  tab.type("Gift in English", gift)
  tab.click("Save padrino")
  withhold(tab, "Kevin & Itzel O'Brien")
  expect_shown(tab, if is_shown { [gift] } else { [] })
  expect tab.is_visible("Edit Kevin & Itzel O'Brien") == is_shown
}

test "unticking the box drops the question, and brings back the name and the leaving time" {
  tab = open_sample()
  go_to(tab, "Padrinos")
  tab.click("Edit Doña Cuca Saldívar")
  tab.type("Gift in English", "Cuca's band")
  tab.click("Keep this donor anonymous")
  tab.click("Save padrino")
  expect_shown(tab, ["Cuca's band"])
  tab.click("Keep this donor anonymous")
  expect_shown(tab, [])
  expect tab.value("Name, as you'll say it") == "Doña Cuca Saldívar"
  tab.click("Save padrino")
  expect tab.count(css("dialog")) == 0
  expect warned_as_leaving(tab) == ["Doña Cuca Saldívar · leaves at 7:45 PM"]
}
