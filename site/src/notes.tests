// Notes on how to say a name.
import test_tabs { BrowserTab, css, open_tab }
import ./host {
  choose_from_menu, download_copy, finish_card, give_note, go_to, open_copy, open_sample,
  read_next_card, saved_dance, saved_notes, warned_as_leaving,
}
import ./rules/night
import ./sample_ids { dona_cuca }

with test_tabs

const cuca = "Doña Cuca Saldívar"
const xochitl = "Maestra Xóchitl Ibarra"
const too_long = "“How to say it” can have 60 characters at most. Shorten it, and save again."

// The names and notes on the card inside `place`, which have to be the same in both languages.
fn lines_on(tab: BrowserTab, place: Str) -> List<Text> {
  spanish = tab.texts(css("{place} [lang=es] :is(.name, .note)"))
  expect tab.texts(css("{place} [lang=en] :is(.name, .note)")) == spanish
  spanish
}

test "a note is under its name on the next card and in hand, and nowhere else on that screen" {
  expected: List<Text> = [
    cuca,
    "[KOO-kah sahl-DEE-var]",
    "Don Chuy y doña Lupe",
    "Carnicería El Torito",
  ]
  tab = open_sample()
  evening = tab.texts(css(".timeline"))
  give_note(tab, cuca, "KOO-kah sahl-DEE-var")
  go_to(tab, "Tonight")
  expect lines_on(tab, ".next-card") == expected and tab.count(css(".note")) == 2
  expect warned_as_leaving(tab) == ["{cuca} · leaves at 7:45 PM"]
  expect tab.texts(css(".timeline")) == evening
  tab.click("Read this card")
  expect lines_on(tab, "dialog") == expected
  _ = finish_card(tab)
  expect tab.is_visible("Padrinos thanked: 7 of 16")
}

test "the absent have their notes on the last card, as typed but for the spaces at the ends" {
  tab = open_sample()
  give_note(tab, "Los hermanos Bañuelos", "  bahn-YWEH-lohs  ")
  give_note(tab, "Taller Argüelles", `<b>ar-GWEH-yes</b> & "Co."`)
  go_to(tab, "Tonight")
  tab.click("Skip to the last card")
  lines = lines_on(tab, "dialog").join("\n")
  expect lines.contains("Los hermanos Bañuelos\n[bahn-YWEH-lohs]")
  expect lines.contains("Taller Argüelles\n" + `[<b>ar-GWEH-yes</b> & "Co."]`)

  english = tab.texts(css("dialog [lang=en]")).join("")
  (in_hall, absent) = english.cut_text("We send a hug to those who aren't in the hall.")
  expect not in_hall.has('[') and absent?.bytes.count(byte => byte == '[') == 2
}

test "of two namesakes on a card, only the one with the note has it" {
  set_time_limit(120s)
  name = "Familia Núñez Peña"
  tab = open_sample()
  tab.click("Add padrino")
  tab.type("Name, as you'll say it", name)
  tab.type("How to say it", "NOON-yes")
  tab.type("Gift in Spanish", "la banda")
  tab.type("Gift in English", "the band")
  tab.type(css("dialog select"), "Dancing with the band")
  for label in ["Save padrino", "It's someone else", "Check in {name}"] { tab.click(label) }
  for _ in 0..3 { _ = read_next_card(tab) }
  expect lines_on(tab, ".next-card") == [name, name, "[NOON-yes]"]
}

test "a card in hand shows a note as another tab changes it, and can still be recorded" {
  tab = open_sample()
  other = open_tab("/")
  tab.click("Fill a pause")
  for note in ["KOO-ka", "KOO-kah"] {
    give_note(other, cuca, note)
    expect lines_on(tab, "dialog") == [cuca, "[{note}]"]
  }

  give_note(other, cuca, "")
  expect lines_on(tab, "dialog") == [cuca]
  expect finish_card(tab) == [cuca] and tab.is_visible("Padrinos thanked: 5 of 16")
}

test "a note of 61 letters is refused, one of 60 is saved, and spaces clear it" {
  tab = open_sample()
  before = saved_dance(tab)
  give_note(tab, cuca, "ñ".repeat(61))
  expect tab.texts(css("dialog [role=alert]")) == [too_long] and tab.is_focused("How to say it")
  expect saved_dance(tab) == before

  tab.type("How to say it", "ñ".repeat(60))
  tab.click("Save padrino")
  expect saved_notes(tab) == [(cuca, "ñ".repeat(60))]
  expect tab.texts(css(".note")) == ["[{"ñ".repeat(60)}]"]

  give_note(tab, cuca, "   ")
  expect saved_dance(tab) == before and tab.count(css(".note")) == 0
}

test "the line and its refusal come in Spanish" {
  tab = open_sample()
  go_to(tab, "Padrinos")
  tab.click("Español")
  tab.click("Editar a {cuca}")
  tab.type("Cómo se pronuncia", "ñ".repeat(61))
  expect tab.texts(css("dialog [role=alert]"))
    == ["En “Cómo se pronuncia” caben 60 caracteres como máximo. Acórtalo y vuelve a guardar."]
}

test "a thanked padrino takes a note with nothing asked, and the list has it under her name" {
  tab = open_sample()
  give_note(tab, xochitl, "SOH-cheel")
  expect tab.count(css("dialog")) == 0 and tab.is_visible("Padrinos thanked: 4 of 16")
  expect tab.texts(css("tbody :has(> .note) > *")) == [xochitl, "[SOH-cheel]"]

  go_to(tab, "Tonight")
  for label in ["Take back", "Yes, take it back"] { tab.click(label) }
  expect lines_on(tab, ".next-card").join("\n").contains("{xochitl}\n[SOH-cheel]")
}

test "with a gift that's added to a family, a typed note replaces theirs and a blank leaves it" {
  set_time_limit(120s)
  name = "Familia Núñez Peña"
  tab = open_sample()
  for (gift, typed, kept) in [
    ("ice", "NOON-yes", "NOON-yes"),
    ("napkins", "", "NOON-yes"),
    ("cups", "NOO-nyes PEH-nyah", "NOO-nyes PEH-nyah"),
  ] {
    tab.click("Add padrino")
    tab.type("Name, as you'll say it", name)
    tab.type("How to say it", typed)
    tab.type("Gift in English", gift)
    for label in ["Save padrino", "Add the gift to them"] { tab.click(label) }
    expect tab.is_visible("Padrinos thanked: 4 of 16")
    expect saved_notes(tab) == [(name, kept)]
  }
}

test "a note that's too long can't be got past by answering an earlier question" {
  tab = open_sample()
  tab.click("Add padrino")
  tab.type("Name, as you'll say it", cuca)
  tab.click("Save padrino")
  expect tab.is_visible("It's someone else")
  tab.type("How to say it", "ñ".repeat(61))
  expect tab.texts(css("dialog [role=alert]")) == [too_long]
}

test "a reload asks first if a note has been typed, even one that's too long" {
  tab = open_sample()
  tab.click("Add padrino")
  tab.type("How to say it", each("KOO-kah", "ñ".repeat(61)))
  tab.reload()
  expect tab.browser_messages() == ["Leave site?"]
}

test "a note outlasts a reload, a new leaving time and starting over, and goes along with a copy" {
  set_time_limit(120s)
  laptop = open_sample()
  give_note(laptop, cuca, "KOO-kah")
  laptop.reload()
  expect laptop.texts(css(".note")) == ["[KOO-kah]"]
  laptop.click("Edit {cuca}")
  laptop.type("Leaving early? At what time", "21:00")
  laptop.click("Save padrino")
  expect saved_dance(laptop).sponsors[dona_cuca].leaves_at == night.at(21, 0)
  choose_from_menu(laptop, "Start the night over")
  laptop.click("Start over")
  expect laptop.is_visible("Padrinos thanked: 0 of 16")

  file = download_copy(laptop)
  phone = open_tab("/", browser: "phone")
  open_copy(phone, file)
  phone.click("Replace it")
  expect saved_notes(phone) == [(cuca, "KOO-kah")]
}
