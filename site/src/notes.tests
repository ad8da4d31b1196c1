// Notes on how to say a name.
import test_tabs { css }
import ./host { give_note, go_to, open_sample, saved_dance, saved_notes }

with test_tabs

const cuca = "Doña Cuca Saldívar"
const xochitl = "Maestra Xóchitl Ibarra"
const too_long = "“How to say it” can have 60 characters at most. Shorten it, and save again."

test "a note of 61 letters is refused, one of 60 is saved, and spaces clear it" {
  tab = open_sample()
  before = saved_dance(tab)
  give_note(tab, cuca, "ñ".repeat(61))
  expect tab.texts(css("dialog [role=alert]")) == [too_long] and tab.is_focused("How to say it")
  expect saved_dance(tab) == before

  tab.type("How to say it", "ñ".repeat(60))
  tab.click("Save padrino")
  expect saved_notes(tab) == [(cuca, "ñ".repeat(60))]
  expect tab.texts(css(".note")) == ["[{"ñ".repeat(60)}]"]

  give_note(tab, cuca, "   ")
  expect saved_dance(tab) == before and tab.count(css(".note")) == 0
}

test "the line and its refusal come in Spanish" {
  tab = open_sample()
  go_to(tab, "Padrinos")
  tab.click("Español")
  tab.click("Editar a {cuca}")
  tab.type("Cómo se pronuncia", "ñ".repeat(61))
  expect tab.texts(css("dialog [role=alert]"))
    == ["En “Cómo se pronuncia” caben 60 caracteres como máximo. Acórtalo y vuelve a guardar."]
}

test "a thanked padrino takes a note with nothing asked, and the list has it under her name" {
  tab = open_sample()
  give_note(tab, xochitl, "SOH-cheel")
  expect tab.count(css("dialog")) == 0 and tab.is_visible("Padrinos thanked: 4 of 16")
  expect tab.texts(css("tbody :has(> .note) > *")) == [xochitl, "[SOH-cheel]"]
}

test "a note that's too long can't be got past by answering an earlier question" {
  tab = open_sample()
  tab.click("Add padrino")
  tab.type("Name, as you'll say it", cuca)
  tab.click("Save padrino")
  expect tab.is_visible("It's someone else")
  tab.type("How to say it", "ñ".repeat(61))
  expect tab.texts(css("dialog [role=alert]")) == [too_long]
}

test "a reload asks first if a note has been typed, even one that's too long" {
  tab = open_sample()
  tab.click("Add padrino")
  tab.type("How to say it", each("KOO-kah", "ñ".repeat(61)))
  tab.reload()
  expect tab.browser_messages() == ["Leave site?"]
}
