// Typing a name over that of a padrino who has been thanked.
import test_tabs { BrowserTab, css }
import ../host {
  give_note, go_to, open_sample, read_to_the_end, save_as_anonymous, saved_dance, saved_notes,
  type_over,
}
import ../other_tab { meddle, read_card_elsewhere }
import ../rules/sponsors { Sponsor }
import ../sample_ids { butcher, garage, ortega_luna, teacher }

with test_tabs

test "a family that's typed over a thanked one doesn't count as thanked" {
  tab = open_sample()
  type_over(tab, "Familia Ortega Luna", "Familia Reyes")
  expect saved_dance(tab).sponsors[ortega_luna].name == "Familia Ortega Luna"
}

test "someone else becomes a new padrino, and the thanked one stays as it was" {
  tab = open_sample()
  before = saved_dance(tab)
  type_over(tab, "Familia Ortega Luna", "Familia Reyes")
  tab.click("It's someone else")
  expect tab.is_visible("Padrinos thanked: 4 of 17")
  expect tab.has_text(css("tbody tr:first-child"), "Familia Ortega Luna")
  expect tab.has_text(css("tbody tr:first-child"), "Thanked at 7:00 PM")
  reyes = Sponsor {
    name: "Familia Reyes",
    gifts: before.sponsors[ortega_luna].gifts,
    presence: :expected,
  }

  expect saved_dance(tab).sponsors.values() == before.sponsors.values() + [reyes]

  go_to(tab, "Tonight")
  expect tab.texts(css(".entry:last-child .missing .name")).has("Familia Reyes")
  cards = read_to_the_end(tab)
  expect cards.map(names => names.count(name => name == "Familia Reyes")) == [0, 0, 0, 0, 1]
  expect not cards.any(names => names.has("Familia Ortega Luna"))
}

test "a correction stays thanked" {
  tab = open_sample()
  type_over(tab, "Familia Ortega Luna", "Familia Reyes")
  tab.click("It's a correction")
  expect tab.is_visible("Padrinos thanked: 4 of 16")
  expect tab.has_text(css("tbody tr:first-child"), "Familia Reyes")
  expect tab.has_text(css("tbody tr:first-child"), "Thanked at 7:00 PM")
  expect not read_to_the_end(tab).any(names => names.has("Familia Reyes"))

  type_over(tab, "Familia Reyes", "familia  REYES.")
  expect saved_dance(tab).sponsors[ortega_luna].name == "familia  REYES."
}

test "nothing is asked about spaces alone, an unthanked family, or a name that's withheld" {
  tab = open_sample()
  type_over(tab, "Familia Ortega Luna", "Familia OrtegaLuna")
  type_over(tab, "Taller Argüelles", "Taller Soto")
  tab.click("Edit Maestra Xóchitl Ibarra")
  tab.type("Name, as you'll say it", "Reyes")
  save_as_anonymous(tab)
  sponsors = saved_dance(tab).sponsors
  expect sponsors[ortega_luna].name == "Familia OrtegaLuna"
    and sponsors[garage].name == "Taller Soto"
  expect sponsors[teacher].name is none
}

test "after the last card, someone else is refused, and a correction isn't" {
  tab = open_sample()
  _ = read_to_the_end(tab)
  before = saved_dance(tab)
  type_over(tab, "Familia Ortega Luna", "Familia Reyes")
  tab.click("It's someone else")
  expect tab.is_visible("The last card has been read. Take it back to add someone.")
  expect saved_dance(tab) == before
  tab.click("Save padrino")
  tab.click("It's a correction")
  expect saved_dance(tab).sponsors[ortega_luna].name == "Familia Reyes"
}

test "a new name that's already on the list is asked about next, whatever the first answer" {
  set_time_limit(120s)
  (first, second, thanked_name, garages, garage_gifts) = each(
    ("It's a correction", "It's someone else", "Taller Argüelles", 2, 1),
    ("It's someone else", "It's someone else", "Familia Ortega Luna", 2, 1),
    ("It's someone else", "Add the gift to them", "Familia Ortega Luna", 1, 2),
  )
  tab = open_sample()
  before = saved_dance(tab)
  type_over(tab, "Familia Ortega Luna", "Taller Argüelles")
  tab.click(first)
  expect tab.has_text(css("dialog [role=alert]"), "Taller Argüelles is already on the list")
  expect saved_dance(tab) == before
  tab.click(second)
  sponsors = saved_dance(tab).sponsors
  expect sponsors[ortega_luna].name == thanked_name and sponsors[garage].gifts.size == garage_gifts
  expect sponsors.count((_, sponsor) => sponsor.name == "Taller Argüelles") == garages
}

// Types over Familia Ortega Luna, who has a note, as does Taller Argüelles.
fn rename_with_notes(name: Str, note: Str?) -> BrowserTab {
  tab = open_sample()
  give_note(tab, "Familia Ortega Luna", "or-TEH-gah")
  give_note(tab, "Taller Argüelles", "ar-GWEH-yes")
  tab.click("Edit Familia Ortega Luna")
  tab.type("Name, as you'll say it", name)
  if note is some(typed) { tab.type("How to say it", typed) }
  tab.click("Save padrino")
  tab
}

test "someone else gets a note that she typed, and never the thanked padrino's" {
  set_time_limit(120s)
  (is_namesake, typed) = (each(true, false), each(none, some("REH-yes")))
  tab = rename_with_notes(if is_namesake { "Taller Argüelles" } else { "Familia Reyes" }, typed)
  tab.click("It's someone else")
  if is_namesake { tab.click("Add the gift to them") }

  var expected: List<(Text?, Text)> = [
    ("Familia Ortega Luna", "or-TEH-gah"),
    ("Taller Argüelles", "ar-GWEH-yes"),
  ]
  if typed is some(note) {
    if is_namesake { expected[1].1 = note } else { expected.push(("Familia Reyes", note)) }
  }

  expect tab.count(css("dialog")) == 0 and saved_notes(tab) == expected
}

test "a corrected name keeps its note" {
  tab = rename_with_notes("Familia Ortega Lunas", none)
  tab.click("It's a correction")
  expect saved_notes(tab)[0] == ("Familia Ortega Lunas", "or-TEH-gah")
}

test "an answer doesn't carry over to the next name that she types" {
  tab = open_sample()
  before = saved_dance(tab)
  type_over(tab, "Familia Ortega Luna", "Taller Argüelles")
  tab.click(each("It's a correction", "It's someone else"))
  tab.type("Name, as you'll say it", "Familia Reyes")
  tab.click("Save padrino")
  expect tab.is_visible("It's a correction") and saved_dance(tab) == before
}

test "she's asked too if another tab has thanked the family since she opened the form" {
  tab = open_sample()
  go_to(tab, "Padrinos")
  tab.click("Edit Carnicería El Torito")
  tab.type("Name, as you'll say it", "Familia Reyes")
  dance = read_card_elsewhere(tab, each(true, false))
  tab.click("Save padrino")
  expect dance.is_thanked(butcher) and saved_dance(tab) == dance
  tab.click("It's someone else")
  expect tab.is_visible("Padrinos thanked: 7 of 17")
}

test "another tab's correction isn't taken for a name that she typed" {
  tab = open_sample()
  go_to(tab, "Padrinos")
  tab.click("Edit Familia Ortega Luna")
  dance = meddle(tab, :new_name, ortega_luna, true)
  tab.click("Save padrino")
  expect tab.has_text(css("dialog [role=alert]"), "another tab has changed this padrino")
  expect saved_dance(tab) == dance
}

test "she's asked about an emoji or an invisible mark, but not about capitals or a hyphen" {
  (typed, is_asked) = each(
    ("Familia Ortega Luna 🌹", true),
    ("Familia Ortega Luna\u{200b}", true),
    ("familia ortega-luna", false),
  )
  tab = open_sample()
  type_over(tab, "Familia Ortega Luna", typed)
  expect tab.is_visible("It's a correction") == is_asked
  if is_asked { tab.click("It's a correction") }
  expect tab.count(css("dialog")) == 0 and tab.is_visible("Padrinos thanked: 4 of 16")
  expect saved_dance(tab).sponsors[ortega_luna].name == typed
}

test "the thanked padrino's note doesn't pass to someone else, even if she types it again" {
  tab = open_sample()
  give_note(tab, "Maestra Xóchitl Ibarra", "SOH-cheel")
  tab.click("Edit Maestra Xóchitl Ibarra")
  tab.type("Name, as you'll say it", "Xóchitl Reyes")
  for line in ["", " SOH-cheel "] { tab.type("How to say it", line) }
  tab.click("Save padrino")
  tab.click("It's someone else")
  expect tab.is_visible("Padrinos thanked: 4 of 17")
  expect saved_notes(tab) == [("Maestra Xóchitl Ibarra", "SOH-cheel")]
}
