import test_tabs { css, open_tab }
import ../host {
  add_sponsor, go_to, only_sponsor, open_sample, open_with_one_sponsor, saved_dance, sponsor_cells,
  warned_as_leaving,
}
import ../other_tab { meddle }

with test_tabs

test "a sponsor is listed with each gift and its moment" {
  tab = open_with_one_sponsor()
  tab.click("Edit Familia Peña")
  tab.click("Add another gift")
  tab.click("Add another gift")
  tab.type(css("fieldset:nth-of-type(2) [role=combobox]"), "salon")
  tab.click("el salón · the hall")
  tab.click("Save padrino")
  expect sponsor_cells(tab) == ["Familia Peña", "the birria and the hall", "Dinner", "Not yet"]
}

test "a form that's canceled, or has no name, saves nothing" {
  tab = open_with_one_sponsor()
  add_sponsor(tab, each("", "  "), "el pan", "the bread", "Dinner")
  tab.click("Cancel")
  tab.click("Edit Familia Peña")
  tab.click("Keep this donor anonymous")
  tab.click("Remove gift 1")
  tab.click("Cancel")
  expect sponsor_cells(tab) == ["Familia Peña", "the birria", "Dinner", "Not yet"]
}

test "a gift outlasts its act, until its sponsor is removed" {
  tab = open_with_one_sponsor()
  go_to(tab, "Program")
  tab.click("Remove Dinner")
  tab.click("Remove")
  go_to(tab, "Padrinos")
  expect sponsor_cells(tab) == ["Familia Peña", "the birria", "All evening", "Not yet"]
  tab.click("Remove Familia Peña")
  tab.click("Remove")
  expect tab.is_visible("No padrinos yet. Add everyone who gave, even those who can't come.")
}

test "a name that's entered twice is one family or two, as the host says" {
  tab = open_with_one_sponsor()
  add_sponsor(tab, "familia pena", "el pan", "the bread", "All evening")
  tab.click("Add the gift to them")
  expect sponsor_cells(tab) == ["Familia Peña", "the birria and the bread", "Dinner", "Not yet"]
  add_sponsor(tab, "Familia Pena", "el café", "the coffee", "All evening")
  tab.click("It's someone else")
  expect tab.texts(css("tbody .name")) == ["Familia Peña", "Familia Pena"]
}

test "correcting a name keeps the family in the hall, with its leaving time" {
  tab = open_sample()
  go_to(tab, "Padrinos")
  tab.click("Edit Doña Cuca Saldívar")
  tab.type("Name, as you'll say it", "Doña Cuca Zaldívar")
  tab.click("Save padrino")
  expect warned_as_leaving(tab) == ["Doña Cuca Zaldívar · leaves at 7:45 PM"]
}

test "an open form doesn't drop a gift that another tab has added" {
  tab = open_with_one_sponsor()
  tab.click("Edit Familia Peña")
  other = open_tab("/")
  add_sponsor(other, "Familia Peña", "el pan", "the bread", "All evening")
  other.click("Add the gift to them")
  tab.click("Save padrino")
  expect saved_dance(tab).sponsors[only_sponsor].gifts.size == 2
  expect tab.has_text(css("dialog [role=alert]"), "Nothing was saved")
}

test "agreeing to remove one padrino doesn't remove another dance's" {
  tab = open_with_one_sponsor()
  tab.click("Remove Familia Peña")
  dance = meddle(tab, :other_dance, only_sponsor, true)
  tab.click("Remove")
  expect saved_dance(tab) == dance
}
