import test_tabs { css }
import ../host { go_to, only_sponsor, open_with_one_sponsor, saved_dance, sponsor_cells }
import ../other_tab { meddle }

with test_tabs

test "a sponsor is listed with each gift and its moment" {
  tab = open_with_one_sponsor()
  tab.click("Edit Familia Peña")
  tab.click("Add another gift")
  tab.click("Add another gift")
  tab.type(css("fieldset:nth-of-type(2) [role=combobox]"), "salon")
  tab.click("el salón · the hall")
  tab.click("Save padrino")
  expect sponsor_cells(tab) == ["Familia Peña", "the birria and the hall", "Dinner", "Not yet"]
}

test "a gift outlasts its act, until its sponsor is removed" {
  tab = open_with_one_sponsor()
  go_to(tab, "Program")
  tab.click("Remove Dinner")
  tab.click("Remove")
  go_to(tab, "Padrinos")
  expect sponsor_cells(tab) == ["Familia Peña", "the birria", "All evening", "Not yet"]
  tab.click("Remove Familia Peña")
  tab.click("Remove")
  expect tab.is_visible("No padrinos yet. Add everyone who gave, even those who can't come.")
}

test "agreeing to remove one padrino doesn't remove another dance's" {
  tab = open_with_one_sponsor()
  tab.click("Remove Familia Peña")
  dance = meddle(tab, :other_dance, only_sponsor, true)
  tab.click("Remove")
  expect saved_dance(tab) == dance
}
