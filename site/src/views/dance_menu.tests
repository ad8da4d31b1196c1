import test_tabs
import ../host { choose_from_menu, open_sample }

with test_tabs

test "starting over keeps the padrinos, and erasing doesn't" {
  tab = open_sample()
  choose_from_menu(tab, "Start the night over")
  tab.click("Start over")
  expect tab.is_visible("Padrinos thanked: 0 of 16") and tab.is_visible("0 of 15 in the hall")
  choose_from_menu(tab, "Erase this dance")
  tab.click("Erase everything")
  expect tab.is_visible("Plan my dance")
}
