// Entering a name that's already on the list.
import test_tabs
import ../host { add_sponsor, open_sample }

with test_tabs

test "a gift goes to the second of two namesakes, if that's the one she chooses" {
  tab = open_sample()
  add_sponsor(tab, "Familia Ortega Luna", "el hielo", "the ice", "All evening")
  tab.click("It's someone else")
  add_sponsor(tab, "Familia Ortega Luna", "el pastel", "the cake", "All evening")
  expect tab.count("Add the gift to them") == 2
}
