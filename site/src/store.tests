// What the page does with a saved dance that it can't read.
import test_tabs { css }
import ./host { choose_from_menu, open_copy, open_sample, store_text }
import ./rules/fixtures { sound_backup }

with test_tabs

test "the host is told if what was saved can't be read" {
  tab = open_sample()
  store_text(tab, `{"dance": 5}`)
  expect tab.is_visible(
    "The dance that was saved here can't be read. If you have a copy, open it from the menu."
  )
}

test "a dance that can't be read can still be erased, or replaced by a copy" {
  tab = open_sample()
  store_text(tab, `{"dance": 5}`)
  expect tab.count(css("main > .alert.danger")) == 1
  if each(true, false) {
    choose_from_menu(tab, "Erase this dance")
    tab.click("Erase everything")
  } else {
    open_copy(tab, each(sound_backup, `{"dance": {}}`).bytes)
    tab.click("Replace it")
  }

  expect tab.count(css("main > .alert.danger")) == 0
  expect tab.stored(:unsent, "dance.unread") == `{"dance": 5}`
}
