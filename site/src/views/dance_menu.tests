import test_tabs { BrowserTab, css, open_tab }
import ../host { open_sample, read_next_card }

with test_tabs

fn choose(tab: BrowserTab, item: Str) {
  tab.click("More")
  tab.click(item)
}

fn open_copy(tab: BrowserTab, contents: [u8]) {
  choose(tab, "Back up, or move to another device")
  tab.add_file("padrinos.json", "application/json", contents)
  tab.type(css("input[type=file]"), "padrinos.json")
}

test "a dance goes on from the same card on another device" {
  laptop = open_sample()
  _ = read_next_card(laptop)
  choose(laptop, "Back up, or move to another device")
  laptop.click("Download a copy")
  phone = open_tab("/", browser: "phone")
  open_copy(phone, laptop.downloads()[0].body)
  phone.click("Replace it")
  expect read_next_card(phone) == ["Florería Azucena"]
}

test "a file that isn't a dance changes nothing" {
  tab = open_sample()
  open_copy(tab, each("", `{}`, "name,gift").bytes)
  expect tab.is_visible("That file isn't a dance from this page. Nothing was changed.")
  tab.click("Close")
  expect tab.is_visible("Padrinos thanked: 4 of 16")
}

test "starting over keeps the padrinos, and erasing doesn't" {
  tab = open_sample()
  choose(tab, "Start the night over")
  tab.click("Start over")
  expect tab.is_visible("Padrinos thanked: 0 of 16") and tab.is_visible("0 of 15 in the hall")
  choose(tab, "Erase this dance")
  tab.click("Erase everything")
  expect tab.is_visible("Plan my dance")
}

test "the host is told if what was saved can't be read" {
  tab = open_sample()
  tab.store(:unsent, "dance", `{"dance": 5}`)
  expect tab.is_visible(
    "The dance that was saved here can't be read. If you have a copy, open it from the menu."
  )
}
