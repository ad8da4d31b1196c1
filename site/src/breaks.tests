// A night with breaks, as the host sees it.
import test_tabs { BrowserTab, css, open_blank_tab, open_tab, wait }
import ./host {
  expect_below_notices, finish_card, go_to, names_on, open_sample, read_next_card, read_to_the_end,
  saved_dance, set_breaks, store_dance, warned_as_leaving,
}
import ./other_tab { read_card_elsewhere }
import ./rules/evening { Evening }
import ./rules/fixtures { bands_night, bands_night_with_leaver }

with test_tabs

test "the sample's latecomers are thanked in the band's first break" {
  set_time_limit(120s)
  tab = open_sample()
  set_breaks(tab, "Dancing with the band", "3")
  go_to(tab, "Tonight")
  expect tab.texts(css(".entry time"))[5..]
    == ["9:15 PM", "9:45 PM", "10:15 PM", "10:45 PM", "11:15 PM"]
  expect tab.texts(css(".entry h3"))[5..] == [
    "Dancing with the band",
    "Dancing with the band · break 1 of 3",
    "Dancing with the band · break 2 of 3",
    "Dancing with the band · break 3 of 3",
    "The last card",
  ]
  expect read_next_card(tab)
    == ["Doña Cuca Saldívar", "Don Chuy y doña Lupe", "Carnicería El Torito"]
  expect read_next_card(tab) == ["Florería Azucena"]
  expect read_next_card(tab) == ["Kevin & Itzel O'Brien"]
  expect read_next_card(tab) == ["Familia Núñez Peña"]

  latecomers: List<Text> = ["Dr. Efraín Quiñones", "Familia Villagrana", "Taller Argüelles"]
  for name in latecomers { tab.click("Check in {name}") }
  ending: List<Text> = [
    "Seguimos con: El baile con la banda",
    "We continue with: Dancing with the band",
  ]
  expect tab.texts(css(".next-card .ending")) == ending
  expect read_next_card(tab).sorted() == latecomers
  for _ in 2..=3 {
    expect tab.texts(css(".next-card .card-face p")) == ending
    _ = read_next_card(tab)
  }

  expect tab.texts(css(".next-card [lang=en] p"))[1]
    == "We send a hug to those who aren't in the hall."
  expect read_next_card(tab) == ["Los hermanos Bañuelos", "Familia de la Torre"]
  expect tab.texts(css(".finale p")) == ["16 padrinos, 10 cards, and nobody twice."]
}

// A test's clock starts at 7:00 PM in Brisbane.
fn open_at_seven(dance: Evening) -> BrowserTab {
  tab = open_blank_tab()
  tab.set_time_zone("Australia/Brisbane")
  tab.visit("/")
  store_dance(tab, dance)
  tab
}

fn padrinos(first: Int, last: Int) -> List<Text> {
  List.filled_by(last - first + 1, i => "P{first + i}")
}

// The next card's title and names, and who the warning lists.
fn up_next(tab: BrowserTab) -> (Text, List<Text>, List<Text>) {
  (tab.texts(css(".next-card h2"))[0], names_on(tab, ".next-card"), warned_as_leaving(tab))
}

fn skip(tab: BrowserTab) {
  tab.click("Skip this break")
  wait(1s)
}

fn notice(tab: BrowserTab) -> List<Text> { tab.texts(css(".break-notice strong")) }

fn expect_on_every_screen(tab: BrowserTab, expected: List<Text>) {
  for screen in ["Program", "Padrinos", "Tonight"] {
    go_to(tab, screen)
    expect notice(tab) == expected
  }
}

test "every screen says that a break is due until it's read, which moves nothing else" {
  set_time_limit(120s)
  tab = open_at_seven(bands_night())
  wait(10m)
  _ = read_next_card(tab)
  expect tab.texts(css(".entry time")) == ["7:10 PM", "7:55 PM", "8:40 PM", "9:25 PM", "10:10 PM"]
  wait(10m)
  tab.click("Fill a pause")
  expect finish_card(tab) == padrinos(9, 12)
  expect tab.texts(css(".next-card h2")) == ["The band · break 1 of 3"]

  // It's 7:20 and four seconds, so the page starts again between two of its old ticks.
  tab.reload()
  wait(34m + 50s)
  expect_on_every_screen(tab, [])
  wait(6s)
  expect_on_every_screen(tab, ["The band · break 1 of 3"])
  wait(10m)
  go_to(tab, "Padrinos")
  tab.click("Read it now")
  expect finish_card(tab) == padrinos(13, 20)
  expect_on_every_screen(tab, [])
  expect tab.texts(css(".entry time"))[2..] == ["8:05 PM", "8:40 PM", "9:25 PM", "10:10 PM"]
}

test "the notice goes on to the next late break, and goes with the last, or with the closing" {
  tab = open_at_seven(bands_night())
  _ = read_next_card(tab)
  wait(4h)
  expect notice(tab) == ["The band · break 1 of 3"]
  if each(true, false) {
    for number in 2..=3 {
      skip(tab)
      expect notice(tab) == ["The band · break {number} of 3"]
    }

    skip(tab)
  } else {
    tab.click("Skip to the last card")
    _ = finish_card(tab)
  }

  expect notice(tab).is_empty()
}

test "a skip moves on and thanks nobody, and can be taken back" {
  set_time_limit(120s)
  tab = open_at_seven(bands_night_with_leaver())
  expect not tab.is_visible("Skip this break")
  expect read_next_card(tab) == padrinos(1, 8)
  wait(45m)
  second: (Text, List<Text>, List<Text>) =
    ("The band · break 2 of 3", padrinos(9, 15) + ["P20"], [])
  third: (Text, List<Text>, List<Text>) =
    ("The band · break 3 of 3", padrinos(9, 20), ["P20 · leaves at 9:00 PM"])
  for i, expected in [second, third, second] {
    if i < 2 {
      skip(tab)
    } else {
      for label in ["Take back", "Yes, take it back"] { tab.click(label) }
    }

    for _ in 0..2 {
      expect up_next(tab) == expected and tab.is_visible("Padrinos thanked: 8 of 20")
      tab.reload()
    }
  }

  expect tab.texts(css(".entry.skipped :is(time, h3, small)"))
    == ["7:45 PM", "The band · break 1 of 3", "Skipped"]
  expect tab.texts(css(".entry.read h3")) == ["The band"]
  expect read_to_the_end(tab) == [second.1, padrinos(16, 19), []]
  expect tab.texts(css(".finale p")) == ["20 padrinos, 4 cards, and nobody twice."]
}

test "the last card can be skipped to while breaks are left" {
  tab = open_at_seven(bands_night())
  _ = read_next_card(tab)
  tab.click("Skip to the last card")
  expect finish_card(tab) == padrinos(9, 20)
  expect tab.texts(css(".entry h3")) == ["The band", "The last card"]
}

test "two tabs can't both use one break, even if its card has no names" {
  tab = open_at_seven(bands_night(padrinos: each(1, 20)))
  _ = read_next_card(tab)
  if each(true, false) {
    tab.click("Read this card")
    skip(open_tab("/"))
    expect tab.is_visible("This card is out of date, because of a change in another tab.")
  } else {
    dance = read_card_elsewhere(tab, false)
    skip(tab)
    expect saved_dance(tab) == dance
  }
}

test "a double tap skips just one break" {
  tab = open_at_seven(bands_night())
  _ = read_next_card(tab)
  button = tab.bounding_box("Skip this break")
  for _ in 0..2 {
    tab.point_at(css("html"), button.x + 20.0, button.y + 20.0)
    tab.pointer_down()
    tab.pointer_up()
    wait(200ms)
  }

  expect tab.count(css(".entry.skipped")) == 1
}

test "on a laptop, both notices are in view from the end of the door's list" {
  set_time_limit(120s)
  tab = open_at_seven(bands_night_with_leaver(padrinos: 30))
  tab.resize(1280, 800)
  expect read_next_card(tab) == padrinos(1, 8)
  wait(110m)
  tab.scroll_by(css(".door"), 0.0, 5000.0)
  wait(1s)
  expect notice(tab) == ["The band · break 1 of 3"]
    and warned_as_leaving(tab) == ["P30 · leaves at 9:00 PM"]
  expect_below_notices(tab, css(".door li:last-child"), 800)
  tab.click("Read it now")
  expect finish_card(tab) == padrinos(9, 15) + ["P30"]
}
