// Saving the dance to a file, and opening one.
import json
import test_tabs { BrowserTab, css, open_tab, wait }
import ../host {
  add_act, add_sponsor, choose_from_menu, download_copy, go_to, names_on, open_copy, open_dance,
  open_sample, read_next_card, read_to_the_end, saved_dance, saved_notes, saved_text, store_dance,
  store_text,
}
import ../rules/evening { Card, Evening }
import ../rules/fixtures { bands_night_with_leaver, dinner, family, sound_backup, three_acts }
import ../rules/program { id_limit }
import ../rules/sponsors { Sponsor }
import ../state { Saved }

with test_tabs

test "a dance goes on from the same card on another device" {
  laptop = open_sample()
  _ = read_next_card(laptop)
  file = download_copy(laptop)
  phone = open_tab("/", browser: "phone")
  open_copy(phone, file)
  phone.click("Replace it")
  expect read_next_card(phone) == ["Florería Azucena"]
}

test "a file that isn't a dance changes nothing" {
  tab = open_sample()
  open_copy(tab, each("", `{}`, "name,gift").bytes)
  expect tab.is_visible("That file isn't a dance from this page. Nothing was changed.")
  tab.click("Close")
  expect tab.is_visible("Padrinos thanked: 4 of 16")
}

test "a file that's written by hand opens if it keeps the rules" {
  tab = open_sample()
  open_copy(tab, sound_backup.bytes)
  tab.click("Replace it")
  expect tab.texts(css(".finale p")) == ["3 padrinos, 2 cards, and nobody twice."]
}

table Breach            | sound: Str              | broken: Str {
  on_two_cards          | `[1, 2]`                | `[0, 1, 2]`
  twice_on_one_card     | `[1, 2]`                | `[1, 2, 2]`
  left_off_last_card    | `[1, 2]`                | `[1]`
  stranger_on_a_card    | `[1, 2]`                | `[1, 2, 7]`
  card_after_closing    | `{"before_act": 0}`     | `"closing"`
  sponsors_share_an_id  | `[2, {"name": "Luna"}]` | `[2, {"name": "Luna"}], [2, {"name": "Soto"}]`
  sponsor_id_comes_back | `"next_id": 3`          | `"next_id": 2`
  acts_share_an_id      | `"id": 1`               | `"id": 0`
  act_id_comes_back     | `"next_id": 2`          | `"next_id": 1`
  card_for_a_future_act | `"before_act": 0`       | `"before_act": 2`
  no_sponsor_id_is_left | `"next_id": 3`          | `"next_id": 9223372036854775807`
  no_act_id_is_left     | `"next_id": 2`          | `"next_id": 9223372036854775807`
  time_is_off_the_clock | `840`                   | `1440`
}

test "a file that's well formed but breaks a rule changes nothing" {
  breach = each(Breach.all)
  broken = sound_backup.replace(breach.sound, breach.broken)
  expect broken != sound_backup and json.try_decode<json.Tree>(broken) is not none
  tab = open_sample()
  before = saved_dance(tab)
  open_copy(tab, broken.bytes)
  expect tab.is_visible("That file isn't a dance from this page. Nothing was changed.")
  expect saved_dance(tab) == before
}

const copy_from_before_breaks: [u8] = embed "sample_before_breaks.json"
const copy_from_before_notes: [u8] = embed "sample_before_notes.json"

test "a copy from before there were breaks or notes opens with none, and has the same cards to come" {
  set_time_limit(120s)
  old_copy = each(copy_from_before_breaks, copy_from_before_notes)
  tab = open_tab("/")
  if each(true, false) {
    open_copy(tab, old_copy)
    tab.click("Replace it")
  } else {
    store_text(tab, old_copy.utf8_lossy())
  }

  fresh = open_tab("/", browser: "phone")
  fresh.click("Try a sample dance")
  expect saved_dance(tab).program.acts.map(act => act.breaks) == [0, 0, 0, 0, 0, 0]
  expect saved_notes(tab).is_empty() and saved_notes(fresh).is_empty()
  cards = read_to_the_end(tab)
  expect cards.size == 5 and cards == read_to_the_end(fresh)
}

test "a skip goes along with a copy, unless it's repeated or its act has no breaks" {
  set_time_limit(120s)
  laptop = open_dance(bands_night_with_leaver(), is_sample: true)
  _ = read_next_card(laptop)
  laptop.click("Skip this break")
  wait(1s)
  file = download_copy(laptop).utf8_lossy()

  phone = open_tab("/", browser: "phone")
  skip = `{"card":{"occasion":{"skipped_break":{"act":0,"number":1}},"sponsors":[]},"at":825}`
  for (sound, broken) in [
    (skip, List.filled(4, skip).join(",")[..]),
    (`"breaks":3`, `"breaks":0`),
  ] {
    open_copy(phone, file.replace(sound, broken).bytes)
    expect phone.is_visible("That file isn't a dance from this page. Nothing was changed.")
    expect saved_text(phone) is none
    phone.click("Close")
  }

  open_copy(phone, file.bytes)
  phone.click("Replace it")
  expect phone.texts(css(".entry.skipped h3")) == ["The band · break 1 of 3"]
  expect phone.texts(css(".next-card h2")) == ["The band · break 2 of 3"]
  expect names_on(phone, ".next-card") == ["P9", "P10", "P11", "P12", "P13", "P14", "P15", "P20"]
}

test "a file with one id left takes one more padrino and act, refuses the next, and still opens" {
  set_time_limit(120s)
  count = `"next_id": ` + "{id_limit - 1}"
  tab = open_tab("/")
  open_copy(tab, "\{\"dance\": \{{count}, \"program\": \{{count}}}}".bytes)
  tab.click("Replace it")
  go_to(tab, "Program")
  for title in ["Dinner", "Waltz"] { add_act(tab, "", title, "30") }
  expect tab.is_visible("This dance has no room for another act.")
  go_to(tab, "Padrinos")
  for name in ["Ruiz", "Vega"] { add_sponsor(tab, name, "", "the bread", "Dinner") }
  expect tab.is_visible("This dance has no room for another padrino.")
  tab.click("Cancel")
  expect read_to_the_end(tab) == [[], ["Ruiz"]]
  expect saved_dance(tab).program.acts.size == 1
}

test "a copy holds the whole dance, and replaces nothing until the host agrees" {
  laptop = open_sample()
  file = download_copy(laptop)
  phone = open_tab("/", browser: "phone")
  open_copy(phone, file)
  expect saved_text(phone) is none
  phone.click("Replace it")
  expect saved_dance(phone) == saved_dance(laptop)
}

const names_warning = "An older copy may still have the name of a donor who's now anonymous."
const thanks_warning = "Families thanked since the copy was made will come up again."

// Whether the question warns of names, and whether of thanks.
fn stakes_warned_of(tab: BrowserTab) -> (Bool, Bool) {
  expect tab.is_visible("Replace the dance on this device with the one in the file?")
  (tab.screen().contains(names_warning), tab.screen().contains(thanks_warning))
}

test "the question says what an older copy would undo" {
  set_time_limit(120s)
  tab = open_sample()
  before = saved_dance(tab)
  file = download_copy(tab)
  tab.click("Close")
  open_copy(tab, file)
  expect stakes_warned_of(tab) == (true, true)
  tab.click("Cancel")
  expect saved_dance(tab) == before
  tab.click("Close")

  choose_from_menu(tab, "Start the night over")
  tab.click("Start over")
  open_copy(tab, file)
  expect stakes_warned_of(tab) == (true, false)

  phone = open_tab("/", browser: "phone")
  open_copy(phone, file)
  expect stakes_warned_of(phone) == (false, false)
}

fn dance_with(has_anonymous_donor: Bool, has_read_card: Bool) -> Evening {
  var dance = three_acts()
  dance.add_sponsor(family("Ruiz"))
  dance.add_sponsor(Sponsor { name: if has_anonymous_donor { none } else { "Vega" } })
  if has_read_card {
    expect dance.record(Card { occasion: :before_act(dinner), sponsors: [] }, 0)
  }

  dance
}

test "a copy only replaces a dance once she's had each warning that's due, however late it arose" {
  set_time_limit(240s)
  at_first = (each(true, false), each(true, false))
  by_then = (each(true, false), each(true, false))
  tab = open_dance(dance_with(at_first.0, at_first.1))
  open_copy(tab, sound_backup.bytes)
  expect stakes_warned_of(tab) == at_first
  changed = dance_with(by_then.0, by_then.1)
  store_dance(tab, changed, is_heard: false)
  tab.click("Replace it")
  if (by_then.0 and not at_first.0) or (by_then.1 and not at_first.1) {
    expect saved_text(tab) == json.encode(Saved { dance: changed })
    expect stakes_warned_of(tab) == by_then
    tab.click("Replace it")
  }

  expect saved_dance(tab) == json.decode<Saved>(sound_backup).dance
}
