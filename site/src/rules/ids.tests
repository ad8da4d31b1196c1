// Whatever ids a file has, it's either refused, or the host can carry on with it.
import json
import ./evening { Evening, Refusal }
import ./fixtures { family }
import ./program { id_limit }
import ./words { Words }

const largest = Int.max_value()
const near_the_end = [0, id_limit - 1, id_limit, id_limit + 1, largest - 1, largest]

fn file(next_act: Int, next_sponsor: Int, introduced: Int?) -> Text {
  cards = if introduced is some(act) {
    json.fill(`[{"card": {"occasion": {"before_act": ?}, "sponsors": []}, "at": 0}]`, act)
  } else {
    "[]"
  }

  "\{\"program\": \{\"next_id\": {next_act}}, \"next_id\": {next_sponsor}, \"readings\": {cards}}"
}

test "a card opens just if its act's id has been given out, though the act may be gone" {
  (next_act, introduced) = (each(0..=3), each(-1..=4))
  opened = json.try_decode<Evening>(file(next_act, 0, introduced))
  expect (opened is not none) == (0 <= introduced < next_act)
}

// A list that has given out its very last id refuses another, so that the dance still opens.
fn expect_usable(next_act: Int, next_sponsor: Int, introduced: Int?) {
  var dance = json.try_decode<Evening>(file(next_act, next_sponsor, introduced)) else return
  if next_sponsor == id_limit {
    expect dance.add_sponsor(family("Ruiz")) fails Refusal.list_full
  } else {
    dance.add_sponsor(family("Ruiz"))
  }

  expect dance.program.has_room() == (next_act != id_limit)
  if dance.program.has_room() {
    act = dance.add_act(Words("la cena", "dinner"), 60)
    expect not dance.has_begun(act)
  }

  expect json.try_decode<Evening>(json.encode(dance)) == dance
}

test "a dance that opens can be added to, and then opens again" (
  next_act: Int,
  next_sponsor: Int,
  introduced: Int?,
) {
  expect_usable(next_act, next_sponsor, introduced)
}

test "so can one whose ids are about to run out" {
  expect_usable(each(near_the_end), each(near_the_end), none)
}
