// Whatever ids a file has, it's either refused, or the host can carry on with it.
import json
import ./evening { Evening }
import ./fixtures { family }
import ./words { Words }

const largest = Int.max_value()

fn file(next_act: Int, next_sponsor: Int, introduced: Int?) -> Text {
  cards = if introduced is some(act) {
    json.fill(`[{"card": {"occasion": {"before_act": ?}, "sponsors": []}, "at": 0}]`, act)
  } else {
    "[]"
  }

  "\{\"program\": \{\"next_id\": {next_act}}, \"next_id\": {next_sponsor}, \"readings\": {cards}}"
}

test "a card opens just if its act's id has been given out, though the act may be gone" {
  (next_act, introduced) = (each(0..=3), each(-1..=4))
  opened = json.try_decode<Evening>(file(next_act, 0, introduced))
  expect (opened is not none) == (0 <= introduced < next_act)
}

fn expect_usable(text: Str) {
  var dance = json.try_decode<Evening>(text) else return
  _ = dance.add_sponsor(family("Ruiz"))
  act = dance.add_act(Words("la cena", "dinner"), 60)
  expect not dance.has_begun(act)
  expect json.try_decode<Evening>(json.encode(dance)) == dance
}

test "a dance that opens can be added to, and then opens again" (
  next_act: Int,
  next_sponsor: Int,
  introduced: Int?,
) {
  expect_usable(file(next_act, next_sponsor, introduced))
}

test "so can one whose ids are about to run out" {
  expect_usable(file(each(0, largest - 1, largest), each(0, largest - 1, largest), none))
}
