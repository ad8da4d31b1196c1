import ./fixtures { band, dinner, family, three_acts, waltz }
import ./night { at }
import ./sponsors { Gift, Sponsor }
import ./words { Words }

const seven = at(19, 0)

fn names(dance: Evening, card: Card) -> Text {
  card.sponsors.map(id => dance.sponsors[id].name else "?").join(" ")
}

fn cards_to_come(dance: Evening) -> List<Text> {
  forecast(dance, seven).map(reading => names(dance, reading.card))
}

fn read_pause(edit dance: Evening) -> Text? {
  card = try pause_card(dance, seven)
  expect dance.record(card, seven)
  names(dance, card)
}

test "each gift is thanked as it appears, and the absent are gathered at the end" {
  var dance = three_acts()
  dance.add_sponsor(family("Ruiz", act: band))
  dance.add_sponsor(family("Vega", act: dinner))
  dance.add_sponsor(family("Luna", act: dinner, presence: :expected))
  dance.add_sponsor(family("Soto", presence: :gone))
  dance.add_sponsor(Sponsor { ..family("", act: waltz, presence: :expected), name: none })
  expect cards_to_come(dance) == ["Vega", "?", "Ruiz", "Luna Soto"]
}

test "gifts with no moment of their own are spread over the acts" {
  var dance = three_acts()
  for name in "A B C D E F G".words() { dance.add_sponsor(family(name)) }
  expect cards_to_come(dance) == ["A B C", "D E", "F G", ""]
}

test "latecomers are caught up first, a few at a time" {
  var dance = three_acts()
  expect dance.record(next_card(dance, seven), seven)
  dance.add_sponsor(family("Hall"))
  for name in "A B C D E".words() { dance.add_sponsor(family(name, act: dinner)) }
  expect cards_to_come(dance) == ["A B C D", "Hall E", ""]
}

test "a family that leaves before its gift appears is on the last card that it will hear" {
  var dance = three_acts()
  dance.add_sponsor(Sponsor { ..family("Ruiz", act: band), leaves_at: at(20, 15) })
  dance.add_sponsor(Sponsor { ..family("Vega", act: band), leaves_at: at(20, 16) })
  dance.add_sponsor(Sponsor { ..family("Luna", act: band), leaves_at: at(0, 30) })
  dance.add_sponsor(family("Soto", act: band, presence: :leaving))
  expect cards_to_come(dance) == ["Ruiz Soto", "Vega", "Luna", ""]
}

test "a family with two gifts is thanked at the first one that it's there for" {
  var dance = three_acts()
  gifts = [dinner, band].map(act => Gift { what: Words("algo", "something"), act })
  ruiz = dance.add_sponsor(Sponsor { name: "Ruiz", gifts })
  dance.add_sponsor(Sponsor { name: "Vega", gifts, presence: :here })
  expect cards_to_come(dance) == ["Vega", "", "", "Ruiz"]
  expect dance.record(next_card(dance, seven), seven)
  dance.mark(ruiz, :here)
  expect cards_to_come(dance) == ["", "Ruiz", ""]
}

test "pauses take those who are leaving, then latecomers, and gifts to come only at the last" {
  var dance = three_acts()
  expect dance.record(next_card(dance, seven), seven)
  dance.add_sponsor(family("Band", act: band))
  dance.add_sponsor(family("Waltz", act: waltz))
  for name in "A B C".words() { dance.add_sponsor(family(name)) }
  dance.add_sponsor(family("Late", act: dinner))
  dance.add_sponsor(family("Leaving", act: band, presence: :leaving))
  dance.add_sponsor(family("Absent", presence: :expected))
  expect read_pause(edit dance) == "A B Late Leaving"
  expect read_pause(edit dance) == "C"
  expect read_pause(edit dance) == "Waltz"
  expect read_pause(edit dance) == "Band"
  expect read_pause(edit dance) is none
}

test "the sponsor of an act that's cut is still thanked in the hall" {
  var dance = three_acts()
  dance.add_sponsor(family("Ruiz", act: band))
  dance.remove_act(band)
  expect cards_to_come(dance) == ["Ruiz", "", ""]
}

expect cards_to_come(Evening()) == [""]

expect forecast(three_acts(), at(19, 10)).map(reading => reading.at)
  == [at(19, 10), at(20, 10), at(20, 40), at(22, 10)]
