import ./fixtures { band, bands_night, dinner, family, three_acts, waltz }
import ./night { at }
import ./sponsors { Gift, Sponsor }
import ./words { Words }

const seven = at(19, 0)

fn names(dance: Evening, card: Card) -> Text {
  card.sponsors.map(id => dance.sponsors[id].name else "?").join(" ")
}

fn cards_to_come(dance: Evening) -> List<Text> {
  forecast(dance, seven).map(reading => names(dance, reading.card))
}

fn read_pause(edit dance: Evening) -> Text? {
  card = try pause_card(dance, seven)
  expect dance.record(card, seven)
  names(dance, card)
}

test "each gift is thanked as it appears, and the absent are gathered at the end" {
  var dance = three_acts()
  dance.add_sponsor(family("Ruiz", act: band))
  dance.add_sponsor(family("Vega", act: dinner))
  dance.add_sponsor(family("Luna", act: dinner, presence: :expected))
  dance.add_sponsor(family("Soto", presence: :gone))
  dance.add_sponsor(Sponsor { ..family("", act: waltz, presence: :expected), name: none })
  expect cards_to_come(dance) == ["Vega", "?", "Ruiz", "Luna Soto"]
}

test "gifts with no moment of their own are spread over the acts" {
  var dance = three_acts()
  for name in "A B C D E F G".words() { dance.add_sponsor(family(name)) }
  expect cards_to_come(dance) == ["A B C", "D E", "F G", ""]
}

test "latecomers are caught up first, a few at a time" {
  var dance = three_acts()
  expect dance.record(next_card(dance, seven), seven)
  dance.add_sponsor(family("Hall"))
  for name in "A B C D E".words() { dance.add_sponsor(family(name, act: dinner)) }
  expect cards_to_come(dance) == ["A B C D", "Hall E", ""]
}

test "a family that leaves before its gift appears is on the last card that it will hear" {
  var dance = three_acts()
  dance.add_sponsor(Sponsor { ..family("Ruiz", act: band), leaves_at: at(20, 15) })
  dance.add_sponsor(Sponsor { ..family("Vega", act: band), leaves_at: at(20, 16) })
  dance.add_sponsor(Sponsor { ..family("Luna", act: band), leaves_at: at(0, 30) })
  dance.add_sponsor(family("Soto", act: band, presence: :leaving))
  expect cards_to_come(dance) == ["Ruiz Soto", "Vega", "Luna", ""]
}

test "a family with two gifts is thanked at the first one that it's there for" {
  var dance = three_acts()
  gifts = [dinner, band].map(act => Gift { what: Words("algo", "something"), act })
  ruiz = dance.add_sponsor(Sponsor { name: "Ruiz", gifts })
  dance.add_sponsor(Sponsor { name: "Vega", gifts, presence: :here })
  expect cards_to_come(dance) == ["Vega", "", "", "Ruiz"]
  expect dance.record(next_card(dance, seven), seven)
  dance.mark(ruiz, :here)
  expect cards_to_come(dance) == ["", "Ruiz", ""]
}

test "pauses take those who are leaving, then latecomers, and gifts to come only at the last" {
  var dance = three_acts()
  expect dance.record(next_card(dance, seven), seven)
  dance.add_sponsor(family("Band", act: band))
  dance.add_sponsor(family("Waltz", act: waltz))
  for name in "A B C".words() { dance.add_sponsor(family(name)) }
  dance.add_sponsor(family("Late", act: dinner))
  dance.add_sponsor(family("Leaving", act: band, presence: :leaving))
  dance.add_sponsor(family("Absent", presence: :expected))
  expect read_pause(edit dance) == "A B Late Leaving"
  expect read_pause(edit dance) == "C"
  expect read_pause(edit dance) == "Waltz"
  expect read_pause(edit dance) == "Band"
  expect read_pause(edit dance) is none
}

test "the sponsor of an act that's cut is still thanked in the hall" {
  var dance = three_acts()
  dance.add_sponsor(family("Ruiz", act: band))
  dance.remove_act(band)
  expect cards_to_come(dance) == ["Ruiz", "", ""]
}

fn padrinos(first: Int, last: Int) -> Text {
  List.filled_by(last - first + 1, i => "P{first + i}").join(" ")
}

test "the band's padrinos are thanked eight at a time, or in even shares if there are more" {
  expect cards_to_come(bands_night()) == [padrinos(1, 8), padrinos(9, 16), padrinos(17, 20), "", ""]
  expect forecast(bands_night(), seven).map(reading => reading.at)
    == [seven, at(19, 45), at(20, 30), at(21, 15), at(22, 0)]
  expect cards_to_come(bands_night(padrinos: 42))
    == [padrinos(1, 11), padrinos(12, 22), padrinos(23, 32), padrinos(33, 42), ""]
}

test "those who may be gone by the following break go first, and are warned of once it's late" {
  var dance = bands_night(padrinos: 18)
  p19 = dance.add_sponsor(Sponsor { ..family("P19", act: ActId(0)), leaves_at: at(20, 1) })
  dance.add_sponsor(Sponsor { ..family("P20", act: ActId(0)), leaves_at: at(20, 0) })
  expect names(dance, next_card(dance, seven)) == "{padrinos(1, 7)} P20"
  expect dance.record(next_card(dance, seven), seven)
  expect departures.at_risk(dance, each(seven..=at(19, 45))).is_empty()
  expect departures.at_risk(dance, at(19, 46)) == [p19]
  expect names(dance, next_card(dance, at(19, 45))) == "{padrinos(8, 14)} P19"
}

test "a card takes everyone who's leaving, however many they are" {
  var dance = bands_night()
  for n in 10..20 { dance.mark(SponsorId(n), :leaving) }
  expect cards_to_come(dance) == [padrinos(11, 20), padrinos(1, 8), padrinos(9, 10), "", ""]
}

test "an act with breaks takes its own, then latecomers, then all-evening gifts, and no later act's" {
  var dance = Evening()
  supper = dance.add_act(Words("la cena", "dinner"), 30)
  music = dance.add_act(Words("la banda", "the band"), 100, breaks: 2)
  raffle = dance.add_act(Words("la rifa", "the raffle"), 20)
  groups: List<(Str, ActId?)> = [
    ("A1 A2 A3", none),
    ("C1 C2 C3", supper),
    ("B1 B2 B3 B4 B5 B6", music),
    ("R1", raffle),
  ]
  for (group, act) in groups {
    for name in group.words() {
      dance.add_sponsor(family(name, act: act, presence: :expected))
    }
  }

  expect dance.record(next_card(dance, seven), seven)
  for id in dance.sponsors.keys() { dance.mark(id, :here) }
  expect cards_to_come(dance) == ["C1 C2 B1 B2 B3 B4 B5 B6", "A1 A2 A3 C3", "", "R1", ""]
  expect forecast(dance, seven).map(reading => reading.at)
    == [at(19, 30), at(20, 3), at(20, 36), at(21, 10), at(21, 30)]
}

expect cards_to_come(Evening()) == [""]

expect forecast(three_acts(), at(19, 10)).map(reading => reading.at)
  == [at(19, 10), at(20, 10), at(20, 40), at(22, 10)]
