import json
import ./evening { Card }
import ./fixtures { dinner, family, three_acts }
import ./night { at }
import ./program { Break }
import ./sponsors { Presence }
import ./words { Words }

test "the next card is due when the act on stage ends, counted from when it really began" {
  var dance = three_acts()
  expect next_card_at(dance, at(18, 20)) == at(19, 0)
  expect dance.record(Card { occasion: :before_act(dinner), sponsors: [] }, at(19, 25))
  expect next_card_at(dance, at(19, 30)) == at(20, 25)
  expect next_card_at(dance, at(20, 40)) == at(20, 40)
}

test "the warning comes a quarter of an hour ahead, even across midnight" {
  var dance = three_acts()
  ruiz = dance.add_sponsor(Sponsor { ..family("Ruiz"), leaves_at: at(0, 5) })
  expect at_risk(dance, at(23, 49)).is_empty()
  expect at_risk(dance, at(23, 50)) == [ruiz]
  expect at_risk(dance, at(0, 30)) == [ruiz]
}

test "a family that will leave during this act is warned of at once" {
  var dance = three_acts()
  expect dance.record(Card { occasion: :before_act(dinner), sponsors: [] }, at(19, 0))
  ruiz = dance.add_sponsor(Sponsor { ..family("Ruiz"), leaves_at: at(19, 50) })
  expect at_risk(dance, at(19, 5)) == [ruiz]
  expect dance.record(Card { occasion: :pause, sponsors: [ruiz] }, at(19, 6))
  expect at_risk(dance, at(19, 7)).is_empty()
}

test "there's no warning of a family that isn't in the hall" {
  var dance = three_acts()
  ruiz = family("Ruiz", presence: each(Presence.expected, Presence.gone))
  dance.add_sponsor(Sponsor { ..ruiz, leaves_at: at(19, 0) })
  expect at_risk(dance, at(19, 0)).is_empty()
}

test "a pause doesn't move the next card, and nor does an act that was cut hold it up" {
  var dance = three_acts()
  ruiz = dance.add_sponsor(family("Ruiz"))
  expect dance.record(Card { occasion: :before_act(dinner), sponsors: [] }, at(19, 0))
  expect dance.record(Card { occasion: :pause, sponsors: [ruiz] }, at(19, 20))
  expect next_card_at(dance, at(19, 25)) == at(20, 0)

  // A begun act can't be removed now, but a saved dance may have one that was.
  cut = json.encode(dance).replace(
    `{"id":0,"title":{"spanish":"la cena","english":"dinner"},"minutes":60,"breaks":0},`,
    "",
  )
  expect next_card_at(json.decode<Evening>(cut), at(19, 25)) == at(19, 25)
}

test "an act that runs past dawn warns of everyone who has a leaving time" {
  var dance = three_acts()
  ruiz = dance.add_sponsor(Sponsor { ..family("Ruiz"), leaves_at: at(5, 59) })
  dance.add_sponsor(family("Vega"))
  expect dance.record(Card { occasion: :before_act(dinner), sponsors: [] }, at(5, 30))
  expect at_risk(dance, at(5, 31)) == [ruiz]
}

test "there's no warning of a donor who turned anonymous while leaving" {
  var dance = three_acts()
  ruiz = dance.add_sponsor(family("Ruiz", presence: :leaving))
  dance.revise_sponsor(ruiz, Sponsor { name: none })
  expect at_risk(dance, at(19, 0)).is_empty()
}

test "breaks are due at whole minutes from the introduction, however early or late they're read" {
  var dance = Evening()
  act = dance.add_act(Words("la banda", "the band"), 100, breaks: 2)
  expect dance.record(Card { occasion: :before_act(act), sponsors: [] }, at(23, 10))
  read_at = each(at(23, 11), at(0, 45))
  for i, due in [at(23, 43), at(0, 16)] {
    expect next_card_at(dance, at(23, 12)) == due
    expect next_card_at(dance, due + 1) == due + 1
    expect dance.record(
      Card { occasion: :in_break(Break { act, number: i + 1 }), sponsors: [] },
      read_at,
    )
  }

  expect next_card_at(dance, at(23, 12)) == at(0, 50)
}
