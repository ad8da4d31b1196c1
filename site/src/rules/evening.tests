import ./fixtures { bands_night, dinner, family, three_acts, waltz }

fn pause(ids: List<SponsorId>) -> Card { Card { occasion: :pause, sponsors: ids } }
fn closing(ids: List<SponsorId>) -> Card { Card { occasion: :closing, sponsors: ids } }

test "a sponsor can't be thanked twice, on one card or on two" {
  var dance = three_acts()
  ruiz = dance.add_sponsor(family("Ruiz"))
  expect not dance.record(pause([ruiz, ruiz]), 0)
  expect dance.record(pause([ruiz]), 0)
  expect not dance.record(pause([ruiz]), 0)
  expect not dance.record(closing([ruiz]), 0)
}

test "an absent family is only on the last card, which can't leave them out" {
  var dance = three_acts()
  ruiz = dance.add_sponsor(family("Ruiz", presence: each(Presence.expected, Presence.gone)))
  expect not dance.record(pause([ruiz]), 0)
  expect not dance.record(closing([]), 0)
  expect dance.record(closing([ruiz]), 0)
  expect dance.is_over()
  expect dance.add_sponsor(family("Vega")) fails Refusal.evening_over
}

test "acts are introduced in order, once each" {
  var dance = three_acts()
  expect not dance.record(Card { occasion: :before_act(waltz), sponsors: [] }, 0)
  expect dance.record(Card { occasion: :before_act(dinner), sponsors: [] }, 0)
  expect not dance.record(Card { occasion: :before_act(dinner), sponsors: [] }, 0)
}

const the_band = ActId(0)

fn introduction(act: ActId) -> Card { Card { occasion: :before_act(act), sponsors: [] } }

fn in_break(number: Int) -> Card {
  Card { occasion: :in_break(Break { act: the_band, number }), sponsors: [] }
}

test "breaks are read in order, once each, between their act and the next" {
  var dance = bands_night()
  raffle = dance.add_act(Words("la rifa", "the raffle"), 20)
  turns = [introduction(the_band), in_break(1), in_break(2), in_break(3), introduction(raffle)]
  for i, turn in turns {
    for other in turns[..] + [in_break(0), in_break(4)] {
      expect dance.accepts(other) == (other == turn)
    }

    expect dance.record(pause([SponsorId(i)]), 0)
    expect dance.record(turn, 0)
  }
}

test "only the next break can be skipped, which thanks nobody and is no card" {
  var dance = bands_night()
  (first, second) = (Break { act: the_band, number: 1 }, Break { act: the_band, number: 2 })
  expect not dance.skip_break(first, 0)
  expect dance.record(introduction(the_band), 0)
  expect not dance.skip_break(second, 0)
  expect not dance.record(Card { occasion: :skipped_break(first), sponsors: [SponsorId(0)] }, 0)
  expect dance.skip_break(first, 0)
  expect not dance.skip_break(first, 0) and not dance.record(in_break(1), 0)
  expect (dance.next_break(), dance.unthanked().size, dance.cards_read()) == (second, 20, 1)
}

test "the evening can close with breaks left, and taking that back brings them back" {
  var dance = bands_night()
  expect dance.record(introduction(the_band), 0)
  expect dance.record(closing(dance.unthanked()), 0)
  expect dance.next_break() is none
  dance.take_back()
  expect dance.next_break() == Break { act: the_band, number: 1 }
}

test "taking a card back makes its sponsors wait again" {
  var dance = three_acts()
  ruiz = dance.add_sponsor(family("Ruiz"))
  expect dance.record(closing([ruiz]), 0)
  expect dance.remove_sponsor(ruiz) fails Refusal.already_thanked
  dance.take_back()
  expect not dance.is_over() and not dance.is_thanked(ruiz)
}

test "taking a card back leaves the earlier cards, and who's in the hall" {
  var dance = three_acts()
  ruiz = dance.add_sponsor(family("Ruiz"))
  vega = dance.add_sponsor(family("Vega", presence: :leaving))
  expect dance.record(pause([ruiz]), 0)
  earlier = copy dance
  expect dance.record(pause([vega]), 5)
  dance.take_back()
  expect dance == earlier
}

test "marking a family changes nothing else" {
  var dance = three_acts()
  ruiz = dance.add_sponsor(Sponsor { ..family("Ruiz"), leaves_at: 900 })
  dance.add_sponsor(family("Vega"))
  expect dance.record(pause([ruiz]), 0)
  presence = each(Presence.all)
  dance.mark(ruiz, presence)
  expect dance.sponsors.values()
    == [Sponsor { ..family("Ruiz", presence: presence), leaves_at: 900 }, family("Vega")]
  expect dance.readings == [Reading { card: pause([ruiz]), at: 0 }]
}

test "a correction leaves a family as it was marked" {
  var dance = three_acts()
  presence = each(Presence.all)
  ruiz = dance.add_sponsor(family("Ruis", presence: presence))
  dance.revise_sponsor(ruiz, family("Ruiz", act: waltz, presence: each(Presence.all)))
  expect dance.sponsors.values() == [family("Ruiz", act: waltz, presence: presence)]
}

test "a sponsor who turns anonymous leaves no name behind" {
  var dance = three_acts()
  ruiz = dance.add_sponsor(family("Ruiz"))
  expect dance.record(pause([ruiz]), 0)
  dance.revise_sponsor(ruiz, Sponsor { name: none })
  expect not json.encode(dance).contains("Ruiz")
  expect dance.revise_sponsor(ruiz, family("Ruiz")) fails Refusal.already_thanked
}

test "a restart keeps the sponsors and empties the hall" {
  var dance = three_acts()
  ruiz = dance.add_sponsor(family("Ruiz"))
  expect dance.record(pause([ruiz]), 0)
  dance.restart()
  expect dance.readings.is_empty()
  expect dance.sponsors.values() == [family("Ruiz", presence: :expected)]
}

test "a saved evening reads back, unless it was edited to break a rule" {
  var dance = three_acts()
  ruiz = dance.add_sponsor(family("Ruiz"))
  expect dance.record(closing([ruiz]), 0)
  saved = json.encode(dance)
  expect json.try_decode<Evening>(saved) == dance
  edited =
    saved.replace(`"sponsors":[0]`, each(`"sponsors":[]`, `"sponsors":[0,0]`, `"sponsors":[0,7]`))
  expect json.try_decode<Evening>(edited) is none
}

type ActNumber = Int where 0 <= it <= 3

type Replanning =
  | retitle(ActNumber)
  | retime(ActNumber)
  | add_break(ActNumber)
  | cut(ActNumber)
  | reorder(List<ActNumber>)

test "however the program is changed, only the titles of begun acts change" (
  steps: List<Replanning>,
) {
  var dance = three_acts(), expected = dance.program.acts[..each(0..=3)].list()
  for act in expected {
    expect dance.record(Card { occasion: :before_act(act.id), sponsors: [] }, 0)
  }

  for i, step in steps {
    match step {
      :retitle(n) => if dance.program.act(ActId(n)) is some(act) {
        title = Words("acto {i}", "act {i}")
        _ = dance.revise_act(Act { ..act, title })
        if n < expected.size { expected[n].title = title }
      }
      :retime(n) => if dance.program.act(ActId(n)) is some(act) {
        _ = dance.revise_act(Act { ..act, minutes: 5, breaks: 0 })
      }
      :add_break(n) => if dance.program.act(ActId(n)) is some(act) {
        _ = dance.revise_act(Act { ..act, minutes: max(act.minutes, 20), breaks: 1 })
      }
      :cut(n) => dance.remove_act(ActId(n))
      :reorder(order) => dance.arrange_acts(order.map(n => ActId(n)))
    }

    expect dance.begun_acts() == expected and dance.program.acts[..expected.size] == expected
  }
}
