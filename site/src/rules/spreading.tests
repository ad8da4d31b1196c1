// Compares the planner with a plain model of README.md's rules for sharing out the thanks. The
// model uses none of the planner's helpers.
import ./evening { Evening }
import ./fixtures { three_acts }
import ./night
import ./planner
import ./program { ActId }
import ./sponsors { Gift, Presence, Sponsor, SponsorId }
import ./words { Words }

// The dance has three acts, so a gift for act 3 is there all evening.
type ActNumber = Int where 0 <= it <= 3

data Kind { act: ActNumber, second_act: ActNumber?, presence: Presence, is_named: Bool }

// Guests come in groups, so that there are often more of them than fit on a card.
type GroupSize = Int where 1 <= it <= 7
type Groups = List<(Kind, GroupSize)> where it.size <= 8

data Guest { id: Int, acts: List<Int>, is_leaving: Bool }

// `waiting` has those who could be thanked, in the order that they were entered.
type Model { waiting: List<Guest> = [], next_act: Int }

fn Model.ids(self, wanted: fn(Guest) -> Bool) -> List<Int> {
  @waiting.filter(wanted).map(guest => guest.id)
}

fn Model.latecomers(self) -> List<Int> {
  @ids(guest => not guest.acts.is_empty() and guest.acts.all(act => act < @next_act))
}

fn Model.all_evening(self) -> List<Int> { @ids(guest => guest.acts.is_empty()) }

fn topped_up(card: [Int], others: [Int], size: Int) -> List<Int> {
  fresh = others.filter(id => not card.has(id))
  (card + fresh[..(size - card.size).clamp(0, fresh.size)]).sorted()
}

fn Model.act_card(self) -> List<Int> {
  share = @waiting.size.ceil_div(3 - @next_act)
  due = @ids(guest => guest.is_leaving or guest.acts.has(@next_act))
  topped_up(topped_up(due, @latecomers(), max(share, 4)), @all_evening(), share)
}

fn Model.pause_card(self) -> List<Int> {
  var card = topped_up(@ids(guest => guest.is_leaving), @latecomers() + @all_evening(), 4)
  for act in @next_act..3 {
    if card.is_empty() { card = topped_up([], @ids(guest => guest.acts.has(act)), 4) }
  }

  card
}

fn enroll(edit dance: Evening, edit model: Model, kind: Kind) {
  acts: List<Int> = [kind.act, kind.second_act else kind.act]
  id = dance.add_sponsor(Sponsor {
    name: if kind.is_named { "Ruiz" } else { none },
    gifts: acts.map(act => Gift { what: Words("pan", "bread"), act: ActId(act) }),
    presence: kind.presence,
  })

  if not kind.is_named or kind.presence is :here | :leaving {
    is_leaving = kind.is_named and kind.presence is :leaving
    model.waiting.push(Guest { id: Int(id), acts: acts.filter(act => act < 3), is_leaving })
  }
}

type Pauses = Int where 0 <= it <= 2

// Each parameter has who is entered before that act, and how many pauses the host then fills.
test "acts and pauses take just those whom the model does" (
  first: (Groups, Pauses),
  second: (Groups, Pauses),
  third: (Groups, Pauses),
) {
  now = night.at(19, 0)
  var dance = three_acts(), model = Model { next_act: 0 }
  for (groups, pauses) in [first, second, third] {
    for (kind, size) in groups {
      for _ in 0..size { enroll(edit dance, edit model, kind) }
    }

    for turn in 0..=pauses {
      is_pause = turn < pauses
      card = if is_pause { planner.pause_card(dance, now) } else { planner.next_card(dance, now) }
      expected = if is_pause { model.pause_card() } else { model.act_card() }
      expect (card?.sponsors else []) == expected.map(id => SponsorId(id))
      if card is some(composed) { expect dance.record(composed, now) }
      model.waiting.retain(guest => not expected.has(guest.id))
    }

    model.next_act += 1
  }

  // Nobody who's in the hall for the final act has to wait for the closing.
  expect model.waiting.is_empty()
}
