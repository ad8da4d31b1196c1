// Compares the planner with a plain model of README.md's rules for sharing out the thanks. The
// model uses none of the planner's helpers.
import ./departures
import ./evening { Card, Evening }
import ./fixtures { three_acts }
import ./night { NightTime }
import ./planner
import ./program { ActId, Break, BreakCount }
import ./sponsors { Gift, Presence, Sponsor, SponsorId }
import ./words { Words }

// The dance has three acts, so a gift for act 3 is there all evening.
type ActNumber = Int where 0 <= it <= 3

data Kind { act: ActNumber, second_act: ActNumber?, presence: Presence, is_named: Bool }

// Guests come in groups, so that there are often more of them than fit on a card.
type GroupSize = Int where 1 <= it <= 7
type Groups = List<(Kind, GroupSize)> where it.size <= 8

data Guest { id: Int, acts: List<Int>, is_leaving: Bool, leaves_at: Int? }

// `waiting` has those who could be thanked, in the order that they were entered.
type Model { waiting: List<Guest> = [], next_act: Int }

fn Model.ids(self, wanted: fn(Guest) -> Bool) -> List<Int> {
  @waiting.filter(wanted).map(guest => guest.id)
}

fn Model.latecomers(self) -> List<Int> {
  @ids(guest => not guest.acts.is_empty() and guest.acts.all(act => act < @next_act))
}

fn Model.all_evening(self) -> List<Int> { @ids(guest => guest.acts.is_empty()) }

fn topped_up(card: [Int], others: [Int], size: Int) -> List<Int> {
  fresh = others.filter(id => not card.has(id))
  (card + fresh[..(size - card.size).clamp(0, fresh.size)]).sorted()
}

fn Model.gone_by(self, time: Int) -> List<Int> {
  @ids(guest => guest.is_leaving or (guest.leaves_at is some(at) and at - 15 <= time))
}

fn Model.act_card(self, following_at: Int) -> List<Int> {
  share = @waiting.size.ceil_div(3 - @next_act)
  due = topped_up(@gone_by(following_at), @ids(guest => guest.acts.has(@next_act)), @waiting.size)
  topped_up(topped_up(due, @latecomers(), max(share, 4)), @all_evening(), share)
}

// For the introduction or a break of an act that has breaks.
fn Model.queue_card(self, act: Int, following_at: Int, cards_left: Int) -> List<Int> {
  var groups = List.filled(4, List<Int>())
  for guest in @waiting {
    if @gone_by(following_at).has(guest.id) {
      groups[0].push(guest.id)
    } else if guest.acts.has(act) {
      groups[1].push(guest.id)
    } else if guest.acts.is_empty() {
      groups[3].push(guest.id)
    } else if guest.acts.all(other => other < act) {
      groups[2].push(guest.id)
    }
  }

  queue = groups.flat_map(group => group)
  topped_up(groups[0], queue, max(8, (queue.size + cards_left - 1) / cards_left))
}

fn Model.pause_card(self, next_at: Int) -> List<Int> {
  var card = topped_up(@gone_by(next_at), @latecomers() + @all_evening(), 4)
  for act in @next_act..3 {
    if card.is_empty() { card = topped_up([], @ids(guest => guest.acts.has(act)), 4) }
  }

  card
}

fn enroll(edit dance: Evening, edit model: Model, kind: Kind, leaves_at: NightTime? = none) {
  acts: List<Int> = [kind.act, kind.second_act else kind.act]
  id = dance.add_sponsor(Sponsor {
    name: if kind.is_named { "Ruiz" } else { none },
    gifts: acts.map(act => Gift { what: Words("pan", "bread"), act: ActId(act) }),
    presence: kind.presence,
    leaves_at,
  })

  if not kind.is_named or kind.presence is :here | :leaving {
    is_leaving = kind.is_named and kind.presence is :leaving
    model.waiting.push(Guest {
      id: Int(id),
      acts: acts.filter(act => act < 3),
      is_leaving,
      leaves_at: if kind.is_named { leaves_at } else { none },
    })
  }
}

type Pauses = Int where 0 <= it <= 2

// Each parameter has who is entered before that act, and how many pauses the host then fills.
test "acts and pauses take just those whom the model does" (
  first: (Groups, Pauses),
  second: (Groups, Pauses),
  third: (Groups, Pauses),
) {
  now = night.at(19, 0)
  var dance = three_acts(), model = Model { next_act: 0 }
  for (groups, pauses) in [first, second, third] {
    for (kind, size) in groups {
      for _ in 0..size { enroll(edit dance, edit model, kind) }
    }

    for turn in 0..=pauses {
      is_pause = turn < pauses
      card = if is_pause { planner.pause_card(dance, now) } else { planner.next_card(dance, now) }
      expected = if is_pause { model.pause_card(now) } else { model.act_card(now) }
      expect (card?.sponsors else []) == expected.map(id => SponsorId(id))
      if card is some(composed) { expect dance.record(composed, now) }
      model.waiting.retain(guest => not expected.has(guest.id))
    }

    model.next_act += 1
  }

  // Nobody who's in the hall for the final act has to wait for the closing.
  expect model.waiting.is_empty()
}

type CardNumber = Int where 0 <= it <= 9
type Stay = Int where 0 <= it <= 150

// A group is entered just before this card, and may mean to go that many minutes later.
data Arrival { kind: Kind, size: GroupSize, before: CardNumber, stay: Stay? }

// It takes a crowd to tell the groups apart. Those whose card never comes stay at home.
type Arrivals = List<Arrival> where 12 <= it.size <= 24

// How long the host takes to get to a card, which makes it early or late, and what she does first.
type Wait = Int where 0 <= it <= 40
data Habit { wait: Wait, fills_pause: Bool, skips_break: Bool }
type Habits = List<Habit> where 1 <= it.size <= 5

fn read(edit dance: Evening, edit model: Model, card: Card?, expected: [Int], now: NightTime) {
  expect (card?.sponsors else []) == expected.map(id => SponsorId(id))
  if card is some(composed) { expect dance.record(composed, now) }
  model.waiting.retain(guest => not expected.has(guest.id))
}

test "with breaks, each card is due when the model says, and takes just those whom it does" (
  breaks: (BreakCount, BreakCount, BreakCount),
  arrivals: Arrivals,
  habits: Habits,
) {
  set_time_limit(120s)
  acts = [(71, breaks.0), (100, breaks.1), (185, breaks.2)]
  var dance = Evening(), model = Model { next_act: 0 }
  for (minutes, n) in acts {
    dance.add_act(Words("la banda", "the band"), minutes, breaks: n)
  }

  var now = night.at(6, 0), planned = night.at(7, 0), introduced = 0, number = 0
  dance.set_start(planned)
  for act, (minutes, n) in acts {
    for k in 0..=n {
      habit = habits[number % habits.size]
      now += habit.wait
      for arrival in arrivals.filter(arrival => arrival.before == number) {
        for _ in 0..arrival.size {
          enroll(
            edit dance,
            edit model,
            arrival.kind,
            leaves_at: arrival.stay.map(stay => now + stay),
          )
        }
      }

      due = max(now, planned)
      expect departures.next_card_at(dance, now) == due
      expect departures.at_risk(dance, now) == model.gone_by(due).map(id => SponsorId(id))
      if habit.fills_pause {
        read(edit dance, edit model, planner.pause_card(dance, now), model.pause_card(due), now)
      }

      // Until it's read, an introduction is taken to come when it's due.
      part_ends = (k + 1) * minutes / (n + 1)
      following_at = if k == 0 { due + part_ends } else { max(now, introduced + part_ends) }
      expected = if n == 0 {
        model.act_card(following_at)
      } else {
        model.queue_card(act, following_at, n + 1 - k)
      }

      if k > 0 and habit.skips_break {
        expect dance.skip_break(Break { act: ActId(act), number: k }, now)
      } else {
        read(edit dance, edit model, planner.next_card(dance, now), expected, now)
      }

      if k == 0 { introduced = now }
      model.next_act = act + 1
      planned = introduced + part_ends
      number += 1
    }
  }

  expect planner.next_card(dance, now) == planner.last_card(dance)
  expect departures.next_card_at(dance, now) == max(now, planned)

  // Nobody who's in the hall has to wait for the closing, unless the very last break was skipped.
  expect model.waiting.is_empty()
    or (breaks.2 > 0 and habits[(number - 1) % habits.size].skips_break)
}
