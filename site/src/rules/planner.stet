// Chooses who goes on each card.
import ./departures { leaving_by, must_warn_of, next_card_at, part_ends_at, planned_for }
import ./evening { Card, Evening, Occasion, Reading, differ_only_in_notes }
import ./night { NightTime }
import ./program { Act, ActId, Break }
import ./sponsors { Sponsor, SponsorId }

// This proves that a note never changes who's on a card.
part proofs/planner

// A room stops listening after about this many names, so a card only has more when it must.
const comfortable_size = 4

// An act with breaks has a crowd to get through, and the band is resting.
const size_with_breaks = 8

// Only claims use these. A `Turn` is an act's introduction if its `number` is 0, and else that
// break.
spec data Turn { act: Act, number: Int }

spec fn next_turn(dance: Evening) -> Turn? {
  if dance.next_break() is some(coming) {
    return Turn {
      act: try dance.program.acts.first_where(act => act.id == coming.act),
      number: coming.number,
    }
  }

  Turn { act: try dance.program.acts.first_where(act => not dance.has_begun(act.id)), number: 0 }
}

spec fn has_gift_to_come(dance: Evening, sponsor: Sponsor) -> Bool {
  any act in dance.program.acts { sponsor.gave_for(act.id) and not dance.has_begun(act.id) }
}

// Whether they may be gone by the card that follows this one.
spec fn may_miss_card_after(dance: Evening, turn: Turn, now: NightTime, sponsor: Sponsor) -> Bool {
  must_warn_of(
    sponsor,
    if turn.number == 0 {
      next_card_at(dance, now) + turn.act.minutes / (turn.act.breaks + 1)
    } else {
      max(now, planned_for(dance, turn.act.id, turn.number + 1))
    },
  )
}

// Where a sponsor's gifts stand in the program. One that's still to come counts first.
type Timing = passed | any_time | to_come

fn timing(dance: Evening, id: SponsorId) -> Timing {
  proved require dance.sponsors.has(id)
  claim never panics
  claim if dance.sponsors.get(id) is some(sponsor) {
    (result is :to_come) == has_gift_to_come(dance, sponsor)
  }

  acts = dance.program.acts.filter(act => dance.sponsors[id].gave_for(act.id))
  if acts.is_empty() { return :any_time }
  if acts.all(act => dance.has_begun(act.id)) { :passed } else { :to_come }
}

// Those who haven't been thanked, and could be right now.
fn waiting(dance: Evening) -> List<SponsorId> {
  // `notes_change_no_card` needs the order too.
  claim result == dance.unthanked().filter(id => not dance.sponsors[id].is_absent())
  claim every id: SponsorId {
    result.has(id)
      == (dance.sponsors.get(id) is some(sponsor)
        and not sponsor.is_absent()
        and not dance.is_thanked(id))
  }

  dance.unthanked().filter(id => not dance.sponsors[id].is_absent())
}

fn waiting_for(dance: Evening, act: ActId) -> List<SponsorId> {
  claim every id, sponsor in dance.sponsors {
    result.has(id)
      == (sponsor.gave_for(act) and not sponsor.is_absent() and not dance.is_thanked(id))
  }

  waiting(dance).filter(id => dance.sponsors[id].gave_for(act))
}

fn waiting_with(dance: Evening, wanted: Timing) -> List<SponsorId> {
  // `notes_change_no_card` needs the order too.
  claim result == waiting(dance).filter(id => timing(dance, id) == wanted)
  claim every id: SponsorId {
    result.has(id) == (waiting(dance).has(id) and timing(dance, id) == wanted)
  }

  waiting(dance).filter(id => timing(dance, id) == wanted)
}

fn fill(edit chosen: Set<SponsorId>, candidates: [SponsorId], size: Int) {
  claim every id in old chosen { chosen.has(id) }
  claim every id in chosen { (old chosen).has(id) or candidates.has(id) }
  claim if chosen.is_empty() {
    (old chosen).is_empty() and (size <= 0 or candidates.is_empty())
  }

  for id in candidates {
    if chosen.size < size { chosen.add(id) }
  }
}

// Lists the chosen in the order that they were entered.
fn in_order(dance: Evening, chosen: Set<SponsorId>) -> List<SponsorId> {
  claim every id in result { result.count(other => other == id) == 1 }
  claim every id: SponsorId {
    result.has(id) == (chosen.has(id) and waiting(dance).has(id))
  }

  dance.unthanked().filter(id => chosen.has(id) and not dance.sponsors[id].is_absent())
}

// The card to read when the act on stage breaks or ends.
pub fn next_card(dance: Evening, now: NightTime) -> Card {
  // The host is never stuck with a card that can't be recorded.
  claim dance.is_over() or dance.accepts(result)
  claim every id in departures.at_risk(dance, now) { result.sponsors.has(id) }

  // A family in the hall is thanked by the last card of its gift's act. If the act has no breaks,
  // that's the introduction, so they never watch their gift appear without having been thanked.
  claim if next_turn(dance) is some(turn) and turn.number == turn.act.breaks {
    every id, sponsor in dance.sponsors {
      if sponsor.gave_for(turn.act.id) and not sponsor.is_absent() {
        dance.is_thanked(id) or result.sponsors.has(id)
      }
    }
  }

  // An act's last break leaves nobody in the hall unthanked, unless they're waiting for a later
  // act.
  claim if next_turn(dance) is some(turn) and 0 < turn.number == turn.act.breaks {
    every id, sponsor in dance.sponsors {
      sponsor.is_absent()
        or has_gift_to_come(dance, sponsor)
        or dance.is_thanked(id)
        or result.sponsors.has(id)
    }
  }

  // It's for the next break, or else the next act, and only closes the evening once there's
  // neither.
  claim result.occasion == match next_turn(dance) {
    some(turn) if turn.number == 0 => :before_act(turn.act.id)
    some(turn) => :in_break(Break { act: turn.act.id, number: turn.number })
    none => :closing
  }

  // A family that may be gone by the card after this one isn't left for it.
  claim if next_turn(dance) is some(turn) {
    every id, sponsor in dance.sponsors {
      if may_miss_card_after(dance, turn, now, sponsor) {
        dance.is_thanked(id) or result.sponsors.has(id)
      }
    }
  }

  // Nobody else is thanked early, while a gift of theirs is still to come.
  claim if next_turn(dance) is some(turn) {
    every id, sponsor in dance.sponsors {
      if result.sponsors.has(id) and has_gift_to_come(dance, sponsor) {
        sponsor.gave_for(turn.act.id) or may_miss_card_after(dance, turn, now, sponsor)
      }
    }
  }

  slot = next_slot(dance, now) else return last_card(dance)
  chosen = if slot.act.breaks == 0 {
    choose_for_act(dance, slot.act.id, slot.following_at)
  } else {
    choose_from_queue(dance, slot.act.id, slot.following_at, slot.cards_left)
  }

  prove every id in departures.at_risk(dance, now) { chosen.has(id) and waiting(dance).has(id) }
  Card { occasion: slot.occasion, sponsors: in_order(dance, chosen) }
}

// A card's place in the program. `following_at` is when the card after it is due, and `cards_left`
// is how many its act has left, counting this one.
data Slot { occasion: Occasion, act: Act, following_at: NightTime, cards_left: Int }

// The next break, or else the next act's introduction.
fn next_slot(dance: Evening, now: NightTime) -> Slot? {
  claim if result is some(slot) { next_card_at(dance, now) <= slot.following_at }

  if dance.next_break() is some(coming) {
    act = dance.act_of(coming)
    following_at = max(now, part_ends_at(dance, act, coming.number + 1))
    proof departures.parts_end_in_order(dance, coming.act, coming.number)
    return Slot {
      occasion: :in_break(coming),
      act,
      following_at,
      cards_left: act.breaks + 1 - coming.number,
    }
  }

  act = try dance.upcoming_acts().first()
  following_at = night.later(next_card_at(dance, now), act.part_ends(1))
  Slot { occasion: :before_act(act.id), act, following_at, cards_left: act.breaks + 1 }
}

// For the introduction of an act that has no breaks.
fn choose_for_act(dance: Evening, act: ActId, following_at: NightTime) -> Set<SponsorId> {
  claim every id in leaving_by(dance, following_at) { result.has(id) }
  claim every id in waiting_for(dance, act) { result.has(id) }
  claim every id, sponsor in dance.sponsors {
    if result.has(id) and has_gift_to_come(dance, sponsor) {
      sponsor.gave_for(act) or must_warn_of(sponsor, following_at)
    }
  }

  cannot_wait = leaving_by(dance, following_at) + waiting_for(dance, act)

  // Each card takes its share of the rest, so that they don't pile up at the end.
  share = waiting(dance).size.ceil_div(dance.upcoming_acts().size)
  var chosen = Set.of(cannot_wait)
  fill(edit chosen, waiting_with(dance, :passed), max(share, comfortable_size))
  fill(edit chosen, waiting_with(dance, :any_time), share)
  chosen
}

// For the introduction or a break of an act that has breaks. `cards_left` counts this one.
fn choose_from_queue(
  dance: Evening,
  act: ActId,
  following_at: NightTime,
  cards_left: Int,
) -> Set<SponsorId> {
  require cards_left > 0
  claim every id in leaving_by(dance, following_at) { result.has(id) }
  claim every id, sponsor in dance.sponsors {
    if result.has(id) and has_gift_to_come(dance, sponsor) {
      sponsor.gave_for(act) or must_warn_of(sponsor, following_at)
    }
  }

  claim if cards_left == 1 {
    every id, sponsor in dance.sponsors {
      if sponsor.gave_for(act) or not has_gift_to_come(dance, sponsor) {
        sponsor.is_absent() or dance.is_thanked(id) or result.has(id)
      }
    }
  }

  leaving = leaving_by(dance, following_at)
  groups = leaving
    + waiting_for(dance, act)
    + waiting_with(dance, :passed)
    + waiting_with(dance, :any_time)

  // A set keeps each padrino in the first group that they fit.
  queue = Set.of(groups).keys()
  size = max(size_with_breaks, queue.size.ceil_div(cards_left))
  prove every id in groups { queue.has(id) }
  prove if cards_left == 1 { size >= queue.size }
  Set.of(leaving + queue[..min(size, queue.size)])
}

// A card for right now, or none if there's nobody to thank.
pub fn pause_card(dance: Evening, now: NightTime) -> Card? {
  claim if result is some(card) { dance.accepts(card) }
  claim every id in departures.at_risk(dance, now) {
    result is some(card) and card.sponsors.has(id)
  }

  // A pause is never left empty while someone could be thanked.
  claim (result is none)
    == every id, sponsor in dance.sponsors { sponsor.is_absent() or dance.is_thanked(id) }
  claim if result is some(card) { card.occasion is :pause }

  ids = in_order(dance, choose_for_pause(dance, now))
  if ids.is_empty() { none } else { Card { occasion: :pause, sponsors: ids } }
}

fn choose_for_pause(dance: Evening, now: NightTime) -> Set<SponsorId> {
  claim every id in departures.at_risk(dance, now) { result.has(id) }
  claim every id in result { waiting(dance).has(id) }
  claim result.is_empty() == waiting(dance).is_empty()

  var chosen = Set.of(departures.at_risk(dance, now))
  fill(edit chosen, waiting_with(dance, :passed), comfortable_size)
  fill(edit chosen, waiting_with(dance, :any_time), comfortable_size)

  // Thanks that come early are better than silence, but they're the last resort.
  if chosen.is_empty() { fill(edit chosen, soonest_due(dance), comfortable_size) }
  chosen
}

fn soonest_due(dance: Evening) -> List<SponsorId> {
  claim result
    == match dance.upcoming_acts().first_where(act => not waiting_for(dance, act.id).is_empty()) {
      some(act) => waiting_for(dance, act.id)
      none => []
    }

  claim every id in result { waiting(dance).has(id) }
  claim if result.is_empty() {
    every id in waiting(dance) { not has_gift_to_come(dance, dance.sponsors[id]) }
  }

  for act in dance.upcoming_acts() {
    due = waiting_for(dance, act.id)
    if not due.is_empty() { return due }
  }

  prove every act in dance.program.acts {
    dance.has_begun(act.id) or waiting_for(dance, act.id).is_empty()
  }

  []
}

// The closing, which may come early. It has everyone who's left, whether or not they came.
pub fn last_card(dance: Evening) -> Card {
  claim result.occasion is :closing
  claim dance.is_over() or dance.accepts(result)

  Card { occasion: :closing, sponsors: dance.unthanked() }
}

// The cards still to come, if every act keeps to time and nobody else arrives.
pub fn forecast(dance: Evening, now: NightTime) -> List<Reading> {
  var future = copy dance
  while not future.is_over() {
    due = next_card_at(future, now)
    if not future.record(next_card(future, due), due) { panic("the next card is always accepted") }
  }

  future.readings[dance.readings.size..]
}
