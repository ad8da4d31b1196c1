// When the host next has the microphone, and who might be gone before then.
import ./evening { Evening, Reading, differ_only_in_notes }
import ./night { NightTime }
import ./program { Act, ActId, Break, Program }
import ./sponsors { Sponsor, SponsorId }

// Acts run over, and families head for the door a little early.
const margin_minutes = 15

// Only claims use these, and they share neither a helper nor the margin with the code below.
pub spec fn must_warn_of(sponsor: Sponsor, card_at: Int) -> Bool {
  sponsor.name is not none and match sponsor.presence {
    :leaving => true
    :here => sponsor.leaves_at is some(leaves_at) and leaves_at - card_at <= 15
    :expected | :gone => false
  }
}

// When the last act that these cards introduced should end. One that has been cut takes no time.
spec fn stage_is_free_at(plan: Program, readings: [Reading]) -> Int {
  latest = readings.last() else return plan.starts_at
  :before_act(id) =
    latest.card.occasion else return stage_is_free_at(plan, readings[..readings.size - 1])

  act = plan.acts.first_where(act => act.id == id) else return latest.at
  min(latest.at + act.minutes, night.at(5, 59))
}

// Break k of n is planned for k × minutes ÷ (n + 1) after its act was introduced. So the act's end
// is where one more break would be.
pub spec fn planned_for(dance: Evening, id: ActId, k: Int) -> Int {
  act = dance.program.acts.first_where(act => act.id == id) else return 0
  start =
    dance.readings.last_where(reading => reading.card.occasion == :before_act(id)) else return 0
  min(start.at + k * act.minutes / (act.breaks + 1), night.at(5, 59))
}

pub proof fn parts_end_in_order(dance: Evening, id: ActId, k: Int) {
  require k >= 0
  claim planned_for(dance, id, k) <= planned_for(dance, id, k + 1)
}

spec fn next_card_planned_for(dance: Evening) -> Int {
  coming = dance.next_break() else return stage_is_free_at(dance.program, dance.readings)
  planned_for(dance, coming.act, coming.number)
}

// When this part of a begun act should end, however early or late its breaks have been read.
pub fn part_ends_at(dance: Evening, act: Act, part: Int) -> NightTime {
  require dance.has_begun(act.id) and 1 <= part <= act.breaks + 1
  claim if dance.program.act(act.id) == act { result == planned_for(dance, act.id, part) }

  start = dance.readings.last_where(reading => reading.card.occasion == :before_act(act.id))
    else panic("it has begun")
  night.later(start.at, act.part_ends(part))
}

// When the act on stage should break or end, or the program should start. If that has passed, it's
// now.
pub fn next_card_at(dance: Evening, now: NightTime) -> NightTime {
  claim result == max(now, next_card_planned_for(dance))

  coming = dance.next_break() else return max(now, act_ends_at(dance))
  max(now, part_ends_at(dance, dance.act_of(coming), coming.number))
}

// Before the first act, this is when the program starts.
fn act_ends_at(dance: Evening) -> NightTime {
  claim result == stage_is_free_at(dance.program, dance.readings)

  var due = dance.program.starts_at
  for reading in dance.readings {
    if reading.card.occasion is :before_act(id) {
      due = night.later(reading.at, dance.program.act(id)?.minutes else 0)
    }
  }

  due
}

// The break that the host should be told about, if its time has come.
pub fn due_break(dance: Evening, now: NightTime) -> Break? {
  claim result == if next_card_planned_for(dance) <= now { dance.next_break() } else { none }

  if next_card_at(dance, now) == now { dance.next_break() } else { none }
}

fn may_leave_by(sponsor: Sponsor, time: NightTime) -> Bool {
  if sponsor.name is none or not sponsor.is_in_hall() { return false }
  sponsor.presence is :leaving
    or (sponsor.leaves_at is some(leaves_at) and leaves_at <= time + margin_minutes)
}

pub fn leaving_by(dance: Evening, time: NightTime) -> List<SponsorId> {
  claim every id: SponsorId {
    result.has(id)
      == (dance.sponsors.get(id) is some(sponsor)
        and must_warn_of(sponsor, time)
        and not dance.is_thanked(id))
  }

  dance.unthanked().filter(id => may_leave_by(dance.sponsors[id], time))
}

// The families to warn the host about.
pub fn at_risk(dance: Evening, now: NightTime) -> List<SponsorId> {
  spec card_at = max(now, next_card_planned_for(dance))
  claim every id: SponsorId {
    result.has(id)
      == (dance.sponsors.get(id) is some(sponsor)
        and must_warn_of(sponsor, card_at)
        and not dance.is_thanked(id))
  }

  // Nobody who's putting their coat on goes unnoticed.
  claim every id, sponsor in dance.sponsors {
    if sponsor.name is not none and sponsor.presence is :leaving {
      result.has(id) == not dance.is_thanked(id)
    }
  }

  // Nor does anyone who's still in the hall once their time to go has come.
  claim every id, sponsor in dance.sponsors {
    if sponsor.name is not none and sponsor.presence is :here and sponsor.leaves_at is some(time) {
      time > now or result.has(id) or dance.is_thanked(id)
    }
  }

  leaving_by(dance, next_card_at(dance, now))
}

// A note has no bearing on who may leave.
pub proof fn same_leaving(first: Evening, second: Evening, time: NightTime) {
  require differ_only_in_notes(first, second)
  claim leaving_by(first, time) == leaving_by(second, time)

  filter_same(
    first.unthanked(),
    id => may_leave_by(first.sponsors[id], time),
    id => may_leave_by(second.sponsors[id], time),
  )
}
