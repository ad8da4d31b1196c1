// Who might be gone before the host next has the microphone.
import ./evening { Evening }
import ./night { NightTime }
import ./sponsors { Sponsor, SponsorId }

// Acts run over, and families head for the door a little early.
const margin_minutes = 15

// When the act on stage should end, or the program should start. If that has passed, it's now.
pub fn next_card_at(dance: Evening, now: NightTime) -> NightTime {
  var due = dance.program.starts_at
  for reading in dance.readings {
    if reading.card.occasion is :before_act(id) {
      due = night.later(reading.at, dance.program.act(id)?.minutes else 0)
    }
  }

  max(now, due)
}

fn may_leave_by(sponsor: Sponsor, time: NightTime) -> Bool {
  if sponsor.name is none or not sponsor.is_in_hall() { return false }
  sponsor.presence is :leaving
    or (sponsor.leaves_at is some(leaves_at) and leaves_at <= time + margin_minutes)
}

pub fn leaving_by(dance: Evening, time: NightTime) -> List<SponsorId> {
  claim every id: SponsorId {
    result.has(id)
      == (dance.sponsors.get(id) is some(sponsor)
        and may_leave_by(sponsor, time)
        and not dance.is_thanked(id))
  }

  dance.unthanked().filter(id => may_leave_by(dance.sponsors[id], time))
}

// The families to warn the host about.
pub fn at_risk(dance: Evening, now: NightTime) -> List<SponsorId> {
  // Nobody who's putting their coat on goes unnoticed.
  claim every id, sponsor in dance.sponsors {
    if sponsor.name is not none and sponsor.presence is :leaving {
      result.has(id) == not dance.is_thanked(id)
    }
  }

  leaving_by(dance, next_card_at(dance, now))
}
