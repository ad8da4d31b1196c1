// The padrinos, and what they gave.
import json { Json }
import ./night { NightTime }
import ./notes { Note }
import ./program { ActId }
import ./words { Words }

pub type SponsorId = distinct Int

// `act` is when the gift appears. It's none for one that's there all evening, such as the hall.
pub data Gift { what: Words, act: ActId? = none }

// A family that's `leaving` is still in the hall, but has its coats on.
pub type Presence = expected | here | leaving | gone

// An anonymous donor is a sponsor with no name. There's no hidden name to leak, on a card or
// anywhere else, and no note on how to say one.
pub data Sponsor {
  name: Text?,
  note: Note? = none,
  gifts: List<Gift> = [],
  leaves_at: NightTime? = none,
  presence: Presence = :expected,
} where name is not none or note is none

Sponsor is Json

pub spec fn Sponsor.goes_by(self, name: Text, note: Note?) -> Bool {
  @name == name and @note == note
}

pub fn Sponsor.is_in_hall(self) -> Bool { @presence is :here | :leaving }

// Nobody checks an anonymous donor in, since that would give them away. So they never count as
// absent.
pub fn Sponsor.is_absent(self) -> Bool {
  claim result == (@name is not none and @presence is :expected | :gone)

  @name is not none and not @is_in_hall()
}

pub fn Sponsor.gave_for(self, act: ActId) -> Bool {
  claim result == any gift in @gifts { gift.act == act }

  @gifts.any(gift => gift.act == act)
}

// Combines two entries that turned out to be one family.
pub fn Sponsor.joined_with(self, other: Sponsor) -> Sponsor {
  require @name is not none or other.note is none
  claim result.name == @name and result.presence == @presence
  claim every gift: Gift {
    result.gifts.has(gift) == (@gifts.has(gift) or other.gifts.has(gift))
  }

  // A gift that's entered again in just the same way isn't added.
  claim every gift in @gifts { result.gifts.count_of(gift) == @gifts.count_of(gift) }

  // A leaving time is only ever replaced by a new one, and never forgotten.
  claim result.leaves_at == if other.leaves_at is none { @leaves_at } else { other.leaves_at }

  // So is a note.
  claim result.note == if other.note is none { @note } else { other.note }

  new_gifts = other.gifts.filter(gift => not @gifts.has(gift))
  Sponsor {
    ..self,
    note: other.note else @note,
    gifts: @gifts + new_gifts,
    leaves_at: other.leaves_at else @leaves_at,
  }
}
