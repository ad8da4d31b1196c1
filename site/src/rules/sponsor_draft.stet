// What the fields of a sponsor's form hold, which may not be fit to save yet.
import time { TimeOfDay }
import ./night
import ./notes
import ./sponsors { Gift, Sponsor }
import ./words { Words }

pub const blank_gift = Gift { what: Words {} }

// Making a donor anonymous only hides the other fields, so what's in them comes back if she changes
// her mind.
pub data SponsorDraft {
  name: Text = "",
  note_line: Text = "",
  is_anonymous: Bool = false,
  gifts: List<Gift> = [blank_gift],
  leaves_at: TimeOfDay? = none,
}

// What the form opens with. `saved` is none for a new sponsor.
pub fn SponsorDraft.new(saved: Sponsor?) -> SponsorDraft {
  sponsor = saved else return SponsorDraft {}
  SponsorDraft {
    name: sponsor.name else "",
    note_line: sponsor.note else "",
    is_anonymous: sponsor.name is none,
    gifts: if sponsor.gifts.is_empty() { [blank_gift] } else { sponsor.gifts },
    leaves_at: sponsor.leaves_at.map(at => night.to_clock(at)),
  }
}

pub fn SponsorDraft.is_note_too_long(self) -> Bool {
  not @is_anonymous and notes.is_too_long(@note_line)
}

// The sponsor that these fields describe, or none while the note is too long.
pub fn SponsorDraft.sponsor(self) -> Sponsor? {
  if @is_note_too_long() { return none }
  gifts = @gifts.filter(gift => not gift.what.is_blank() or gift.act is not none)
  if @is_anonymous { return Sponsor { name: none, gifts } }
  Sponsor {
    name: @name,
    note: notes.from_line(@note_line),
    gifts,
    leaves_at: @leaves_at.map(at => night.from_clock(at)),
  }
}

// A blank gift, or a space at the end of the note, is no change, since it wouldn't be saved.
pub fn SponsorDraft.has_changed_from(self, saved: Sponsor?) -> Bool {
  @sponsor() != SponsorDraft(saved).sponsor()
}
