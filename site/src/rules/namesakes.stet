// Families that share a name. One that's entered twice would be thanked twice, but two can have the
// same name, and only the host knows which of them a new gift is from.
import ./evening { Evening, Refusal, Seen }
import ./spelling { are_namesakes, plain_words }
import ./sponsors { Sponsor, SponsorId }

// One of them, as she's shown it.
pub data Namesake { seen: Seen, is_thanked: Bool }

// The namesakes to show her before `name` is saved. `id` is none for a new sponsor.
pub fn to_ask_about(dance: Evening, id: SponsorId?, name: Str) -> List<Namesake> {
  found = called(dance, name).filter(other => other.seen.id != id)
  saved_name =
    (if id is some(known) { dance.sponsors.get(known)?.name } else { none }) else return found

  // She has already answered for the saved name, so she's only asked again if something is new.
  has_same_words = plain_words(name) == plain_words(saved_name)
  if has_same_words and found.all(other => other.is_namesake_of(saved_name)) { [] } else { found }
}

fn Namesake.is_namesake_of(self, name: Str) -> Bool {
  @seen.sponsor.name is some(taken) and are_namesakes(taken, name)
}

fn called(dance: Evening, name: Str) -> List<Namesake> {
  dance.sponsors
    .filter((_, sponsor) => sponsor.name is some(taken) and are_namesakes(taken, name))
    .map((id, sponsor) => Namesake { seen: Seen { id, sponsor }, is_thanked: dance.is_thanked(id) })
}

pub fn add_gifts(edit dance: Evening, chosen: Namesake, entered: Sponsor) {
  spec id = chosen.seen.id

  // It's refused just if they've changed since she saw them, or been thanked without her knowing.
  claim succeeds
    == (old dance.still_has(chosen.seen) and (chosen.is_thanked or not old dance.is_thanked(id)))
  claim if fails { identical(dance, old dance) }

  // The gifts go to the family that she chose, and to nobody else.
  claim if succeeds {
    dance.sponsors.get(id) is some(now) and every gift in entered.gifts { now.gifts.has(gift) }
  }

  // A note that she typed replaces theirs, and a blank line leaves it.
  claim if succeeds {
    dance.sponsors.get(id)?.note
      == if entered.note is none { chosen.seen.sponsor.note } else { entered.note }
  }

  claim every other, was in old dance.sponsors { other == id or dance.sponsors.get(other) == was }

  seen = chosen.seen
  if not dance.still_has(seen) { fail Refusal.changed_elsewhere }
  if dance.is_thanked(seen.id) and not chosen.is_thanked { fail Refusal.thanked_meanwhile }
  dance.revise_sponsor(seen.id, seen.sponsor.joined_with(entered))
}
