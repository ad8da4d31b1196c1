// Families that share a name. Only the host knows which of them a new gift is from.
import ./evening { Evening, Refusal, Seen }
import ./spelling { are_namesakes }
import ./sponsors { Sponsor }

// One of them, as she's shown it.
pub data Namesake { seen: Seen, is_thanked: Bool }

pub fn called(dance: Evening, name: Str) -> List<Namesake> {
  dance.sponsors
    .filter((_, sponsor) => sponsor.name is some(taken) and are_namesakes(taken, name))
    .map((id, sponsor) => Namesake { seen: Seen { id, sponsor }, is_thanked: dance.is_thanked(id) })
}

pub fn add_gifts(edit dance: Evening, chosen: Namesake, entered: Sponsor) {
  spec id = chosen.seen.id

  // It's refused just if they've changed since she saw them, or been thanked without her knowing.
  claim succeeds
    == (old dance.still_has(chosen.seen) and (chosen.is_thanked or not old dance.is_thanked(id)))
  claim if fails { identical(dance, old dance) }

  // The gifts go to the family that she chose, and to nobody else.
  claim if succeeds {
    dance.sponsors.get(id) is some(now) and every gift in entered.gifts { now.gifts.has(gift) }
  }

  // A note that she typed replaces theirs, and a blank line leaves it.
  claim if succeeds {
    dance.sponsors.get(id)?.note
      == if entered.note is none { chosen.seen.sponsor.note } else { entered.note }
  }

  claim every other, was in old dance.sponsors { other == id or dance.sponsors.get(other) == was }

  seen = chosen.seen
  if not dance.still_has(seen) { fail Refusal.changed_elsewhere }
  if dance.is_thanked(seen.id) and not chosen.is_thanked { fail Refusal.thanked_meanwhile }
  dance.revise_sponsor(seen.id, seen.sponsor.joined_with(entered))
}
