// Turns a card into the lines that the host reads.
import ./evening { Card, Evening }
import ./notes { Note }
import ./phrases
import ./sponsors { Sponsor }
import ./words { Language, Words }

part proofs/script

// There's one script for both languages. A sentence has two wordings, and a name has only one.
// A name carries its own note, which isn't one of the words that are read.
pub type Line = speech(Words) | gift(Words) | name(Text, Note?) | unnamed(Words) | ending(Words)

pub fn Line.in_language(self, language: Language) -> Text {
  claim if self is :name(name, _) { result == name }

  match self {
    :name(name, _) => name
    :speech(said) | :gift(said) | :unnamed(said) | :ending(said) => said.in_language(language)
  }
}

pub spec fn times_named(lines: [Line], name: Text) -> Int {
  lines.count(line => line is :name(said, _) and said == name)
}

// How a name is read: with which note, under which thanks, and whether after the words for the
// absent.
spec data Mention { name: Text?, note: Note?, under: Words?, is_among_absent: Bool }

spec fn mentions(lines: [Line]) -> [Mention] {
  last = lines.last() else return []
  earlier = lines[..lines.size - 1]
  :name(name, note) = last else return mentions(earlier)
  mentions(earlier)
    + [Mention { name, note, under: heading(earlier), is_among_absent: greets_absent(earlier) }]
}

// The thanks that these lines end with, if nothing but names has been read since.
spec fn heading(lines: [Line]) -> Words? {
  match try lines.last() {
    :gift(said) => said
    :name(_, _) => heading(lines[..lines.size - 1])
    else => none
  }
}

spec fn greets_absent(lines: [Line]) -> Bool { lines.has(:speech(phrases.to_the_absent)) }

// How these sponsors should be read. An anonymous donor has no name to mention.
spec fn owed(sponsors: [Sponsor]) -> [Mention] {
  sponsors.filter(sponsor => sponsor.name is not none).map(sponsor => mention_of(sponsor))
}

spec fn mention_of(sponsor: Sponsor) -> Mention {
  Mention {
    name: sponsor.name,
    note: sponsor.note,
    under: thanks_for_own_gifts(sponsor),
    is_among_absent: sponsor.is_absent(),
  }
}

// Only claims use this, so that a slip in `lead` can't get into them too.
fn thanks_for_own_gifts(sponsor: Sponsor) -> Words {
  phrases.thanks_for(sponsor.gifts.map(gift => gift.what))
}

pub fn script(dance: Evening, card: Card) -> List<Line> {
  spec on_card = card.sponsors.map(id => dance.sponsors[id])

  // Each name is read once for each sponsor who has it, with its own note and under its own gifts,
  // and no other name is read. The absent, and only they, follow the words for the absent.
  claim is_permutation(mentions(result), owed(on_card))

  // Those words are only said if someone on the card is absent.
  claim greets_absent(result) == any id in card.sponsors { dance.sponsors[id].is_absent() }

  // These two follow from the first, and stay because `HeldCard.lines` is proved from them. It
  // can't use the first, since a card in hand still names as absent a family that has since
  // arrived.
  claim every name: Text {
    times_named(result, name) == card.sponsors.count(id => dance.sponsors[id].name == name)
  } by {
    mentions_give_counts(result, on_card, name, none)
  }

  claim every name: Text {
    every note: Note? {
      result.count_of(:name(name, note))
        == card.sponsors.count(id => dance.sponsors[id].goes_by(name, note))
    }
  } by {
    mentions_give_counts(result, on_card, name, note)
  }

  var lines = List<Line>()
  if opening(dance, card) is some(said) { lines.push(:speech(said)) }
  body = thanks(in_reading_order(dance, card))
  spec heard = mentions(body)
  prove is_permutation(heard, owed(on_card))
  proof opening_changes_nothing(lines, body)
  lines.append(body)
  prove mentions(lines) == heard
  if not card.sponsors.is_empty() { lines.push(:speech(phrases.cheer(dance.cards_read()))) }
  if ending(dance, card) is some(said) { lines.push(:ending(said)) }
  prove mentions(lines) == heard
  lines
}

fn opening(dance: Evening, card: Card) -> Words? {
  claim result != phrases.to_the_absent

  if dance.readings.is_empty() and card.occasion is not :closing {
    return phrases.welcome(dance.program.association)
  }

  if card.sponsors.is_empty() { return none }
  match card.occasion {
    :before_act(_) => phrases.opening(dance.cards_read())
    :in_break(_) | :skipped_break(_) | :pause => phrases.pause_opening
    :closing => phrases.last_opening
  }
}

fn ending(dance: Evening, card: Card) -> Words? {
  match card.occasion {
    :before_act(id) => phrases.introduction((try dance.program.act(id)).title)
    :in_break(which) => phrases.resumption((try dance.program.act(which.act)).title)
    :skipped_break(_) | :pause => none
    :closing => phrases.farewell
  }
}

fn in_reading_order(dance: Evening, card: Card) -> List<Sponsor> {
  claim absent_are_last(result)
  claim is_permutation(result, card.sponsors.map(id => dance.sponsors[id]))

  card.sponsors.map(id => dance.sponsors[id]).sorted_by(sponsor => place(sponsor, card))
}

// The absent go last, and otherwise the next act's own sponsors do, so that their applause leads
// into it. Those who shared a gift go together.
fn place(sponsor: Sponsor, card: Card) -> (Bool, Bool, Text, Bool) {
  claim result.0 == sponsor.is_absent()

  leads_into_act = card.occasion is :before_act(act) and sponsor.gave_for(act)
  (sponsor.is_absent(), leads_into_act, lead(sponsor).spanish, sponsor.name is none)
}

// A card is sorted by `place` alone, so a note moves nobody on it.
pub proof fn notes_change_no_place(sponsor: Sponsor, card: Card) {
  claim place(sponsor, card) == place(Sponsor { ..sponsor, note: none }, card)
}

fn lead(sponsor: Sponsor) -> Words {
  claim result == thanks_for_own_gifts(sponsor)

  phrases.thanks_for(sponsor.gifts.map(gift => gift.what))
}

fn share_a_sentence(first: Sponsor, second: Sponsor) -> Bool {
  first.is_absent() == second.is_absent() and lead(first) == lead(second)
}

spec fn absent_are_last(ordered: [Sponsor]) -> Bool {
  every later in 0..ordered.size {
    every earlier in 0..later {
      ordered[later].is_absent() or not ordered[earlier].is_absent()
    }
  }
}

fn thanks(ordered: [Sponsor]) -> List<Line> {
  proved require absent_are_last(ordered)
  claim mentions(result) == owed(ordered)
  claim greets_absent(result) == any sponsor in ordered { sponsor.is_absent() }

  var lines = List<Line>(), unnamed = 0
  for i, sponsor in ordered {
    invariant greets_absent(lines) == any done in ordered[..i] { done.is_absent() }
    invariant mentions(lines) == owed(ordered[..i])
    invariant if 0 < i < ordered.size and share_a_sentence(ordered[i - 1], ordered[i]) {
      heading(lines) == lead(ordered[i])
    }

    spec start = lines
    if sponsor.is_absent() and (i == 0 or not ordered[i - 1].is_absent()) {
      lines.push(:speech(phrases.to_the_absent))
    }

    if i == 0 or not share_a_sentence(ordered[i - 1], sponsor) { lines.push(:gift(lead(sponsor))) }
    prove mentions(lines) == mentions(start)
    prove heading(lines) == thanks_for_own_gifts(sponsor)
    prove greets_absent(lines) == sponsor.is_absent()
    if sponsor.name is some(name) { lines.push(:name(name, sponsor.note)) } else { unnamed += 1 }
    prove heading(lines) == thanks_for_own_gifts(sponsor)
    prove mentions(lines) == mentions(start) + owed([sponsor])
    ends_sentence = i + 1 == ordered.size or not share_a_sentence(sponsor, ordered[i + 1])
    if ends_sentence and unnamed > 0 {
      lines.push(:unnamed(phrases.unnamed_donors(unnamed)))
      unnamed = 0
    }
  }

  lines
}
