// Turns a card into the lines that the host reads.
import ./evening { Card, Evening }
import ./phrases
import ./sponsors { Sponsor }
import ./words { Language, Words }

// There's one script for both languages. A sentence has two wordings, and a name has only one.
pub type Line = speech(Words) | gift(Words) | name(Text) | unnamed(Words) | ending(Words)

pub fn Line.in_language(self, language: Language) -> Text {
  claim if self is :name(name) { result == name }

  match self {
    :name(name) => name
    :speech(said) | :gift(said) | :unnamed(said) | :ending(said) => said.in_language(language)
  }
}

spec fn times_named(lines: [Line], name: Text) -> Int { lines.count(line => line == :name(name)) }

pub fn script(dance: Evening, card: Card) -> List<Line> {
  // Each name on the card is read once for each sponsor who has it, and no other name is read.
  claim every name: Text {
    times_named(result, name) == card.sponsors.count(id => dance.sponsors[id].name == name)
  }

  var lines = List<Line>()
  if opening(dance, card) is some(said) { lines.push(:speech(said)) }
  lines.append(
    thanks(card.sponsors.map(id => dance.sponsors[id]).sorted_by(sponsor => place(sponsor, card)))
  )
  if not card.sponsors.is_empty() { lines.push(:speech(phrases.cheer(dance.readings.size))) }
  if ending(dance, card) is some(said) { lines.push(:ending(said)) }
  lines
}

fn opening(dance: Evening, card: Card) -> Words? {
  if dance.readings.is_empty() and card.occasion is not :closing {
    return phrases.welcome(dance.program.association)
  }

  if card.sponsors.is_empty() { return none }
  match card.occasion {
    :before_act(_) => phrases.opening(dance.readings.size)
    :pause => phrases.pause_opening
    :closing => phrases.last_opening
  }
}

fn ending(dance: Evening, card: Card) -> Words? {
  match card.occasion {
    :before_act(id) => phrases.introduction((try dance.program.act(id)).title)
    :pause => none
    :closing => phrases.farewell
  }
}

// The absent go last, and otherwise the next act's own sponsors do, so that their applause leads
// into it. Those who shared a gift go together.
fn place(sponsor: Sponsor, card: Card) -> (Bool, Text, Bool) {
  goes_last = sponsor.is_absent() or (card.occasion is :before_act(act) and sponsor.gave_for(act))
  (goes_last, lead(sponsor).spanish, sponsor.name is none)
}

fn lead(sponsor: Sponsor) -> Words { phrases.thanks_for(sponsor.gifts.map(gift => gift.what)) }

fn share_a_sentence(first: Sponsor, second: Sponsor) -> Bool {
  first.is_absent() == second.is_absent() and lead(first) == lead(second)
}

fn thanks(ordered: [Sponsor]) -> List<Line> {
  claim every name: Text {
    times_named(result, name) == ordered.count(sponsor => sponsor.name == name)
  }

  var lines = List<Line>(), unnamed = 0
  for i, sponsor in ordered {
    if sponsor.is_absent() and (i == 0 or not ordered[i - 1].is_absent()) {
      lines.push(:speech(phrases.to_the_absent))
    }

    if i == 0 or not share_a_sentence(ordered[i - 1], sponsor) { lines.push(:gift(lead(sponsor))) }
    if sponsor.name is some(name) { lines.push(:name(name)) } else { unnamed += 1 }
    ends_sentence = i + 1 == ordered.size or not share_a_sentence(sponsor, ordered[i + 1])
    if ends_sentence and unnamed > 0 {
      lines.push(:unnamed(phrases.unnamed_donors(unnamed)))
      unnamed = 0
    }
  }

  lines
}
