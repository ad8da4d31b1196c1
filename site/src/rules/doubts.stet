// Slips of typing that would get round the evening's rules. Each may be innocent, since two
// families can share a name and the Flores can give "las flores", so the host has the last word.
import text_search
import unicode
import ./evening { Evening }
import ./sponsors { Sponsor, SponsorId }

const titles_and_articles =
  "familia family don dona sr sra dr dra mr mrs de del el la los las the and of"

pub type Doubt =
  | namesake(SponsorId)    // A family that's entered twice would be thanked twice.
  | gives_name_away(Text)  // This would be read aloud, and has a name that's being withheld.

// `typed_name` is what the name's field held, even if the donor was then made anonymous.
pub fn doubt_about(dance: Evening, id: SponsorId?, entered: Sponsor, typed_name: Str) -> Doubt? {
  saved_name = (if id is some(known) { dance.sponsors.get(known)?.name } else { none }) else ""
  others = dance.sponsors.filter((other, _) => other != id)
  if entered.name is some(name) {
    if plain(name) == plain(saved_name) { return none }
    namesakes =
      others.filter((_, other) => other.name is some(taken) and plain(taken) == plain(name))
    return :namesake(try namesakes.keys().first())
  }

  telling = spoken_texts(dance, others.values() + [entered])
    .first_where(text => mentions(text, typed_name) or mentions(text, saved_name))
  :gives_name_away(try telling)
}

fn spoken_texts(dance: Evening, givers: [Sponsor]) -> List<Text> {
  gifts = givers.flat_map(sponsor => sponsor.gifts.map(gift => gift.what))
  entries = gifts + dance.program.acts.map(act => act.title)
  entries.flat_map(entry => [entry.spanish, entry.english]) + [dance.program.association]
}

// A surname alone is enough to give someone away, but a title or an article isn't.
fn mentions(text: Str, name: Str) -> Bool {
  plain(name)
    .words()
    .any(
      word => word.size > 1
        and not has_word(titles_and_articles, word)
        and has_word(plain(text), word)
    )
}

fn has_word(text: Str, word: Str) -> Bool { " {text} ".contains(" {word} ") }

// Leaves out capitals, accents, punctuation and extra spaces.
fn plain(text: Str) -> Text {
  var spaced = ""
  for char in text_search.fold(text).chars {
    spaced.push_char(if unicode.is_punctuation_or_symbol(char) { ' ' } else { char })
  }

  spaced.words().list().join(" ")
}
