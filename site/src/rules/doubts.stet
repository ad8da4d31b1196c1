// Slips of typing that would get round the evening's rules. Each may be innocent, since two
// families can share a name and the Flores can give "las flores", so the host has the last word.
import ./evening { Evening }
import ./namesakes { Namesake }
import ./sponsors { Sponsor, SponsorId }
import ./spelling { are_namesakes, is_title_or_article, plain }

pub type Doubt =
  | namesakes(List<Namesake>)    // A family that's entered twice would be thanked twice.
  | gives_name_away(List<Text>)  // These would be read aloud, and have a name that's withheld.

// `typed_name` is what the name's field held, even if the donor was then made anonymous.
pub fn doubt_about(dance: Evening, id: SponsorId?, entered: Sponsor, typed_name: Str) -> Doubt? {
  saved_name = if id is some(known) { dance.sponsors.get(known)?.name } else { none }
  if entered.name is some(name) {
    found = namesakes.called(dance, name).filter(other => other.seen.id != id)
    is_settled = saved_name is some(was) and was_asked(was, name, found)
    return if found.is_empty() or is_settled { none } else { :namesakes(found) }
  }

  // She's shown them all, since one answer covers them all.
  others = dance.sponsors.filter((other, _) => other != id)
  withheld = [telling_words(typed_name), telling_words(saved_name else "")]
  texts = spoken_texts(dance, others.values() + [entered])
    .filter(text => withheld.any(name => has_part_of(text, name)))
  names = others.values()
    .filter_map(other => other.name)
    .filter(other => withheld.any(name => has_all_of(other, name)))
  telling = Set.of(names + texts).keys()
  if telling.is_empty() { none } else { :gives_name_away(telling) }
}

// She isn't asked again about a name that has kept its words, unless it has gained a namesake.
fn was_asked(saved_name: Str, name: Str, found: [Namesake]) -> Bool {
  plain(name) == plain(saved_name)
    and found.all(
      other => other.seen.sponsor.name is some(taken) and are_namesakes(taken, saved_name)
    )
}

fn spoken_texts(dance: Evening, givers: [Sponsor]) -> List<Text> {
  gifts = givers.flat_map(sponsor => sponsor.gifts.map(gift => gift.what))
  entries = gifts + dance.program.acts.map(act => act.title)
  notes: List<Text> = givers.filter_map(sponsor => sponsor.note)
  entries.flat_map(entry => [entry.spanish, entry.english]) + notes + [dance.program.association]
}

// An initial, a title or an article gives nobody away.
fn telling_words(name: Str) -> List<Text> {
  var found = List<Text>()
  for word in plain(name).words() {
    if word.size > 1 and not is_title_or_article(word) { found.push(word) }
  }

  found
}

// In a gift, a note or an act's title, a surname alone is enough to give someone away.
fn has_part_of(text: Str, name: [Text]) -> Bool { name.any(word => mentions(text, word)) }

// Half the town may share a surname, so another padrino's name has to match in full.
fn has_all_of(text: Str, name: [Text]) -> Bool {
  not name.is_empty() and name.all(word => mentions(text, word))
}

// A family is also spoken of in the plural, as in "the Medinas".
fn mentions(text: Str, word: Str) -> Bool {
  ["", "s", "es"].any(ending => has_word(plain(text), "{word}{ending}"))
}

fn has_word(text: Str, word: Str) -> Bool { " {text} ".contains(" {word} ") }
