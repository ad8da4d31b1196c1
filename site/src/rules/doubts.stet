// Slips of typing that would get round the evening's rules. Each may be innocent, since two
// families can share a name and the Flores can give "las flores", so the host has the last word.
import unicode
import ./evening { Evening }
import ./namesakes { Namesake }
import ./sponsors { Sponsor, SponsorId }
import ./spelling {
  are_namesakes, is_title_or_article, pieces, plain_words, spelling_of, untitled_pieces,
}

pub type Doubt =
  | namesakes(List<Namesake>)    // A family that's entered twice would be thanked twice.
  | gives_name_away(List<Text>)  // These would be read aloud, and have a name that's withheld.

// `typed_name` and `typed_note` are what the form held, even if the donor was then made anonymous.
pub fn doubt_about(
  dance: Evening,
  id: SponsorId?,
  entered: Sponsor,
  typed_name: Str,
  typed_note: Str = "",
) -> Doubt? {
  saved: read Sponsor? = if id is some(known) { dance.sponsors.get(known) } else { none }
  if entered.name is some(name) {
    found = namesakes.called(dance, name).filter(other => other.seen.id != id)
    is_settled = saved?.name is some(was) and was_asked(was, name, found)
    return if found.is_empty() or is_settled { none } else { :namesakes(found) }
  }

  // She's shown them all, since one answer covers them all.
  others = dance.sponsors.filter((other, _) => other != id)
  withheld = [typed_name, saved?.name else ""].filter(name => not name.is_blank())
  words = withheld.flat_map(name => telling_words(name))
  spellings = withheld.flat_map(name => telling_spellings(name))
    + [spelling_of(typed_note), spelling_of(saved?.note else "")]
  texts = spoken_texts(dance, others.values() + [entered])
    .filter(text => has_part_of(text, words) or spells_any(text, spellings))
  names = others.values()
    .filter_map(other => other.name)
    .filter(other => withheld.any(name => may_be(other, name)))
  telling = Set.of(names + texts).keys()
  if telling.is_empty() { none } else { :gives_name_away(telling) }
}

// She isn't asked again about a name that has kept its words, unless it has gained a namesake.
fn was_asked(saved_name: Str, name: Str, found: [Namesake]) -> Bool {
  plain_words(name) == plain_words(saved_name)
    and found.all(
      other => other.seen.sponsor.name is some(taken) and are_namesakes(taken, saved_name)
    )
}

fn spoken_texts(dance: Evening, givers: [Sponsor]) -> List<Text> {
  gifts = givers.flat_map(sponsor => sponsor.gifts.map(gift => gift.what))
  entries = gifts + dance.program.acts.map(act => act.title)
  notes: List<Text> = givers.filter_map(sponsor => sponsor.note)
  entries.flat_map(entry => [entry.spanish, entry.english]) + notes + [dance.program.association]
}

// An initial, a title or an article gives nobody away.
fn telling_words(name: Str) -> List<Text> {
  var found = List<Text>()
  for word in plain_words(name) {
    if word.size > 1 and not is_title_or_article(word) { found.push(word) }
  }

  found
}

// The whole name is looked for too, since it may have nothing but initials or titles.
fn telling_spellings(name: Str) -> List<Text> {
  name_words(name).filter(word => word.size > 1) + [spelling_of(name)]
}

// A mark may join a word, as in H-E-B, or part two, as in Núñez-Peña. So this has both readings.
fn name_words(name: Str) -> List<Text> {
  joined = unicode.words(name).map(word => spelling_of(word))
  (untitled_pieces(name) + joined).filter(
    word => has_letters(word) and not is_title_or_article(word)
  )
}

fn has_letters(word: Str) -> Bool { not plain_words(word).is_empty() }

// Only a run of whole words counts, since "the band" has the letters of H-E-B in it.
fn spells_any(text: Str, spellings: [Text]) -> Bool {
  parts = pieces(text)
  for start in 0..parts.size {
    var run = ""
    for part in parts[start..] {
      run.add(part)
      if spellings.has(run) { return true }
      if not spellings.any(wanted => wanted.starts_with(run)) { break }
    }
  }

  false
}

// In a gift, a note or an act's title, a surname alone is enough to give someone away.
fn has_part_of(text: Str, name: [Text]) -> Bool { name.any(word => mentions(text, word)) }

// Half the town may share a surname, so one of the two names has to match in full.
fn may_be(other: Str, name: Str) -> Bool {
  are_namesakes(other, name)
    or has_all_of(other, telling_words(name))
    or is_made_of(other, name_words(name))
}

// Whether it has some of these words and no others, titles and articles aside.
fn is_made_of(other: Str, words: [Text]) -> Bool {
  name_words(other).any(word => words.has(word)) and unicode.words(other).all(part => {
    words.has(spelling_of(part))
      or untitled_pieces(part).all(word => words.has(word) or not has_letters(word))
  })
}

fn has_all_of(text: Str, name: [Text]) -> Bool {
  not name.is_empty() and name.all(word => mentions(text, word))
}

// A family is also spoken of in the plural, as in "the Medinas".
fn mentions(text: Str, word: Str) -> Bool {
  ["", "s", "es"].any(ending => plain_words(text).has("{word}{ending}"))
}
