// Looks for a donor's name, as it's withheld, in all that would still be read aloud. A match may be
// innocent, since the Flores can give "las flores", so the host has the last word.
//
// There are two searches, because each finds what the other can't. The one by spelling ignores
// where the marks and spaces fall, so it finds "HEB" for H-E-B and "#TacosLosPrimos" for Tacos Los
// Primos. The one by stem cuts at every mark and allows a plural, so it finds "Brien" for O'Brien
// and "the Medinas" for Familia Medina.
import unicode
import ./evening { Evening }
import ./spelling {
  are_namesakes, is_title_or_article, pieces, plain_words, spelling_of, untitled_pieces,
}
import ./sponsors { Sponsor, SponsorId }

// A withheld name, with its `words` for the search by spelling and its `stems` for the other.
type Withheld { name: Text, words: List<Text>, stems: List<Text> }

fn Withheld.new(name: Str) -> Withheld {
  stems = plain_words(name).filter(word => not is_initial(word) and not is_title_or_article(word))
  Withheld { name, words: spelled_words(name), stems }
}

// The other padrinos' names, and then the texts, that could give `donor` away. `id` is none if
// they're new. An anonymous donor has no name or note, so the form's are passed separately.
pub fn giveaways(
  dance: Evening,
  id: SponsorId?,
  donor: Sponsor,
  typed_name: Str,
  typed_note: Str = "",
) -> List<Text> {
  saved: read Sponsor? = if id is some(known) { dance.sponsors.get(known) } else { none }
  names = Set.of([Text(typed_name), saved?.name else ""]).keys()
  withheld = names.filter(name => not name.is_blank()).map(name => Withheld(name))
  stems = withheld.flat_map(it => it.stems)
  spellings = withheld.flat_map(it => it.spellings())
    + [spelling_of(typed_note), spelling_of(saved?.note else "")]

  others = dance.sponsors.filter((other, _) => other != id).values()
  second_entries = others
    .filter_map(other => other.name)
    .filter(other => withheld.any(it => it.could_be_entered_as(other)))

  // In a gift, a note or an act's title, a surname alone is enough to give someone away.
  texts = spoken_texts(dance, others + [donor])
    .filter(text => has_any_stem(text, stems) or has_any_spelling(text, spellings))
  Set.of(second_entries + texts).keys()
}

fn spoken_texts(dance: Evening, givers: [Sponsor]) -> List<Text> {
  gifts = givers.flat_map(sponsor => sponsor.gifts.map(gift => gift.what))
  entries = gifts + dance.program.acts.map(act => act.title)
  notes: List<Text> = givers.filter_map(sponsor => sponsor.note)
  entries.flat_map(entry => [entry.spanish, entry.english]) + notes + [dance.program.association]
}

// Half the town may share a surname, so one of the two names has to match in full.
fn Withheld.could_be_entered_as(self, other: Str) -> Bool {
  are_namesakes(other, @name) or has_every_stem(other, @stems) or is_made_of(other, @words)
}

// An initial gives nobody away, any more than a title or an article does.
fn is_initial(word: Str) -> Bool { word.size <= 1 }

// A mark may join a word, as in H-E-B, or part two, as in Núñez-Peña. So this has both readings.
fn spelled_words(name: Str) -> List<Text> {
  joined = unicode.words(name).map(word => spelling_of(word))
  (untitled_pieces(name) + joined).filter(
    word => has_letters(word) and not is_title_or_article(word)
  )
}

fn has_letters(word: Str) -> Bool { not plain_words(word).is_empty() }

// The whole name is looked for too, since it may have nothing but initials or titles.
fn Withheld.spellings(self) -> List<Text> {
  @words.filter(word => not is_initial(word)) + [spelling_of(@name)]
}

// Only a run of whole words counts, since "the band" has the letters of H-E-B in it.
fn has_any_spelling(text: Str, spellings: [Text]) -> Bool {
  parts = pieces(text)
  for start in 0..parts.size {
    var run = ""
    for part in parts[start..] {
      run.add(part)
      if spellings.has(run) { return true }
      if not spellings.any(wanted => wanted.starts_with(run)) { break }
    }
  }

  false
}

// Whether a name has some of these words and no others, titles and articles aside.
fn is_made_of(name: Str, words: [Text]) -> Bool {
  spelled_words(name).any(word => words.has(word)) and unicode.words(name).all(part => {
    words.has(spelling_of(part))
      or untitled_pieces(part).all(word => words.has(word) or not has_letters(word))
  })
}

fn has_any_stem(text: Str, stems: [Text]) -> Bool {
  words = plain_words(text)
  stems.any(stem => has_stem(words, stem))
}

fn has_every_stem(text: Str, stems: [Text]) -> Bool {
  words = plain_words(text)
  not stems.is_empty() and stems.all(stem => has_stem(words, stem))
}

// A family is also spoken of in the plural.
fn has_stem(words: [Text], stem: Str) -> Bool {
  ["", "s", "es"].any(ending => words.has("{stem}{ending}"))
}
