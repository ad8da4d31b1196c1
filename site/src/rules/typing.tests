// Names and other texts that tests build from known words, so that a test knows what each one
// spells without asking the code.

// Some of these are others run together, and some are inside others.
pub table Word | text: Str | letters: Str | is_title: Bool {
  familia      | "Familia" | "familia"    | true
  fam          | "Fam"     | "fam"        | true
  de           | "De"      | "de"         | true
  la           | "La"      | "la"         | true
  dela         | "Dela"    | "dela"       | false
  leon         | "León"    | "leon"       | false
  deleon       | "DeLeón"  | "deleon"     | false
  o_brien      | "O'Brien" | "obrien"     | false
  obrien       | "OBrien"  | "obrien"     | false
  initial      | "D"       | "d"          | false
}

pub type Style = as_is | shouted | other_marks | zero_width_space | direction_marks

pub table Gap | text: Str {
  space       | " "
  dash        | "-"
  stop        | "."
  comma       | ",\u{a0} "
  ampersand   | " & "
}

pub data Typed { word: Word, style: Style = :as_is, gap: Gap = :space }

pub type Phrase = List<Typed> where 1 <= it.size <= 3

pub fn written(phrase: [Typed]) -> Text {
  phrase.map(typed => styled(typed.word.text, typed.style) + typed.gap.text).join("")
}

fn styled(word: Str, style: Style) -> Text {
  match style {
    :as_is => word
    :shouted => word.upper_ascii()
    :other_marks => word.replace("ó", "o\u{301}").replace("'", "´")
    :zero_width_space => "{word[..1]}\u{200b}{word[1..]}"
    :direction_marks => "\u{202a}{word}\u{202c}"
  }
}

pub fn spelled(phrase: [Typed]) -> Text { phrase.map(typed => typed.word.letters).join("") }

pub fn untitled(phrase: [Typed]) -> List<Typed> { phrase.filter(typed => not typed.word.is_title) }

// The rule for namesakes, in README.md.
pub fn are_one_name(first: [Typed], second: [Typed]) -> Bool {
  spelled(first) == spelled(second)
    or (not untitled(first).is_empty() and spelled(untitled(first)) == spelled(untitled(second)))
}

// Every phrase of one or two words.
pub fn short_phrases(style: Style, gap: Gap) -> List<List<Typed>> {
  words = Word.all.map(word => Typed { word, style, gap })
  var phrases = List<List<Typed>>()
  for first in words {
    phrases.push([first])
    for second in words { phrases.push([first, second]) }
  }

  phrases
}
