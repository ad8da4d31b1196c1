// Compares names loosely, since nobody types one the same way twice.
import text_search
import unicode
import ./notes { Note }

// Leaves out capitals, accents, punctuation and extra spaces.
pub fn plain(text: Str) -> Text {
  var spaced = ""
  for char in text_search.fold(text).chars {
    spaced.push_char(if unicode.is_punctuation_or_symbol(char) { ' ' } else { char })
  }

  spaced.words().list().join(" ")
}

// Whether two names differ in nothing but capitals, accents, punctuation and spaces.
pub fn is_same_name(first: Str, second: Str) -> Bool { bare(first) == bare(second) }

// A symbol is kept, since it may be all that tells two names apart. But a modifier symbol, as in
// O´Brien, is only an accent without its letter.
fn bare(name: Str) -> Text {
  var kept = ""
  for char in text_search.fold(name).chars {
    category = unicode.category(char)
    is_mark = category.label.starts_with("P") or category is :modifier_symbol
    if not (is_mark or char.is_space() or category is :space_separator) { kept.push_char(char) }
  }

  kept
}

// The words may come in any order, and "obrien" finds O'Brien. Each may be in the name or in its
// note, since a note often has only the hard part of a name.
pub fn is_found_by(name: Str, note: Note?, search: Str) -> Bool {
  (written, heard) = (plain(name).replace(" ", ""), plain(note else "").replace(" ", ""))
  plain(search).words().all(word => written.contains(word) or heard.contains(word))
}
