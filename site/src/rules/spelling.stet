// Compares names loosely, since nobody types one the same way twice.
import text_search
import unicode

// Leaves out capitals, accents, punctuation and extra spaces.
pub fn plain(text: Str) -> Text {
  var spaced = ""
  for char in text_search.fold(text).chars {
    spaced.push_char(if unicode.is_punctuation_or_symbol(char) { ' ' } else { char })
  }

  spaced.words().list().join(" ")
}

// The words may come in any order, and "obrien" finds O'Brien.
pub fn is_found_by(name: Str, search: Str) -> Bool {
  letters = plain(name).replace(" ", "")
  plain(search).words().all(word => letters.contains(word))
}
