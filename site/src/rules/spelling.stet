// Compares names loosely, since nobody types one the same way twice. There are two ways to cut a
// text into words, and both leave out capitals, accents and punctuation.
//
// - `pieces` keeps each symbol, which may be all that tells two names apart, and drops invisible
//   marks. Joined up again, the pieces are the text's spelling.
// - `plain_words` is the rougher one. It takes a symbol for a space, so "Ruiz 🌹" is just Ruiz.
import text_search
import unicode
import ./notes { Note }

const titles_and_articles =
  "familia fam family don dona sr sra dr dra mr mrs de del el la los las the and of"

// `word` is in lower case, without accents.
pub fn is_title_or_article(word: Str) -> Bool {
  titles_and_articles.words().any(title => title == word)
}

// Cuts a text at its spaces and punctuation, and around each symbol.
pub fn pieces(text: Str, keeps_invisible_marks: Bool = false) -> List<Text> {
  var spaced = ""
  for char in text_search.fold(text).chars {
    if is_punctuation_or_space(char) {
      spaced.push(' ')
    } else if unicode.is_punctuation_or_symbol(char) {
      spaced.add(" {char} ")
    } else if keeps_invisible_marks or not is_invisible(char) {
      spaced.push_char(char)
    }
  }

  spaced.words().map(piece => Text(piece))
}

// A modifier symbol, as in O´Brien, is only an accent without its letter, so it counts too.
fn is_punctuation_or_space(char: Char) -> Bool {
  category = unicode.category(char)
  category.label.starts_with("P")
    or category is :modifier_symbol | :space_separator
    or char.is_space()
}

fn is_invisible(char: Char) -> Bool {
  unicode.is_default_ignorable(char) or unicode.category(char) is :control
}

// This is the same for any two texts that are spelled alike.
pub fn spelling_of(text: Str, keeps_invisible_marks: Bool = false) -> Text {
  pieces(text, keeps_invisible_marks: keeps_invisible_marks).join("")
}

// A name's pieces, but for its titles and articles. An apostrophe doesn't cut a word here, or the
// "Don" of "Don's Tacos" would be taken for a title.
pub fn untitled_pieces(name: Str) -> List<Text> {
  joined = text_search.fold(name).replace("'", "").replace("´", "").replace("`", "")
  pieces(joined).filter(piece => not is_title_or_article(piece))
}

// Cuts a text at its ordinary spaces, its punctuation and its symbols. An invisible mark or a rare
// space, such as a thin one, stays in its word.
pub fn plain_words(text: Str) -> List<Text> {
  var spaced = ""
  for char in text_search.fold(text).chars {
    spaced.push_char(if unicode.is_punctuation_or_symbol(char) { ' ' } else { char })
  }

  spaced.words().map(word => Text(word))
}

// Whether two names differ in nothing but capitals, accents, punctuation and spaces. A thanked name
// can change this much with no question, so it's strict, and even an invisible mark counts.
pub fn differ_only_in_typography(first: Str, second: Str) -> Bool {
  spelling_of(first, keeps_invisible_marks: true)
    == spelling_of(second, keeps_invisible_marks: true)
}

// Whether two names may be one family's. A match only raises a question, so this is generous.
pub fn are_namesakes(first: Str, second: Str) -> Bool {
  spelling_of(first) == spelling_of(second)
    or are_alike_without_titles(first, second)
    or are_alike_without_symbols(first, second)
}

// In these two, something has to be left, or "La Familia" would match "El Don", and 🌹 would match
// 🌻.
fn are_alike_without_titles(first: Str, second: Str) -> Bool {
  left = untitled_pieces(first).join("")
  not left.is_empty() and left == untitled_pieces(second).join("")
}

fn are_alike_without_symbols(first: Str, second: Str) -> Bool {
  left = plain_words(first)
  not left.is_empty() and left == plain_words(second)
}

// The words may come in any order, and "obrien" finds O'Brien. Each may be in the name or in its
// note, since a note often has only the hard part of a name.
pub fn is_found_by(name: Str, note: Note?, search: Str) -> Bool {
  (written, heard) = (plain_words(name).join(""), plain_words(note else "").join(""))
  plain_words(search).all(word => written.contains(word) or heard.contains(word))
}
