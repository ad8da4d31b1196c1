// Compares names loosely, since nobody types one the same way twice.
import text_search
import unicode
import ./notes { Note }

const titles_and_articles =
  "familia fam family don dona sr sra dr dra mr mrs de del el la los las the and of"

// `word` is in lower case, without accents.
pub fn is_title_or_article(word: Str) -> Bool {
  titles_and_articles.words().any(title => title == word)
}

// Leaves out capitals, accents, punctuation and extra spaces.
pub fn plain(text: Str) -> Text {
  var spaced = ""
  for char in text_search.fold(text).chars {
    spaced.push_char(if unicode.is_punctuation_or_symbol(char) { ' ' } else { char })
  }

  spaced.words().list().join(" ")
}

// Whether two names differ in nothing but capitals, accents, punctuation and spaces.
pub fn is_same_name(first: Str, second: Str) -> Bool { bare(first) == bare(second) }

fn bare(name: Str) -> Text {
  var kept = ""
  for char in text_search.fold(name).chars {
    if not is_punctuation_or_space(char) { kept.push_char(char) }
  }

  kept
}

// A symbol isn't, since it may be all that tells two names apart. But a modifier symbol, as in
// O´Brien, is only an accent without its letter.
fn is_punctuation_or_space(char: Char) -> Bool {
  category = unicode.category(char)
  category.label.starts_with("P")
    or category is :modifier_symbol | :space_separator
    or char.is_space()
}

// Cuts a text at its spaces and punctuation, and around each symbol. The pieces have no capitals,
// accents or invisible marks.
pub fn pieces(text: Str) -> List<Text> {
  var spaced = ""
  for char in text_search.fold(text).chars {
    if is_punctuation_or_space(char) {
      spaced.push(' ')
    } else if unicode.is_punctuation_or_symbol(char) {
      spaced.add(" {char} ")
    } else if not (unicode.is_default_ignorable(char) or unicode.category(char) is :control) {
      spaced.push_char(char)
    }
  }

  spaced.words().map(piece => Text(piece))
}

// This is the same for any two texts that are spelled alike.
pub fn spelling_of(text: Str) -> Text { pieces(text).join("") }

// A name's words, but for its titles and articles. O'Brien is one word.
pub fn own_words(name: Str) -> List<Text> {
  joined = text_search.fold(name).replace("'", "").replace("´", "").replace("`", "")
  pieces(joined).filter(word => not is_title_or_article(word))
}

pub fn are_namesakes(first: Str, second: Str) -> Bool {
  spelling_of(first) == spelling_of(second)
    or leave_the_same(own_words(first).join(""), own_words(second).join(""))
    or leave_the_same(plain(first), plain(second))  // They differ only in their symbols.
}

fn leave_the_same(first: Str, second: Str) -> Bool { first == second and not first.is_empty() }

// The words may come in any order, and "obrien" finds O'Brien. Each may be in the name or in its
// note, since a note often has only the hard part of a name.
pub fn is_found_by(name: Str, note: Note?, search: Str) -> Bool {
  (written, heard) = (plain(name).replace(" ", ""), plain(note else "").replace(" ", ""))
  plain(search).words().all(word => written.contains(word) or heard.contains(word))
}
