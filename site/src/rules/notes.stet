// A note on how to say a name, such as "SOH-cheel".
import unicode

pub const longest_note = 60

// Characters are counted as the host sees them, so an ñ is one however her keyboard writes it.
pub type Note = Text
  where not it.is_empty() and unicode.trim(it) == it and unicode.grapheme_count(it) <= longest_note

pub fn is_too_long(line: Str) -> Bool { unicode.grapheme_count(unicode.trim(line)) > longest_note }

// The note that a line of the form holds, or none if it's blank.
pub fn from_line(line: Str) -> Note? {
  require not is_too_long(line)
  claim if result is some(note) {
    note == unicode.trim(line)
  } else {
    unicode.trim(line).is_empty()
  }

  text = unicode.trim(line)
  if text.is_empty() { none } else { text }
}
