// What the host has typed in both of the evening's languages.
import json { Json }
import unicode

pub type Language = spanish | english

pub data Words { spanish: Text = "", english: Text = "" }
Words is Json

pub fn Words.new(spanish: Str, english: Str) -> Words { Words { spanish, english } }

pub fn is_blank(text: Str) -> Bool { unicode.trim(text).is_empty() }

pub fn Words.is_blank(self) -> Bool { is_blank(@spanish) and is_blank(@english) }

pub fn Words.adds_nothing_to(self, other: Words) -> Bool {
  adds_nothing(@spanish, other.spanish) and adds_nothing(@english, other.english)
}

fn adds_nothing(text: Str, other: Str) -> Bool {
  is_blank(text) or unicode.name_key(text) == unicode.name_key(other)
}

// A side that was left blank borrows from the other, so that no card has a hole in it.
pub fn Words.in_language(self, language: Language) -> Text {
  use_spanish = match language {
    :spanish => not is_blank(@spanish)
    :english => is_blank(@english)
  }

  unicode.trim(if use_spanish { @spanish } else { @english })
}

expect Words("la banda ", "the band").in_language(:spanish) == "la banda"
expect Words("la banda", "the band").in_language(:english) == "the band"
expect Words("la birria", " ").in_language(:english) == "la birria"
expect Words("", "the DJ").in_language(:spanish) == "the DJ"
