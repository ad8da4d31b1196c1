// Shows the host's entries in the language that she has chosen for the controls.
import locale
import ../rules/night { NightTime }
import ../rules/words { Language, Words }

pub fn language() -> Language {
  if locale.language().starts_with("es") { :spanish } else { :english }
}

pub fn text(entry: Words) -> Text { entry.in_language(language()) }

pub fn time(at: NightTime) -> Text { locale.time(night.to_clock(at)) }
