// Shows the host's entries in the language that she has chosen for the controls.
import locale
import messages
import ../rules/evening { Card, Evening }
import ../rules/night { NightTime }
import ../rules/phrases
import ../rules/program { Break }
import ../rules/sponsors { Sponsor }
import ../rules/words { Language, Words }

table Say                                       | text: Literal? {
  anonymous                                     | `Anonymous donor`
  pause                                         | `A pause`
  in_break(act: Text, number: Int, breaks: Int) | `{act} · break {number} of {breaks}`
  closing                                       | `The last card`
  removed_act                                   | `An act that was removed`
}

Say is translated

pub fn language() -> Language {
  if locale.language().starts_with("es") { :spanish } else { :english }
}

pub fn text(entry: Words) -> Text { entry.in_language(language()) }

pub fn time(at: NightTime) -> Text { locale.time(night.to_clock(at)) }

pub fn name(sponsor: Sponsor) -> Text { sponsor.name else say(:anonymous) }

pub fn gifts(sponsor: Sponsor) -> Text {
  phrases.listed(sponsor.gifts.map(gift => gift.what), language())
}

pub fn occasion(dance: Evening, card: Card) -> Text {
  match card.occasion {
    :before_act(id) => dance.program.act(id).map(act => text(act.title)) else say(:removed_act)
    :in_break(which) | :skipped_break(which) => break_title(dance, which)
    :pause => say(:pause)
    :closing => say(:closing)
  }
}

pub fn break_title(dance: Evening, which: Break) -> Text {
  act = dance.act_of(which)
  say(:in_break(text(act.title), which.number, act.breaks))
}
