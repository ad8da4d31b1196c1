// Every sentence that a card can say, with its Spanish and its English side by side. No name is
// ever put inside one, so no rule of grammar can alter a name.
import text_search
import unicode
import ./words { Language, Words }

const openings = [
  Words(
    "Esta fiesta es posible gracias a nuestros padrinos.",
    "Our padrinos make this night possible.",
  ),
  Words(
    "Antes de seguir, unas palabras de agradecimiento.",
    "Before we go on, a few words of thanks.",
  ),
  Words("Nuestra gente nunca se olvida de su pueblo.", "Our people never forget their hometown."),
]

const applause = [
  Words("¡Un fuerte aplauso, por favor!", "A big round of applause, please!"),
  Words("¡Que se oiga ese aplauso!", "Let's hear it for them!"),
  Words("¡Gracias de todo corazón!", "Thank you, from the bottom of our hearts!"),
  Words("¡Que vivan los padrinos!", "Three cheers for our padrinos!"),
]

pub const pause_opening = Words(
  "Aprovechemos este momento para dar las gracias.",
  "Let's take this moment to say thank you.",
)

pub const last_opening = Words(
  "Antes de despedirnos, nos falta dar las gracias.",
  "Before we say good night, we have some thanks to give.",
)

pub const to_the_absent = Words(
  "Un abrazo para quienes no están en el salón.",
  "We send a hug to those who aren't in the hall.",
)

pub const farewell = Words(
  "Gracias por acompañarnos. ¡Que lleguen con bien a casa!",
  "Thank you all for coming. Get home safely!",
)

// These take turns by the card's number, so that the host doesn't repeat herself.
pub fn opening(card_number: Size) -> Words { openings[card_number % openings.size] }
pub fn cheer(card_number: Size) -> Words { applause[card_number % applause.size] }

pub fn welcome(association: Str) -> Words {
  host = unicode.trim(association)
  if host.is_empty() {
    return Words("¡Buenas noches y bienvenidos!", "Good evening, and welcome!")
  }

  Words("¡Buenas noches! {host} les da la bienvenida.", "Good evening! {host} welcomes you.")
}

pub fn introduction(act: Words) -> Words {
  Words("Y ahora: {act.in_language(:spanish)}", "And now: {act.in_language(:english)}")
}

pub fn resumption(act: Words) -> Words {
  Words(
    "Seguimos con: {act.in_language(:spanish)}",
    "We continue with: {act.in_language(:english)}",
  )
}

pub fn thanks_for(gifts: [Words]) -> Words {
  if gifts.all(gift => gift.is_blank()) {
    return Words("Por su apoyo, gracias a", "For their support, we thank")
  }

  Words("Por {listed(gifts, :spanish)}, gracias a", "For {listed(gifts, :english)}, we thank")
}

pub fn unnamed_donors(count: Int) -> Words {
  if count == 1 {
    return Words("alguien que prefiere no dar su nombre", "someone who prefers not to be named")
  }

  Words(
    "{count} donantes que prefieren no dar su nombre",
    "{count} donors who prefer not to be named",
  )
}

pub fn listed(gifts: [Words], language: Language) -> Text {
  var items = worth_saying(gifts).map(gift => gift.in_language(language))
  last = items.pop() else return ""
  if items.is_empty() { last } else { "{items.join(", ")} {conjunction(last, language)} {last}" }
}

// A gift may be entered twice, as for two acts. The fuller of its entries is the one that's read.
fn worth_saying(gifts: [Words]) -> List<Words> {
  var kept = List<Words>()
  for gift in gifts {
    if gift.is_blank() or kept.any(earlier => gift.adds_nothing_to(earlier)) { continue }
    kept.retain(earlier => not earlier.adds_nothing_to(gift))
    kept.push(gift)
  }

  kept
}

// In Spanish, "y" becomes "e" before the sound of an i, but not before that of "hielo".
fn conjunction(next: Str, language: Language) -> Text {
  if language is :english { return "and" }
  folded = text_search.fold(next)
  sound = folded.strip_prefix("h") else folded
  if sound.starts_with("i") and not ["ia", "ie", "io"].any(glide => sound.starts_with(glide)) {
    "e"
  } else {
    "y"
  }
}
