test differ_only_in_typography {
  "Familia Reyes", "familia  REYES."   => true
  "Núñez Peña", "Nun\u{303}ez-Pena"    => true
  "O'Brien", "OBrien"                  => true
  "O’Brien", "O´Brien"                 => true
  "de la Torre", "\tDela\u{a0}torre "  => true
  "Familia Reyes", "Familia Reyez"     => false
  "Familia Reyes", "Familia Reyes Paz" => false
  "Ortega Luna", "Luna Ortega"         => false
  "Taller 1", "Taller 2"               => false
  "Tacos 🌹", "Tacos 🌻"               => false
  "Ruiz", "Ruiz\u{200b}"               => false
  "李", "王"                           => false
}

test are_namesakes {
  "Fam.Ortega Luna", "Los Ortega-Luna" => true
  "Doña Cuca", "Sra. Cuca"             => true
  "Ruiz\u{1}\u{2060}", "Ru\u{ad}iz"    => true
  "La Familia", "lafamilia"            => true
  "Tacos 🌹", "Tacos 🌻"               => true
  "🌹", "🌹\u{fe0f}"                   => true
  "🌹", "🌻"                           => false
  "La Familia", "El Don"               => false
  "Donato", "Ato"                      => false
  "Don's Tacos", "S Tacos"             => false
  "Maestra Ibarra", "Ibarra"           => false
  "Familia Ruiz", "los Ruices"         => false
}

test "each title and article that README.md lists is left out of a name" {
  spanish = "Familia Fam. Don Doña Sr. Sra. Dr. Dra. de del el la los las"
  for title in "{spanish} Family Mr. Mrs. the and of".words() {
    expect are_namesakes("{title} Ruiz", "Ruiz")
  }
}

type Letter = Char where 'a' <= it <= 'z'

table Mark | text: Str {
  nothing  | ""
  space    | " "
  dash     | "-"
  dot      | ". "
  quote    | "’"
  accent   | "\u{301}"
}

// Each letter, whether it's a capital, and the mark that follows it.
type Keystrokes = List<(Letter, Bool, Mark)>

fn text_of(keys: Keystrokes) -> Text {
  keys
    .map(((letter, is_capital, mark)) => {
      "{if is_capital { unicode.upper_char(letter) } else { letter }}{mark.text}"
    })
    .join("")
}

test "two names differ only in typography just if they have the same letters" (
  first: Keystrokes,
  second: Keystrokes,
) {
  letters = first.map(part => part.0)
  expect differ_only_in_typography(text_of(first), letters.map(letter => "{letter}").join(""))
  expect differ_only_in_typography(text_of(first), text_of(second))
    == (letters == second.map(part => part.0))
}
