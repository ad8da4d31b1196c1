test is_same_name {
  "Familia Reyes", "familia  REYES."   => true
  "Núñez Peña", "Nun\u{303}ez-Pena"    => true
  "O'Brien", "OBrien"                  => true
  "O’Brien", "O´Brien"                 => true
  "de la Torre", "\tDela\u{a0}torre "  => true
  "Familia Reyes", "Familia Reyez"     => false
  "Familia Reyes", "Familia Reyes Paz" => false
  "Ortega Luna", "Luna Ortega"         => false
  "Taller 1", "Taller 2"               => false
  "Tacos 🌹", "Tacos 🌻"               => false
  "李", "王"                           => false
}

test are_namesakes {
  "Fam.Ortega Luna", "Los Ortega-Luna" => true
  "Doña Cuca", "Sra. Cuca"             => true
  "Ruiz\u{1}\u{2060}", "Ru\u{ad}iz"    => true
  "La Familia", "lafamilia"            => true
  "Tacos 🌹", "Tacos 🌻"               => true
  "🌹", "🌹\u{fe0f}"                   => true
  "🌹", "🌻"                           => false
  "La Familia", "El Don"               => false
  "Donato", "Ato"                      => false
  "Don's Tacos", "S Tacos"             => false
  "Maestra Ibarra", "Ibarra"           => false
  "Familia Ruiz", "los Ruices"         => false
}

test "each title and article that README.md lists is left out of a name" {
  spanish = "Familia Fam. Don Doña Sr. Sra. Dr. Dra. de del el la los las"
  for title in "{spanish} Family Mr. Mrs. the and of".words() {
    expect are_namesakes("{title} Ruiz", "Ruiz")
  }
}

type Letter = Char where 'a' <= it <= 'z'

table Mark | text: Str {
  nothing  | ""
  space    | " "
  dash     | "-"
  dot      | ". "
  quote    | "’"
  accent   | "\u{301}"
}

type Typed = List<(Letter, Bool, Mark)>

fn spelled(typed: Typed) -> Text {
  typed
    .map(((letter, is_capital, mark)) => {
      "{if is_capital { unicode.upper_char(letter) } else { letter }}{mark.text}"
    })
    .join("")
}

test "two names are the same just if they have the same letters" (first: Typed, second: Typed) {
  letters = first.map(part => part.0)
  expect is_same_name(spelled(first), letters.map(letter => "{letter}").join(""))
  expect is_same_name(spelled(first), spelled(second)) == (letters == second.map(part => part.0))
}
