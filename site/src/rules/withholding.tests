import ./fixtures { family, three_acts }
import ./planner
import ./script { script }
import ./sponsors { Gift }
import ./typing {
  Gap, Phrase, Style, Typed, are_one_name, short_phrases, spelled, untitled, written,
}
import ./words { Language, Words }

test "a withheld name is noticed in a gift, but not inside another word" {
  donor = Sponsor { name: none, gifts: [Gift { what: Words("el pan de mañana", "Lupe's bread") }] }
  expect giveaways(three_acts(), none, donor, "Lupe") == ["Lupe's bread"]
  expect giveaways(three_acts(), none, donor, each("Ana", "")).is_empty()
}

test "a withheld name is noticed in the program, even if its field was cleared first" {
  var dance = three_acts()
  dance.add_act(Words("Palabras de don Chuy", ""), 5)
  id = dance.add_sponsor(family("Don Chuy"))
  expect giveaways(dance, id, Sponsor { name: none }, "") == ["Palabras de don Chuy"]
}

test "a surname alone is noticed, and a title alone isn't" {
  donor = Sponsor { name: none, gifts: [Gift { what: Words("el pan de la familia Peña", "") }] }
  expect giveaways(three_acts(), none, donor, "Don Luis Peña") == ["el pan de la familia Peña"]
  expect giveaways(three_acts(), none, donor, "Familia de la Torre").is_empty()
}

test "a withheld name is noticed whatever marks it touches" {
  text = each("Peña/Ruiz", "Peña&Hijos", "de Peña…", "[Peña]", "#Peña", "Peña's", "de\u{a0}PEÑA🌹")
  donor = Sponsor { name: none, gifts: [Gift { what: Words(text, "") }] }
  expect giveaways(three_acts(), none, donor, "Luis Peña") == [text]
}

test "a withheld name is noticed in another sponsor's gift, and in the association's name" {
  var dance = three_acts()
  dance.name_association("Club Ibarra")
  dance.add_sponsor(Sponsor { name: "Ruiz", gifts: [Gift { what: Words("", "Vega's bread") }] })
  donor = Sponsor { name: none }
  expect giveaways(dance, none, donor, "Vega") == ["Vega's bread"]
  expect giveaways(dance, none, donor, "Ibarra") == ["Club Ibarra"]
}

test "a withheld name is noticed in another padrino's note, but the donor's own goes with it" {
  var dance = three_acts()
  id = dance.add_sponsor(Sponsor { name: "Luis Vega", note: "loo-EES Vega" })
  dance.add_sponsor(Sponsor { name: "Ortega", note: "rhymes with Vega" })
  expect giveaways(dance, id, Sponsor { name: none }, "") == ["rhymes with Vega"]
}

test "another padrino who only shares a surname doesn't give a donor away" {
  var dance = three_acts()
  dance.add_sponsor(family("Ana Peña"))
  donor = Sponsor { name: none }
  expect giveaways(dance, none, donor, each("Luis Peña", "")).is_empty()
  expect giveaways(dance, none, donor, "Sra. Peña") == ["Ana Peña"]
}

test "a word of a withheld name is noticed whether a mark joins it or parts it from the next" {
  (name, text, place) = each(
    ("H-E-B Plus", "the HEB cake", Place.act),
    ("A+ Tacos", "cake from A+", Place.act),
    ("Ana O'Brien-Paz", "the OBrien prizes", Place.act),
    ("J&R", "the J & R🎂", Place.act),
    ("🌹", "cake from 🌹", Place.act),
    ("H-E-B", "H-E-B", Place.other_name),
    ("HEB Plus", "H-E-B", Place.other_name),
    ("Ana Núñez-Peña", "Familia Peña", Place.other_name),
    ("Kevin & Itzel O'Brien", "Itzel + Kevin", Place.other_name),
  )
  expect is_shown(text, place, name, "AH-nah")
}

test "a title, a symbol or part of a note gives nobody away" {
  text = each("La Familia", "🌹", "Fam. Soto 🌹", "AH")
  expect not is_shown(text, each(Place.all), "La Fam. Paz 🌹", "AH-nah")
}

type Place = association | act | own_gift | other_gift | other_name | other_note

fn plant(edit dance: Evening, edit donor: Sponsor, text: Str, place: Place, language: Language) {
  entry = if language is :spanish { Words(text, "bread") } else { Words("pan", text) }
  match place {
    :association => dance.name_association(text)
    :act => _ = dance.add_act(entry, 10)
    :own_gift => donor.gifts.push(Gift { what: entry })
    :other_gift => _ = dance.add_sponsor(Sponsor { name: "Ruiz", gifts: [Gift { what: entry }] })
    :other_name => _ = dance.add_sponsor(family(text))
    :other_note => _ = dance.add_sponsor(Sponsor { name: "Ruiz", note: text })
  }
}

table Spelling | text: Str {
  plain        | "Quiroz"
  shouted      | "¡QUIROZ!"
  plural       | "los Quirozes"
  possessive   | "Quiroz’s"
  innocent     | "Vega"
}

test "the host is shown just those texts that would say a withheld name on some card" (
  planted: List<(Place, Spelling, Language)>,
) {
  var dance = three_acts(), donor = Sponsor { name: none }, telling = List<Text>()
  id = dance.add_sponsor(family("Familia Quiroz"))
  for i, (place, spelling, language) in planted {
    text = "({i}) {spelling.text}"
    if spelling is not :innocent { telling.push(text) }
    plant(edit dance, edit donor, text, place, language)
  }

  asked = giveaways(dance, id, donor, "")
  dance.revise_sponsor(id, donor)
  var heard = ""
  while not dance.is_over() {
    card = planner.next_card(dance, 0)
    for line in script(dance, card) {
      heard.add("{line.in_language(:spanish)} {line.in_language(:english)} ")
      if line is :name(_, some(note)) { heard.add("{note} ") }
    }

    expect dance.record(card, 0)
  }

  expect asked.sorted() == telling.filter(text => heard.contains(text)).sorted()
}

// The next two are the rule for a withheld name, in README.md.
fn says_who(text: [Typed], name: [Typed], note: [Typed]) -> Bool {
  wanted = key_words(name) + [spelled(name), spelled(note)]
  for start in 0..text.size {
    for end in start + 1..=text.size {
      if wanted.has(spelled(text[start..end])) { return true }
    }
  }

  false
}

fn is_them(other: [Typed], name: [Typed]) -> Bool {
  is_one_word = other[..other.size - 1].all(typed => typed.gap is :dash | :stop)
  are_one_name(other, name)
    or (is_one_word and key_words(name).has(spelled(other)))
    or (not untitled(other).is_empty()
      and untitled(other).all(typed => name.any(own => own.word.letters == typed.word.letters)))
}

fn key_words(name: [Typed]) -> List<Text> {
  untitled(name).filter(typed => typed.word is not :initial).map(typed => spelled([typed]))
}

// Whether the host is shown `text`, when that's all that could give the donor away.
fn is_shown(text: Str, place: Place, name: Str, note: Str) -> Bool {
  var dance = Evening(), donor = Sponsor { name: none }
  id = dance.add_sponsor(Sponsor { name, note: unicode.trim(note) })
  plant(edit dance, edit donor, unicode.trim(text), place, :spanish)
  not giveaways(dance, id, donor, "").is_empty()
}

test "she's shown whatever spells a withheld name or note, however each is written" (
  name: Phrase,
  note: Phrase,
  place: Place,
  style: Style,
  gap: Gap,
) {
  plain_name = written(name.map(typed => Typed { word: typed.word }))
  for phrase in short_phrases(style, gap) {
    is_name = place is :other_name
    text = if is_name { written(phrase) } else { "con{gap.text}{written(phrase)}amor" }
    if (if is_name { is_them(phrase, name) } else { says_who(phrase, name, note) }) {
      expect is_shown(text, place, written(name), written(note))
    } else if not (is_name and has_every(phrase, key_words(name))) {
      // Marks inside a name give more ways to cut it, so only a plain one has just these matches.
      expect not is_shown(text, place, plain_name, written(note))
    }
  }
}

fn has_every(other: [Typed], words: [Text]) -> Bool {
  not words.is_empty() and words.all(word => key_words(other).has(word))
}
