import ./fixtures { family, three_acts }
import ./sponsors { Gift }
import ./words { Words }

test "a namesake is noticed however it's typed, but a sponsor isn't their own" {
  var dance = three_acts()
  first = dance.add_sponsor(family("Sra. Peña"))
  expect doubt_about(dance, none, family("sra  pena "), "") == :namesake(first)
  expect doubt_about(dance, none, family("Sra. Peña Ruiz"), "") is none
  second = dance.add_sponsor(family("Sra. Peña"))
  expect doubt_about(dance, second, family("Sra. Peña"), "") is none
}

test "a withheld name is noticed in a gift, but not inside another word" {
  donor = Sponsor { name: none, gifts: [Gift { what: Words("el pan de mañana", "Lupe's bread") }] }
  expect doubt_about(three_acts(), none, donor, "Lupe") == :gives_name_away("Lupe's bread")
  expect doubt_about(three_acts(), none, donor, each("Ana", "")) is none
}

test "a withheld name is noticed in the program, even if its field was cleared first" {
  var dance = three_acts()
  dance.program.add(Words("Palabras de don Chuy", ""), 5)
  id = dance.add_sponsor(family("Don Chuy"))
  expect doubt_about(dance, id, Sponsor { name: none }, "")
    == :gives_name_away("Palabras de don Chuy")
}

test "a surname alone is noticed, and a title alone isn't" {
  donor = Sponsor { name: none, gifts: [Gift { what: Words("el pan de la familia Peña", "") }] }
  expect doubt_about(three_acts(), none, donor, "Don Luis Peña") is some(:gives_name_away(_))
  expect doubt_about(three_acts(), none, donor, "Familia de la Torre") is none
}

test "a withheld name is noticed whatever marks it touches" {
  text = each("Peña/Ruiz", "Peña&Hijos", "de Peña…", "[Peña]", "#Peña", "Peña's", "de\u{a0}PEÑA🌹")
  donor = Sponsor { name: none, gifts: [Gift { what: Words(text, "") }] }
  expect doubt_about(three_acts(), none, donor, "Luis Peña") == :gives_name_away(text)
}

test "a withheld name is noticed in another sponsor's gift, and in the association's name" {
  var dance = three_acts()
  dance.program.association = "Club Ibarra"
  dance.add_sponsor(Sponsor { name: "Ruiz", gifts: [Gift { what: Words("", "Vega's bread") }] })
  donor = Sponsor { name: none }
  expect doubt_about(dance, none, donor, "Vega") == :gives_name_away("Vega's bread")
  expect doubt_about(dance, none, donor, "Ibarra") == :gives_name_away("Club Ibarra")
}
