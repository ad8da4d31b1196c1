import ./fixtures { bands_night, dinner, family, three_acts }
import ./planner
import ./sponsors { Gift, Presence }

fn read(dance: Evening, card: Card, language: Language) -> List<Text> {
  script(dance, card).map(line => line.in_language(language))
}

fn cook(name: Text?) -> Sponsor {
  Sponsor {
    name,
    gifts: [Gift { what: Words("el arroz", "the rice"), act: dinner }],
    presence: :here,
  }
}

test "those who shared a gift share a sentence, which leads into their act" {
  var dance = three_acts()
  dance.name_association("Club Jerez")
  ids = [cook(none), cook("Ma. de la O"), family("PEÑA  & hijos"), cook("Vega"), cook(none)].map(
    sponsor => dance.add_sponsor(sponsor)
  )
  card = Card { occasion: :before_act(dinner), sponsors: ids }
  expect read(dance, card, :spanish) == [
    "¡Buenas noches! Club Jerez les da la bienvenida.",
    "Por las flores, gracias a",
    "PEÑA  & hijos",
    "Por el arroz, gracias a",
    "Ma. de la O",
    "Vega",
    "2 donantes que prefieren no dar su nombre",
    "¡Un fuerte aplauso, por favor!",
    "Y ahora: la cena",
  ]
  expect read(dance, card, :english) == [
    "Good evening! Club Jerez welcomes you.",
    "For the flowers, we thank", "PEÑA  & hijos",
    "For the rice, we thank", "Ma. de la O", "Vega", "2 donors who prefer not to be named",
    "A big round of applause, please!", "And now: dinner",
  ]
}

test "the last card thanks those in the hall, then the absent, and then says good night" {
  var dance = three_acts()
  dance.add_sponsor(family("Luna", presence: :expected))
  dance.add_sponsor(family("Ruiz"))
  dance.add_sponsor(family("Soto", presence: :gone))
  expect read(dance, planner.last_card(dance), :english) == [
    "Before we say good night, we have some thanks to give.",
    "For the flowers, we thank",
    "Ruiz",
    "We send a hug to those who aren't in the hall.",
    "For the flowers, we thank",
    "Luna",
    "Soto",
    "A big round of applause, please!",
    "Thank you all for coming. Get home safely!",
  ]
}

test "a card with nobody to thank only introduces the act" {
  var dance = three_acts()
  expect dance.record(planner.next_card(dance, 0), 0)
  expect read(dance, planner.next_card(dance, 0), :spanish) == ["Y ahora: el vals"]
}

test "a break opens as a pause does, and ends by going back to its act" {
  var dance = bands_night(padrinos: 0)
  expect dance.record(planner.next_card(dance, 0), 0)
  expect read(dance, planner.next_card(dance, 0), :spanish) == ["Seguimos con: La banda"]
  dance.add_sponsor(family("Ruiz"))
  expect read(dance, planner.next_card(dance, 0), :english) == [
    "Let's take this moment to say thank you.",
    "For the flowers, we thank",
    "Ruiz",
    "Let's hear it for them!",
    "We continue with: The band",
  ]
}

test "a skip doesn't take a turn among the cheers" {
  var dance = bands_night()
  expect dance.record(planner.next_card(dance, 0), 0)
  expect dance.next_break() is some(first) and dance.skip_break(first, 0)
  expect read(dance, planner.next_card(dance, 0), :english).has("Let's hear it for them!")
}

type Dish = Int where 0 <= it <= 2

data Cook { is_named: Bool, dish: Dish, presence: Presence }

// Anonymous donors are counted in words, which no claim reads.
test "every anonymous donor is counted under their own gift, and never among the absent" (
  cooks: List<Cook>,
) {
  var dance = three_acts()
  for cook in cooks {
    dance.add_sponsor(Sponsor {
      name: if cook.is_named { "Ruiz" } else { none },
      gifts: [Gift { what: Words("el plato {cook.dish}", "dish {cook.dish}") }],
      presence: cook.presence,
    })
  }

  var under = "", counted = Map<Text, Int>()
  for line in read(dance, planner.last_card(dance), :english) {
    if line == "We send a hug to those who aren't in the hall." { break }
    if line.starts_with("For ") { under = line }
    if line == "someone who prefers not to be named" { counted.get_or_insert(under, 0) += 1 }
    if line.strip_suffix(" donors who prefer not to be named") is some(count) {
      counted.get_or_insert(under, 0) += count.to_int() else panic("it begins with a number")
    }
  }

  for dish in 0..=2 {
    expect (counted.get("For dish {dish}, we thank") else 0)
      == cooks.count(cook => not cook.is_named and cook.dish == dish)
  }
}

test "a family's thanks list all of its own gifts, and none of another's" {
  var dance = three_acts()
  rice = Gift { what: Words("el arroz", "the rice") }
  beans = Gift { what: Words("los frijoles", "") }
  dance.add_sponsor(Sponsor { name: "Ruiz", gifts: [rice, beans], presence: :here })
  dance.add_sponsor(Sponsor { name: "Vega", gifts: [rice], presence: :here })
  dance.add_sponsor(Sponsor { name: "Luna", presence: :here })
  card = planner.last_card(dance)
  expect read(dance, card, :spanish)[1..7] == [
    "Por el arroz y los frijoles, gracias a", "Ruiz",
    "Por el arroz, gracias a", "Vega",
    "Por su apoyo, gracias a", "Luna",
  ]
  expect read(dance, card, :english)[1..7] == [
    "For the rice and los frijoles, we thank",
    "Ruiz",
    "For the rice, we thank",
    "Vega",
    "For their support, we thank",
    "Luna",
  ]
}
