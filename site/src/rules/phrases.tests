fn in_spanish(gifts: [Str]) -> Text { listed(gifts.map(gift => Words(gift, "")), :spanish) }

expect in_spanish(["pan"]) == "pan"
expect in_spanish(["pan", "café", "flores"]) == "pan, café y flores"
expect in_spanish(["sonido", "Iluminación"]) == "sonido e Iluminación"
expect in_spanish(["uvas", "higos"]) == "uvas e higos"
expect in_spanish(["agua", "hielo"]) == "agua y hielo"
expect in_spanish(["", "pan", " "]) == "pan"

expect thanks_for([Words(" ", "")])
  == Words("Por su apoyo, gracias a", "For their support, we thank")

type Dish = Int where 0 <= it <= 2
type Typing = in_full | carelessly | in_spanish_only

test "a family's thanks say each of its gifts once, in English too if that was ever given" (
  entries: List<(Dish, Typing)>,
) {
  said = thanks_for(entries.map(((dish, typing)) => match typing {
    :in_full => Words("plato {dish}", "dish {dish}")
    :carelessly => Words("Plato {dish} ", " DISH {dish}")
    :in_spanish_only => Words("plato {dish}", "")
  }))

  for dish in 0..=2 {
    typings = entries.filter(entry => entry.0 == dish).map(entry => entry.1)
    for text in [said.spanish, said.english] {
      expect text.bytes.count(byte => byte.to_digit(10) == dish) == min(typings.size, 1)
    }

    expect said.english.lower_ascii().contains("dish {dish}")
      == typings.any(typing => typing is not :in_spanish_only)
  }
}
