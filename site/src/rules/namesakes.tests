import ./fixtures { family, three_acts }
import ./typing { Gap, Phrase, Style, are_one_name, short_phrases, written }

fn listed(dance: Evening, id: SponsorId?, name: Str) -> List<Text> {
  to_ask_about(dance, id, name).filter_map(other => other.seen.sponsor.name)
}

test "a namesake is noticed however it's typed, but a sponsor isn't their own" {
  var dance = three_acts()
  first = dance.add_sponsor(family("Sra. Peña"))
  expect to_ask_about(dance, none, "sra  pena ")
    == [Namesake { seen: Seen { id: first, sponsor: family("Sra. Peña") }, is_thanked: false }]
  expect to_ask_about(dance, none, "Sra. Peña Ruiz").is_empty()
  second = dance.add_sponsor(family("Sra. Peña"))
  expect to_ask_about(dance, second, "Sra. Peña").is_empty()
}

test "a name with no letters has namesakes too, and so may one that only loses a symbol" {
  var dance = three_acts()
  for name in ["🌹", "Fam. Ruiz"] { dance.add_sponsor(family(name)) }
  id = dance.add_sponsor(family("Familia Ruiz 🌹"))
  expect listed(dance, none, "🌹") == ["🌹"]
  expect listed(dance, id, "Familia Ruiz") == ["Fam. Ruiz"]
}

test "a name that's added or typed over is shown just its namesakes, however each is written" (
  name: Phrase,
  old_name: Phrase,
  style: Style,
  gap: Gap,
) {
  others = short_phrases(style, gap)
  var dance = three_acts()
  for other in others { dance.add_sponsor(family(written(other))) }
  alike = others.filter(other => are_one_name(other, name))
  expected = alike.map(other => written(other))
  expect listed(dance, none, written(name)) == expected

  // She has already answered for the old name's namesakes, so those alone needn't be asked about.
  id = dance.add_sponsor(family(written(old_name)))
  asked = listed(dance, id, written(name))
  expect asked == expected
    or (asked.is_empty() and alike.all(other => are_one_name(other, old_name)))
  expect to_ask_about(dance, id, written(old_name)).is_empty()
}
