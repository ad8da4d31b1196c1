// Entering a name that's already on the list.
import json
import test_tabs { css, open_tab }
import ../host { add_sponsor, open_sample, saved_dance }
import ../rules/evening { Card }
import ../rules/fixtures { family, three_acts }
import ../rules/sponsors { Gift, Sponsor, SponsorId }
import ../rules/words { Words }
import ../state { Saved }

with test_tabs

const waiting = "Not thanked yet."
const unannounced = "Already thanked, so the new gift won't be announced."

test "a gift goes to the second of two namesakes, if that's the one she chooses" {
  tab = open_sample()
  add_sponsor(tab, "Familia Ortega Luna", "el hielo", "the ice", "All evening")
  tab.click("It's someone else")
  add_sponsor(tab, "Familia Ortega Luna", "el pastel", "the cake", "All evening")
  expect tab.count("Add the gift to them") == 2
}

test "every namesake is listed, and only the chosen one gets the gift" {
  set_time_limit(120s)
  spellings: List<Text> = ["Sra. Peña", "sra pena", "Sra. Peña"]
  var dance = three_acts(), ids = List<SponsorId>(), notes = List<Text>()
  for i, name in spellings[..each(1..=3)] {
    dance.add_sponsor(family("Sra. Peña Ruiz"))
    gift = Gift { what: Words("regalo {i}", "gift {i}") }
    id = dance.add_sponsor(Sponsor { name, gifts: [gift], presence: :here })
    is_thanked = each(true, false)
    if is_thanked {
      expect dance.record(Card { occasion: :pause, sponsors: [id] }, 0)
    }

    ids.push(id)
    notes += [name, "gift {i}", if is_thanked { unannounced } else { waiting }]
  }

  tab = open_tab("/")
  tab.store(:unsent, "dance", json.encode(Saved { dance }))
  add_sponsor(tab, "Sra Pena", "el pastel", "the cake", "All evening")
  expect tab.texts(css(".namesakes li > div > *")) == notes

  choice = each(0..ids.size)
  tab.click(css(".namesakes li:nth-child({choice + 1}) button"))
  var expected = copy dance.sponsors
  expected[ids[choice]].gifts.push(Gift { what: Words("el pastel", "the cake") })
  expect saved_dance(tab).sponsors == expected
}
