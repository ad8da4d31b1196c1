// Typing a name over that of a padrino who has been thanked.
import test_tabs { BrowserTab }
import ../host { go_to, open_sample, saved_dance }
import ../rules/sponsors { SponsorId }

with test_tabs

const ortega_luna = SponsorId(0)

fn type_over(tab: BrowserTab, from: Str, to: Str) {
  go_to(tab, "Padrinos")
  tab.click("Edit {from}")
  tab.type("Name, as you'll say it", to)
  tab.click("Save padrino")
}

test "a family that's typed over a thanked one doesn't count as thanked" {
  tab = open_sample()
  type_over(tab, "Familia Ortega Luna", "Familia Reyes")
  expect saved_dance(tab).sponsors[ortega_luna].name == "Familia Ortega Luna"
}
