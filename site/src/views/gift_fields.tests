import test_tabs { BrowserTab, css, wait }
import ../host { go_to, open_sample, saved_dance }
import ../rules/sponsors { SponsorId }

with test_tabs

const garage = SponsorId(10)

fn saved_gifts(tab: BrowserTab) -> List<Text> {
  saved_dance(tab).sponsors[garage].gifts.map(gift => gift.what.english)
}

test "a double tap on a bin removes one gift, and a tap two seconds later removes the next" {
  set_time_limit(120s)
  tab = open_sample()
  go_to(tab, "Padrinos")
  tab.click("Edit Taller Argüelles")
  for gift in ["the ice", "the cups"] {
    tab.click("Add another gift")
    tab.type(css(".gift:last-of-type input[lang=en]"), gift)
  }

  tab.click("Save padrino")
  tab.click("Edit Taller Argüelles")
  is_double = each(true, false)
  if is_double {
    tab.double_click("Remove gift 1")
  } else {
    tab.tap("Remove gift 1")
    wait(2s)
    tab.tap("Remove gift 1")
  }

  wait(1s)
  tab.click("Save padrino")
  expect saved_gifts(tab) == if is_double { ["the ice", "the cups"] } else { ["the cups"] }
}
