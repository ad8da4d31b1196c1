import test_tabs { css }
import ./host { add_sponsor, go_to, open_sample }

test "every screen fits a small phone, even with a long name" with test_tabs {
  set_time_limit(120s)
  tab = open_sample()
  tab.resize(340, 700)
  name = "Parangaricutirimícuaro".repeat(3)
  add_sponsor(tab, name, "el pan", "the bread", "Dinner and mariachi")
  tab.click("Check in {name}")
  for screen in ["Program", "Padrinos", "Tonight"] {
    go_to(tab, screen)
    expect not tab.overflows_horizontally(css("html"))
  }

  tab.click("Read this card")
  expect not tab.overflows_horizontally(css("dialog"))
}
