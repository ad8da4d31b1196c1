import test_tabs { css, wait }
import ./host { add_sponsor, go_to, open_sample, type_over }

test "every screen fits a small phone, even with a long name" with test_tabs {
  set_time_limit(120s)
  tab = open_sample()
  tab.resize(340, 700)
  name = "Parangaricutirimícuaro".repeat(3)
  add_sponsor(tab, name, "el pan", "the bread", "Dinner and mariachi")
  tab.click("Check in {name}")
  for screen in ["Program", "Padrinos", "Tonight"] {
    go_to(tab, screen)
    expect not tab.overflows_horizontally(css("html"))
  }

  tab.click("Read this card")
  expect not tab.overflows_horizontally(css("dialog"))
}

test "on a phone, the form's questions show their last answer without scrolling" with test_tabs {
  set_time_limit(120s)
  tab = open_sample()
  tab.resize(340, 700)
  type_over(tab, "Familia Ortega Luna", "Maestra Xóchitl Ibarra")
  for _ in 0..2 {
    wait(1s)
    (form, answer) = (tab.bounding_box(css("dialog")), tab.bounding_box("It's someone else"))
    expect answer.y + answer.height <= form.y + form.height
    expect not tab.overflows_horizontally(css("dialog"))
    tab.click("It's someone else")
  }
}
