import test_tabs { css }
import ./host { go_to, open_dance, open_sample, read_next_card }
import ./rules/fixtures { family, three_acts }
import ./rules/program { ActId }

with test_tabs

test "no run of taps, typing and reloads breaks the page" {
  set_time_limit(120s)
  tab = open_sample()
  tab.run_random_steps(60)
}

test "a dance of 200 padrinos reads each name exactly once" {
  set_time_limit(120s)
  names = List.filled_by(200, i => "Familia {i}")
  var dance = three_acts()
  for i, name in names {
    dance.add_sponsor(
      family(name, act: ActId(i % 4), presence: if i % 5 == 0 { :expected } else { :here })
    )
  }

  tab = open_dance(dance)
  var heard = List<Text>()
  for _ in 0..3 { heard += read_next_card(tab) }
  last_card = read_next_card(tab)
  expect last_card == List.filled_by(40, i => "Familia {i * 5}")
  expect (heard + last_card).sorted() == names.sorted()
  expect tab.texts(css(".finale p")) == ["200 padrinos, 4 cards, and nobody twice."]
}

type Form = new_act | edited_act | new_sponsor | edited_sponsor

test "a reload asks first if any form has typing that isn't saved, and only then" {
  set_time_limit(120s)
  form = each(Form.all)
  tab = open_sample()
  go_to(tab, if form is :new_act | :edited_act { "Program" } else { "Padrinos" })
  match form {
    :new_act => {}
    :edited_act => tab.click("Edit The grand raffle")
    :new_sponsor => tab.click("Add padrino")
    :edited_sponsor => tab.click("Edit Doña Cuca Saldívar")
  }

  has_typed = each(true, false)
  if has_typed {
    tab.type(css(if form is :new_act { "form [lang=en]" } else { "dialog input[lang=en]" }), "Ice")
  }

  // An act that's half entered is kept while she's on another screen.
  if form is :new_act { go_to(tab, "Tonight") }
  tab.reload()
  expect tab.browser_messages() == if has_typed { ["Leave site?"] } else { [] }
}
