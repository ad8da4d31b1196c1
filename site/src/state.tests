import test_tabs { BrowserTab, css, role }
import ./host { go_to, open_sample, saved_dance }
import ./other_tab { Meddling, meddle }
import ./sample_ids { butcher }

with test_tabs

// Each of these is about the butcher or an act, and ends with a press of its button.
table Decision | button: Str {
  correct      | "Save padrino"
  join         | "Add the gift to them"
  remove       | "Remove"
  mark         | "Leaving"
  retime_act   | "Save act"
  cut_act      | "Remove"
}

fn begin(decision: Decision) -> BrowserTab {
  tab = open_sample()
  if decision is :correct | :remove { go_to(tab, "Padrinos") }
  if decision is :retime_act | :cut_act { go_to(tab, "Program") }
  match decision {
    :correct => {
      tab.click("Edit Carnicería El Torito")
      tab.type("Gift in English", "the stew")
    }
    :join => {
      tab.click("Add padrino")
      tab.type("Name, as you'll say it", "Carnicería El Torito")
      tab.type("Gift in English", "the bread")
      tab.click("Save padrino")
    }
    :remove => tab.click("Remove Carnicería El Torito")
    :mark => tab.click("In the hall: Carnicería El Torito")
    :retime_act => {
      tab.click("Edit Dinner and mariachi")
      tab.type(css("dialog .minutes input"), "5")
    }
    :cut_act => tab.click("Remove Dinner and mariachi")
  }

  tab
}

fn finish(tab: BrowserTab, decision: Decision) {
  tab.click(role(if decision is :mark { :menuitemradio } else { :button }, decision.button))
}

test "a decision is dropped if its padrino or act is no longer as the host saw it" {
  set_time_limit(240s)
  decision = each(Decision.all)
  meddling = if decision is :retime_act | :cut_act {
    Meddling.other_dance
  } else {
    each(Meddling.new_name, :new_note, :new_gift, :withholding, :removal, :other_dance)
  }

  tab = begin(decision)
  meddled = meddle(tab, meddling, butcher, false)
  finish(tab, decision)
  expect saved_dance(tab) == meddled
}

test "a decision is carried out though a family has come or gone meanwhile" {
  set_time_limit(120s)
  decision = each(Decision.all)
  tab = begin(decision)
  meddled = meddle(tab, :departure, butcher, false)
  finish(tab, decision)
  expect saved_dance(tab) != meddled
}
