// Each way to change the dance, at each stage of the night, drops just what the host agreed to.
import test_tabs { BrowserTab, css }
import ./host {
  add_act, add_sponsor, go_to, open_dance, open_sample, read_next_card, read_to_the_end,
  saved_dance, set_breaks, type_over,
}
import ./rules/evening { Evening }
import ./rules/planner
import ./rules/program { Act }
import ./rules/sample
import ./sample_ids { garage, raffle }

with test_tabs

test "changing the start time after the last card keeps the whole dance" {
  tab = open_sample()
  expect read_to_the_end(tab).size == 5
  go_to(tab, "Program")
  tab.type("First act starts at", "20:00")
  tab.press("enter")
  dance = saved_dance(tab)
  expect dance.program.starts_at == 14 * 60
  expect (dance.program.acts.size, dance.readings.size) == (6, 7)
  expect tab.is_visible("Padrinos thanked: 16 of 16")
}

type Stage = before | during | after

// The night ends early, so that there are still acts to move and remove.
fn dance_at(stage: Stage, change: Change) -> Evening {
  var dance = sample.dance()
  if change is :skip_break {
    expect dance.revise_act(Act { ..dance.program.acts[2], breaks: 1 })
    expect dance.record(planner.next_card(dance, 0), 0)
  }

  if stage is :before { dance.restart() }
  if stage is :after { expect dance.record(planner.last_card(dance), 0) }
  dance
}

table Change       | screen: Str | is_offered_after: Bool {
  name_association | "Program"   | true
  set_start        | "Program"   | true
  add_act          | "Program"   | true
  retitle_act      | "Program"   | true
  plan_breaks      | "Program"   | true
  move_act         | "Program"   | true
  remove_act       | "Program"   | true
  add_sponsor      | "Padrinos"  | false
  rename_sponsor   | "Padrinos"  | true
  add_gift         | "Padrinos"  | true
  remove_sponsor   | "Padrinos"  | false
  check_in         | "Tonight"   | true
  read_card        | "Tonight"   | false
  skip_break       | "Tonight"   | false
  take_back        | "Tonight"   | true
  restart          | "Tonight"   | true
}

fn make(tab: BrowserTab, change: Change) {
  go_to(tab, change.screen)
  match change {
    :name_association => tab.type("Association", "Club Jerez")
    :set_start => {
      tab.type("First act starts at", "20:00")
      tab.press("enter")
    }
    :add_act => add_act(tab, "El vals", "The waltz", "5")
    :retitle_act => {
      tab.click("Edit The anthems")
      tab.type(css("#edited-act"), "El himno")
      tab.click("Save act")
    }
    :plan_breaks => set_breaks(tab, "The grand raffle", "1")
    :move_act => {
      tab.press_in("Move The grand raffle", "space")
      for key in ["down", "space"] { tab.press(key) }
    }
    :remove_act => for label in ["Remove The grand raffle", "Remove"] { tab.click(label) }
    :add_sponsor => add_sponsor(tab, "Ruiz", "", "the ice", "All evening")
    :rename_sponsor => type_over(tab, "Taller Argüelles", "Taller Arguelles")
    :add_gift => {
      add_sponsor(tab, "Taller Argüelles", "", "the ice", "All evening")
      tab.click("Add the gift to them")
    }
    :remove_sponsor => for label in ["Remove Taller Argüelles", "Remove"] { tab.click(label) }
    :check_in => tab.click("Check in Taller Argüelles")
    :read_card => _ = read_next_card(tab)
    :skip_break => tab.click("Skip this break")
    :take_back => for label in ["Take back", "Yes, take it back"] { tab.click(label) }
    :restart => for label in ["More", "Start the night over", "Start over"] { tab.click(label) }
  }
}

test "no change drops a padrino, an act or a card, but for those that she was asked about" {
  set_time_limit(240s)
  (stage, change) = (each(Stage.all), each(Change.all))
  if stage is :after and not change.is_offered_after { return }
  if stage is :before and change is :skip_break | :take_back | :restart { return }
  was = dance_at(stage, change)
  tab = open_dance(was)
  make(tab, change)

  now = saved_dance(tab)
  expect now != was
  lost_sponsors = was.sponsors.keys().filter(id => not now.sponsors.has(id))
  lost_acts = was.program.acts.map(act => act.id).filter(id => now.program.act(id) is none)
  lost_cards = was.readings.filter(reading => not now.readings.has(reading))
  expect lost_sponsors == if change is :remove_sponsor { [garage] } else { [] }
  expect lost_acts == if change is :remove_act { [raffle] } else { [] }
  expect lost_cards == match change {
    :take_back => was.readings[was.readings.size - 1..]
    :restart => was.readings
    else => []
  }
}
