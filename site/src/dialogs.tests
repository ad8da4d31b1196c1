// Nothing that the host does in a dialog, or around it, reaches the page behind.
import test_tabs { BrowserTab, css, wait }
import ./host { drag_down, go_to, open_sample, saved_dance }

with test_tabs

table Opening     | screen: Str | button: Str {
  first_act       | "Program"   | "Edit Dinner and mariachi"
  last_act        | "Program"   | "Edit Dancing with the band"
  begun_act       | "Program"   | "Edit The anthems"
  act_removal     | "Program"   | "Remove The grand raffle"
  new_sponsor     | "Padrinos"  | "Add padrino"
  sponsor         | "Padrinos"  | "Edit Taller Argüelles"
  sponsor_removal | "Padrinos"  | "Remove Taller Argüelles"
  at_the_door     | "Tonight"   | "Add padrino"
}

// A finger has to rest on a row to lift it.
fn rest_and_slide(tab: BrowserTab, target: Str, x: F64, y: F64, distance: F64) {
  tab.finger_down(target, x, y)
  wait(1s)
  tab.finger_move(target, x, y + distance)
  tab.finger_up()
  wait(1s)
}

test "a dialog that's dragged, typed in and canceled leaves the dance as it was" {
  set_time_limit(240s)
  opening = each(Opening.all)
  tab = open_sample()
  tab.resize(1000, 1100)  // This leaves room to drag above the tallest form.
  tab.set_frame_rate(10)
  before = saved_dance(tab)
  go_to(tab, opening.screen)
  tab.click(opening.button)
  for distance in [150.0, -150.0] {
    // The first is inside the dialog's edge, and the second is on the dimmed page.
    for x in [12.0, -60.0] {
      drag_down(tab, css("dialog"), x, 60.0, distance)
      expect saved_dance(tab) == before
      rest_and_slide(tab, css("dialog"), x, 60.0, distance)
      expect saved_dance(tab) == before
    }
  }

  field = css("dialog input[lang=en]")
  if tab.count(field) > 0 {
    drag_down(tab, field, 20.0, 10.0, 150.0)
    for key in ["space", "down", "space", "x"] { tab.press_in(field, key) }
  }

  tab.click("Cancel")
  expect tab.count(css("dialog")) == 0 and saved_dance(tab) == before
}
