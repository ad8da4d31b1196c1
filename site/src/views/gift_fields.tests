import test_tabs { BrowserTab, css, open_tab, wait }
import ../host { go_to, open_sample, saved_dance, store_dance }
import ../rules/sample
import ../rules/sponsors { Gift, Sponsor }
import ../rules/words { Words }
import ../sample_ids { garage }

with test_tabs

fn saved_gifts(tab: BrowserTab) -> List<Text> {
  saved_dance(tab).sponsors[garage].gifts.map(gift => gift.what.english)
}

test "a double tap on a bin removes one gift, and a tap two seconds later removes the next" {
  set_time_limit(120s)
  tab = open_sample()
  go_to(tab, "Padrinos")
  tab.click("Edit Taller Argüelles")
  for gift in ["the ice", "the cups"] {
    tab.click("Add another gift")
    tab.type(css(".gift:last-of-type input[lang=en]"), gift)
  }

  tab.click("Save padrino")
  tab.click("Edit Taller Argüelles")
  is_double = each(true, false)
  if is_double {
    tab.double_click("Remove gift 1")
  } else {
    tab.tap("Remove gift 1")
    wait(2s)
    tab.tap("Remove gift 1")
  }

  wait(1s)
  tab.click("Save padrino")
  expect saved_gifts(tab) == if is_double { ["the ice", "the cups"] } else { ["the cups"] }
}

type Press = mouse | finger | enter_key

// The second press lands where the first did, on whatever is there by then.
fn press_twice(tab: BrowserTab, button: Str, press: Press) {
  tab.focus(button)
  wait(1s)
  box = tab.bounding_box(button)
  for _ in 0..2 {
    form = tab.bounding_box(css("dialog"))
    (x, y) = (box.x + box.width / 2.0 - form.x, box.y + box.height / 2.0 - form.y)
    match press {
      :mouse => {
        tab.point_at(css("dialog"), x, y)
        tab.pointer_down()
        tab.pointer_up()
      }
      :finger => {
        tab.finger_down(css("dialog"), x, y)
        tab.finger_up()
      }
      :enter_key => tab.press("enter")
    }

    wait(250ms)
  }

  wait(1s)
}

test "two quick presses on any bin remove just its gift, even beside one that's the same" {
  set_time_limit(240s)
  (press, (width, height)) = (each(Press.all), each((390, 800), (1280, 800)))
  tab = open_tab("/")
  tab.resize(width, height)
  tab.set_frame_rate(10)
  go_to(tab, "Padrinos")
  for count in [1, 2, 4] {
    for position in 0..count {
      var gifts: List<Text> = ["the band", "the ice", "the ice", "the cups"]
      gifts.truncate(count)
      var dance = sample.dance()
      given = gifts.map(gift => Gift { what: Words("", gift) })
      dance.revise_sponsor(garage, Sponsor { ..dance.sponsors[garage], gifts: given })
      store_dance(tab, dance)
      tab.click("Edit Taller Argüelles")
      press_twice(tab, "Remove gift {position + 1}", press)
      _ = gifts.remove(position)
      expect tab.count(css(".gift")) == gifts.size and saved_dance(tab) == dance

      // The rows that are left, and a new one, each still edit a gift of their own.
      tab.click("Add another gift")
      tab.type(css(".gift:last-of-type input[lang=en]"), "tea")
      tab.click("Save padrino")
      expect saved_gifts(tab) == gifts + ["tea"]
    }
  }
}
