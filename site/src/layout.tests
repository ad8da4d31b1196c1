import test_tabs { BrowserTab, css, open_tab, wait }
import ./host {
  add_sponsor, expect_below_notices, give_note, go_to, mark_again, open_sample, read_next_card,
  set_breaks, store_dance, type_over,
}
import ./rules/fixtures { bands_night }
import ./rules/planner
import ./rules/sponsors { SponsorId }

test "every screen fits a small phone, even with a long name" with test_tabs {
  set_time_limit(120s)
  tab = open_sample()
  tab.resize(340, 700)
  name = "Parangaricutirimícuaro".repeat(3)
  add_sponsor(tab, name, "el pan", "the bread", "Dinner and mariachi")
  tab.click("Check in {name}")
  for screen in ["Program", "Padrinos", "Tonight"] {
    go_to(tab, screen)
    expect not tab.overflows_horizontally(css("html"))
  }

  tab.click("Read this card")
  expect not tab.overflows_horizontally(css("dialog"))
}

test "on a phone, the form's questions show their last answer without scrolling" with test_tabs {
  set_time_limit(120s)
  tab = open_sample()
  tab.resize(340, 700)
  type_over(tab, "Familia Ortega Luna", "Maestra Xóchitl Ibarra")
  for _ in 0..2 {
    wait(1s)
    (form, answer) = (tab.bounding_box(css("dialog")), tab.bounding_box("It's someone else"))
    expect answer.y + answer.height <= form.y + form.height
    expect not tab.overflows_horizontally(css("dialog"))
    tab.click("It's someone else")
  }
}

test "breaks fit a small phone in both languages, and no notice covers another" with test_tabs {
  set_time_limit(120s)
  tab = open_sample()
  tab.resize(340, 700)
  set_breaks(tab, "Dinner and mariachi", "5")
  expect tab.count(css("dialog [role=alert]")) == 1
    and not tab.overflows_horizontally(css("dialog"))
  tab.type(css("dialog .breaks input"), "4")
  tab.type(css("#edited-act"), "Parangaricutirimícuaro".repeat(3))
  tab.click("Save act")
  go_to(tab, "Tonight")
  _ = read_next_card(tab)
  tab.click("Skip this break")
  wait(1s)
  mark_again(tab, "In the hall: Familia Núñez Peña", "Leaving")
  (notice, warning) =
    (tab.bounding_box(css(".break-notice")), tab.bounding_box(css(".leaving-warning")))
  expect 0.0 <= notice.y and notice.y + notice.height <= warning.y

  is_spanish = each(true, false)
  if is_spanish { tab.click("Español") }
  for screen in if is_spanish {
    ["Programa", "Padrinos", "El baile"]
  } else {
    ["Program", "Padrinos", "Tonight"]
  } {
    go_to(tab, screen)
    expect not tab.overflows_horizontally(css("html"))
  }

  tab.click(if is_spanish { "Leer ahora" } else { "Read it now" })
  expect not tab.overflows_horizontally(css("dialog"))
}

test "the longest note fits a phone, under its name and smaller, and its refusal is in sight"
    with test_tabs {
  set_time_limit(120s)
  tab = open_sample()
  width = each(340, 390)
  tab.resize(width, 600)
  give_note(tab, "Doña Cuca Saldívar", "ñ".repeat(61))
  wait(1s)
  (form, refusal) = (tab.bounding_box(css("dialog")), tab.bounding_box(css("dialog [role=alert]")))
  expect form.y <= refusal.y and refusal.y + refusal.height <= form.y + form.height
  expect not tab.overflows_horizontally(css("dialog"))

  tab.type("How to say it", "ñ".repeat(60))
  tab.click("Save padrino")
  give_note(tab, "Don Chuy y doña Lupe", "CHOO-ee")
  for screen in ["Padrinos", "Tonight"] {
    go_to(tab, screen)
    expect not tab.overflows_horizontally(css("html"))
  }

  tab.click("Read this card")
  expect not tab.overflows_horizontally(css("dialog"))
  for language in ["es", "en"] {
    names = tab.bounding_boxes(css("dialog [lang={language}] .name"))
    notes = tab.bounding_boxes(css("dialog [lang={language}] .note"))
    expect names[0].y + names[0].height <= notes[0].y + 0.5
    expect notes[0].x + notes[0].width <= F64(width) and notes[0].height > 1.9 * notes[1].height
    expect notes[1].height < names[0].height
  }
}

const windows = [(340, 700), (844, 390), (959, 700), (960, 700), (1280, 800), (1920, 1080)]

// A break is due, and so many of the 20 families are leaving that the warning is at its tallest.
fn open_with_notices(width: Int, height: Int) -> BrowserTab {
  var dance = bands_night()
  expect dance.record(planner.next_card(dance, 0), 0)
  for id in 14..20 { dance.mark(SponsorId(id), :leaving) }
  tab = open_tab("/")
  tab.resize(width, height)
  tab.set_frame_rate(10)
  store_dance(tab, dance, is_sample: true)
  tab
}

fn scroll_page(tab: BrowserTab, distance: F64) {
  tab.scroll_by(css("html"), 0.0, distance)
  wait(500ms)
}

test "in any window, the notices stay in view on every screen, and each row can be scrolled clear"
    with test_tabs {
  set_time_limit(240s)
  (width, height) = each(windows)
  tab = open_with_notices(width, height)
  for (screen, rows) in [
    ("Program", ".acts .act"), ("Padrinos", "tbody tr"), ("Tonight", ".door li"),
  ] {
    go_to(tab, screen)
    for end in ["last", "first"] {
      row = css("{rows}:{end}-child")
      box = tab.bounding_box(row)
      scroll_page(tab, box.y + box.height + 10.0 - F64(height))
      expect_below_notices(tab, row, height)
    }

    scroll_page(tab, 9000.0)
    (notice, warning) =
      (tab.bounding_box(css(".break-notice")), tab.bounding_box(css(".leaving-warning")))
    expect 0.0 <= notice.y and warning.y + warning.height <= F64(height)
  }
}

test "in any window, no row of the door is behind the notices when the keys reach it"
    with test_tabs {
  set_time_limit(240s)
  (width, height) = each(windows)
  tab = open_with_notices(width, height)
  tab.focus(css(".door li:last-child .presence"))
  for _ in 0..20 {
    tab.press("shift+tab")
    wait(500ms)
    expect_below_notices(tab, css(".door :focus"), height)
  }
}

test "an act's editor has its two buttons side by side, in both languages" with test_tabs {
  set_time_limit(120s)
  (width, height) = each((1280, 800), (340, 700))
  is_spanish = each(true, false)
  tab = open_sample()
  tab.resize(width, height)
  go_to(tab, "Program")
  if is_spanish { tab.click("Español") }
  tab.click(if is_spanish { "Editar La gran rifa" } else { "Edit The grand raffle" })
  wait(1s)
  buttons = tab.bounding_boxes(css("dialog form button"))
  expect buttons.size == 2 and buttons[0].y == buttons[1].y
  expect 0.0 < buttons[1].x - (buttons[0].x + buttons[0].width) < 20.0
  expect not tab.overflows_horizontally(css("dialog"))
}
