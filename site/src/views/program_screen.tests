import test_tabs { BrowserTab, css, open_tab, wait }
import ../host {
  add_act, drag_down, go_to, names_on, open_program, open_sample, read_next_card, saved_dance,
  set_breaks,
}
import ../other_tab { read_card_elsewhere }

with test_tabs

fn two_acts() -> BrowserTab {
  tab = open_program()
  add_act(tab, "La cena", "Dinner", "45")
  add_act(tab, "", "Raffle", "10")
  tab
}

fn titles(tab: BrowserTab) -> List<Text> { tab.texts(css(".act strong")) }

test "the program is kept after a reload" {
  tab = two_acts()
  tab.type("Association", "Club Jerez")
  tab.type("First act starts at", "20:30")
  tab.press("enter")
  tab.reload()
  expect titles(tab) == ["La cena", "Raffle"]
  expect tab.texts(css(".act .number")) == ["45 min", "10 min"]
  expect (tab.value("Association"), tab.value("First act starts at")) == ("Club Jerez", "20:30")
}

test "an act needs a title and a length, and a second press adds nothing" {
  tab = two_acts()
  tab.click("Add act")
  add_act(tab, " ", "", "10")
  add_act(tab, "El vals", "", each("", "0", "soon"))
  expect titles(tab) == ["La cena", "Raffle"]
}

test "an act is edited, moved and removed" {
  tab = two_acts()
  tab.click("Edit Raffle")
  tab.type(css("#edited-act"), "La rifa")
  tab.click("Save act")
  tab.press_in(css(".acts li:first-child button:not(.icon)"), "space")
  tab.press("down")
  tab.press("space")
  expect titles(tab) == ["La rifa", "La cena"]
  tab.click("Remove Dinner")
  tab.click("Cancel")
  tab.click("Remove Raffle")
  tab.click("Remove")
  expect titles(tab) == ["La cena"]
}

test "moving an act during the dance brings its thanks along" {
  tab = open_sample()
  go_to(tab, "Program")
  tab.press_in("Move Dinner and mariachi", "space")
  tab.press("down")
  tab.press("space")
  expect tab.texts(css(".begun strong")) == ["Los himnos", "El ballet folklórico"]
  go_to(tab, "Tonight")
  expect names_on(tab, ".next-card") == ["Doña Cuca Saldívar", "Florería Azucena"]
}

test "a dance that's planned late the night before keeps its own times" {
  tab = two_acts()
  wait(13h)
  go_to(tab, "Tonight")
  expect tab.texts(css(".entry time")) == ["7:00 PM", "7:45 PM", "7:55 PM"]
  _ = read_next_card(tab)
  expect tab.texts(css(".entry time")) == ["10:00 PM", "10:45 PM", "10:55 PM"]
}

test "an act's open form doesn't undo another tab's change to it" {
  tab = two_acts()
  tab.click("Edit Raffle")
  other = open_tab("/")
  go_to(other, "Program")
  other.click("Edit Raffle")
  other.type(css("#edited-act"), "La rifa")
  other.click("Save act")
  tab.click("Save act")
  expect titles(other) == ["La cena", "La rifa"]
  expect tab.has_text(css("dialog [role=alert]"), "Nothing was saved")
  expect tab.value(css("dialog input[lang=en]")) == "Raffle"
}

test "an act that's typed but not yet added is still there after a look at the padrinos" {
  tab = two_acts()
  tab.type("Act in Spanish", "El vals")
  tab.type("Minutes", "15")
  tab.click("On to the padrinos")
  go_to(tab, "Program")
  tab.click("Add act")
  expect titles(tab) == ["La cena", "Raffle", "El vals"]
  expect tab.texts(css(".act .number")).last() == "15 min"
}

test "a begun act's form has its titles alone to change, and its row can't be moved or removed" {
  tab = open_sample()
  go_to(tab, "Program")
  expect tab.is_visible("Move The grand raffle") and not tab.is_visible("Move The anthems")
  expect tab.is_visible("Remove The grand raffle") and not tab.is_visible("Remove The anthems")
  tab.click("Edit The anthems")
  minutes = css("dialog .minutes input")
  expect tab.is_disabled(minutes) and tab.value(minutes) == "10"
  tab.type(css("dialog input[lang=en]"), "Both anthems")
  tab.click("Save act")
  expect tab.texts(css(".begun small")) == ["Both anthems", "The folk dancers"]
  expect tab.texts(css(".begun .badge")) == ["Introduced", "Introduced"]
}

test "an act that another tab has just introduced can't be given breaks" {
  tab = open_sample()
  go_to(tab, "Program")
  tab.click("Edit Dinner and mariachi")
  tab.type(css("dialog .breaks input"), "1")
  dance = read_card_elsewhere(tab, false)
  tab.click("Save act")
  expect saved_dance(tab) == dance
}

test "an act's editor keeps her typing, and fixes the minutes, when another tab introduces the act" {
  tab = open_sample()
  go_to(tab, "Program")
  tab.click("Edit Dinner and mariachi")
  tab.type(css("#edited-act"), "La cena")
  _ = read_card_elsewhere(tab, true)
  expect tab.is_disabled(css("dialog .minutes input"))
  tab.click("Save act")
  expect tab.texts(css(".begun strong")).last() == "La cena"
}

test "an act's editor closes when another tab erases the act, and doesn't open on a new one" {
  tab = two_acts()
  tab.click("Edit Dinner")
  other = open_tab("/")
  for label in ["More", "Erase this dance", "Erase everything"] { other.click(label) }
  expect tab.count(css("dialog")) == 0
  go_to(other, "Program")
  add_act(other, "El vals", "The waltz", "5")
  expect titles(tab) == ["El vals"] and tab.count(css("dialog")) == 0
}

test "an act that another tab has just introduced can't be retimed or removed" {
  tab = open_sample()
  go_to(tab, "Program")
  is_removal = each(true, false)
  tab.click("{if is_removal { "Remove" } else { "Edit" }} Dinner and mariachi")
  if not is_removal { tab.type(css("dialog .minutes input"), "5") }
  dance = read_card_elsewhere(tab, false)
  tab.click(if is_removal { "Remove" } else { "Save act" })
  expect saved_dance(tab) == dance
}

fn breaks_of(tab: BrowserTab) -> List<Int> { saved_dance(tab).program.acts.map(act => act.breaks) }

fn too_short(breaks: Str, needed: Int) -> List<Text> {
  [
    "Breaks cut an act into equal parts of at least 10 minutes. "
      + "With {breaks}, it needs {needed} minutes or more.",
  ]
}

test "an act's breaks have to leave parts of ten minutes, and the form says so" {
  tab = open_sample()
  set_breaks(tab, "The grand raffle", "2")
  expect tab.texts(css("dialog [role=alert]")) == too_short("2 breaks", 30)
  tab.type(css("dialog .breaks input"), "1")
  expect tab.count(css("dialog [role=alert]")) == 0
  tab.click("Save act")
  tab.click("Edit The grand raffle")
  tab.type(css("dialog .minutes input"), "19")
  tab.click("Save act")
  expect tab.texts(css("dialog [role=alert]")) == too_short("1 break", 20)
  tab.click("Cancel")
  add_act(tab, "El vals", "The waltz", "5")
  expect breaks_of(tab) == [0, 0, 0, 0, 1, 0, 0]
  expect saved_dance(tab).program.acts[4].minutes == 20
}

test "an act has from none to six breaks, and the form says so" {
  tab = open_sample()
  set_breaks(tab, "Dancing with the band", each("7", "-1", "1.5", "two", ""))
  expect tab.texts(css("dialog [role=alert]")) == ["An act has from 0 to 6 breaks."]
  expect breaks_of(tab) == [0, 0, 0, 0, 0, 0]
  tab.type(css("dialog .breaks input"), "6")
  tab.click("Save act")
  expect breaks_of(tab) == [0, 0, 0, 0, 0, 6]
}

test "the program shows a new act's breaks, and the act after it has none" {
  tab = open_program()
  tab.type("Breaks", "3")
  add_act(tab, "La banda", "The band", "39")
  expect tab.texts(css("form [role=alert]")) == too_short("3 breaks", 40)
  add_act(tab, "La banda", "The band", "40")
  add_act(tab, "La rifa", "The raffle", "60")
  tab.reload()
  expect tab.texts(css(".break-count")) == ["3 breaks"]
  expect breaks_of(tab) == [3, 0]
}

test "a begun act's breaks are fixed, until the night starts over" {
  tab = open_sample()
  set_breaks(tab, "The grand raffle", "1")
  go_to(tab, "Tonight")
  for _ in 0..3 { _ = read_next_card(tab) }
  go_to(tab, "Program")
  tab.click("Edit The grand raffle")
  breaks = css("dialog .breaks input")
  expect tab.is_disabled(breaks) and tab.value(breaks) == "1"
  tab.type(css("dialog input[lang=en]"), "The raffle")
  tab.click("Save act")
  expect tab.texts(css(".begun small")).last() == "The raffle"
  expect tab.texts(css(".begun .break-count")) == ["1 break"]
  for label in ["More", "Start the night over", "Start over"] { tab.click(label) }
  expect breaks_of(tab) == [0, 0, 0, 0, 1, 0]
  set_breaks(tab, "The raffle", "0")
  expect breaks_of(tab) == [0, 0, 0, 0, 0, 0]
}

test "dragging an act's editor, or the dimmed page, moves no act, and dragging its row does" {
  set_time_limit(120s)
  tab = open_sample()
  before = saved_dance(tab)
  go_to(tab, "Program")
  tab.click("Edit Dinner and mariachi")
  drag_down(tab, css("dialog h2"), 20.0, 10.0, 50.0)
  drag_down(tab, css("dialog"), -100.0, 100.0, 120.0)
  tab.click("Cancel")
  tab.reload()
  expect titles(tab) == before.program.acts.map(act => act.title.spanish)
  expect saved_dance(tab) == before
  go_to(tab, "Tonight")
  expect tab.texts(css(".next-card .ending")).last() == "And now: Dinner and mariachi"

  go_to(tab, "Program")
  drag_down(tab, css(".acts ul"), 200.0, 25.0, 70.0)
  expect titles(tab)[2..4] == ["La coronación de la reina", "La cena con mariachi"]
}

test "new minutes that were typed before another tab introduced the act spoil the whole edit" {
  tab = open_sample()
  go_to(tab, "Program")
  tab.click("Edit Dinner and mariachi")
  tab.type(css("dialog .minutes input"), "60")
  tab.type(css("dialog input[lang=en]"), "Dinner")
  _ = read_card_elsewhere(tab, true)
  expect tab.is_disabled(css("dialog .minutes input"))
  tab.click("Save act")
  expect tab.texts(css("dialog [role=alert]"))
    == ["Nothing was saved, because another tab has changed this act. Cancel, and look again."]
  dinner = saved_dance(tab).program.acts[2]
  expect dinner.minutes == 50 and dinner.title.english == "Dinner and mariachi"
}
