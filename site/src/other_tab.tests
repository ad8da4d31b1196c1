// What another tab may do to the dance while this one is in the middle of something.
import test_tabs { BrowserTab }
import ./host { saved_dance, store_dance }
import ./rules/evening { Evening }
import ./rules/fixtures { family, three_acts }
import ./rules/planner
import ./rules/sponsors { Gift, Sponsor, SponsorId }
import ./rules/words { Words }

pub type Meddling =
  | arrival
  | departure
  | new_name
  | new_note
  | new_gift
  | withholding
  | removal
  | other_dance

// Returns the dance as that leaves it. A tab that's frozen doesn't hear of the change.
pub fn meddle(tab: BrowserTab, meddling: Meddling, id: SponsorId, is_heard: Bool) -> Evening {
  var dance = saved_dance(tab)
  sponsor = copy dance.sponsors[id]
  rice = Gift { what: Words("arroz", "rice") }
  match meddling {
    :arrival => dance.mark(id, :here)
    :departure => dance.mark(id, :gone)
    :new_name =>
      dance.revise_sponsor(id, Sponsor { ..sponsor, name: "Tío Beto" }, is_correction: true)
    :new_note => dance.revise_sponsor(id, Sponsor { ..sponsor, note: "BEH-toh" })
    :new_gift => dance.revise_sponsor(id, Sponsor { ..sponsor, gifts: sponsor.gifts + [rice] })
    :withholding => dance.revise_sponsor(id, Sponsor { ..sponsor, name: none })
    :removal => dance.remove_sponsor(id)
    :other_dance => dance = with_same_ids()
  }

  store_dance(tab, dance, is_sample: true, is_heard: is_heard)
  dance
}

pub fn read_card_elsewhere(tab: BrowserTab, is_heard: Bool) -> Evening {
  var dance = saved_dance(tab)
  expect dance.record(planner.next_card(dance, 0), 0)
  store_dance(tab, dance, is_sample: true, is_heard: is_heard)
  dance
}

// Each dance counts its ids from zero, so this one has the sample's, for other people.
fn with_same_ids() -> Evening {
  var dance = three_acts()
  for i in 0..16 { dance.add_sponsor(family("Familia {i}")) }
  dance
}
