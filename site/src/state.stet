// The dance that the page shows, and the only ways to change it.
import json { Json }
import extra/sortable
import ./rules/act_draft { ActPlan }
import ./rules/departures
import ./rules/evening { Evening, Reading, Refusal, Seen }
import ./rules/held_card { HeldCard }
import ./rules/namesakes { Namesake }
import ./rules/night { NightTime }
import ./rules/program { Act, ActId, Break }
import ./rules/sample
import ./rules/sponsors { Presence, Sponsor, SponsorId }
import ./rules/stakes { Stakes }
import ./rules/submission { Submission }
import ./store
import ./wall_clock

pub data Saved { dance: Evening, is_sample: Bool = false }
Saved is Json

pub fn blank() -> Saved { Saved { dance: Evening() } }

pub live dance = store.value.dance
pub live is_sample = store.value.is_sample
pub live is_unreadable = store.is_unreadable

// The sample keeps to its program at any hour, and so does a dance that's still being planned.
pub live now: NightTime = if @dance.is_under_way() and not @is_sample {
  wall_clock.shown
} else {
  departures.next_card_at(@dance, @dance.program.starts_at)
}

pub fn as_shown(id: SponsorId) -> Seen { Seen { id, sponsor: @dance.sponsors[id] } }

pub fn name_association(name: Text) { store.change(it => it.dance.name_association(name)) }

pub fn set_start(start: NightTime) { store.change(it => it.dance.set_start(start)) }

// Returns false if the program has run out of ids.
pub fn add_act(plan: ActPlan) -> Bool {
  store.change(it => {
    if not it.dance.program.has_room() { return false }
    it.dance.add_act(plan.title, plan.minutes, breaks: plan.breaks)
    true
  })
}

// Returns false if another tab has changed the act since the host saw it, or has introduced an act
// whose minutes or breaks she's changing.
pub fn revise_act(seen: Act, plan: ActPlan) -> Bool {
  revised = Act { id: seen.id, title: plan.title, minutes: plan.minutes, breaks: plan.breaks }
  store.change(it => it.dance.program.acts.has(seen) and it.dance.revise_act(revised))
}

pub fn remove_act(seen: Act) {
  store.drop(it => {
    if it.dance.program.acts.has(seen) { it.dance.remove_act(seen.id) }
    :act(seen.id)
  })
}

pub fn move_act(move: sortable.Move<ActId>) {
  store.change(it => {
    // Only the acts to come can be dragged, so the move is among those.
    var upcoming = it.dance.upcoming_acts()
    move.apply(edit upcoming, act => act.id)
    it.dance.arrange_acts(upcoming.map(act => act.id))
  })
}

pub fn save_sponsor(ready: Submission) {
  sponsor = ready.sponsor()
  store.change(it => {
    if ready.replaces() is some(seen) {
      if not it.dance.still_has(seen) { fail Refusal.changed_elsewhere }
      it.dance.revise_sponsor(seen.id, sponsor, is_correction: ready.renaming == :correction)
    } else {
      _ = it.dance.add_sponsor(sponsor)
    }
  })

  if sponsor.name is none { store.drop_old_copies() }
}

pub fn remove_sponsor(seen: Seen) {
  store.drop(it => {
    if it.dance.still_has(seen) { it.dance.remove_sponsor(seen.id) }
    :sponsor(seen.id)
  })
}

pub fn add_gifts(chosen: Namesake, entered: Sponsor) {
  store.change(it => namesakes.add_gifts(edit it.dance, chosen, entered))
}

// Nobody is asked first, so this does nothing if another tab has begun a dance meanwhile.
pub fn load_sample() {
  store.change(it => if it.dance.is_blank() {
    it = Saved { dance: sample.dance(), is_sample: true }
  })
}

// The host only agreed to erase a sample, so this spares a dance that has taken its place.
pub fn erase_sample() {
  store.drop(it => {
    if it.is_sample { it = blank() }
    :everything
  })
}

pub fn replace_all(other: Saved) {
  store.drop(it => {
    it = copy other
    :everything
  })
}

// Returns false if another tab has put more at stake than the host was warned of.
pub fn open_copy(other: Saved, warned_of: Stakes) -> Bool {
  lost = store.drop(it => {
    if not warned_of.covers(stakes.of(it.dance)) { return :nothing }
    it = copy other
    :everything
  })

  lost is :everything
}

pub fn backup() -> Text { json.encode(store.value) }

pub fn restart() {
  store.drop(it => {
    it.dance.restart()
    :every_card
  })
}

// For the record, which can't wait for the clock's next tick.
fn exact_time() -> NightTime {
  if @is_sample { @now } else { wall_clock.look() }
}

// Returns false if the card is out of date.
pub fn record(held: HeldCard) -> Bool {
  at = exact_time()
  store.change(it => held.lines(it.dance) is not none and it.dance.record(held.card, at))
}

// Does nothing if another tab has used the break, or changed its act, since the host saw them.
pub fn skip_break(seen: Act, number: Int) {
  at = exact_time()
  store.change(it => if it.dance.program.acts.has(seen) {
    it.dance.skip_break(Break { act: seen.id, number }, at)
  })
}

pub fn mark(seen: Seen, presence: Presence) {
  store.change(it => if it.dance.still_has(seen) { it.dance.mark(seen.id, presence) })
}

// Does nothing if another tab has read or taken back a card since the host asked.
pub fn take_back(reading: Reading) {
  store.drop(it => {
    if it.dance.readings.last() == reading { it.dance.take_back() }
    :latest_card
  })
}
