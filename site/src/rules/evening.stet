// The record of the dance. Its claims are the promise that the page makes, and since only this file
// can change the program, the sponsors or the cards that were read, no handler can break it.
import json { Json }
import ./night { NightTime }
import ./program { Act, ActId, Break, BreakCount, Minutes, Program, id_limit, minutes_needed }
import ./spelling { differ_only_in_typography }
import ./sponsors { Presence, Sponsor, SponsorId }
import ./words { Words }

// A skip has its place in the record as a card does, so that it's taken back in the same way.
pub type Occasion = before_act(ActId) | in_break(Break) | skipped_break(Break) | pause | closing

// A card holds ids and never names, so erasing a donor's name erases it from past cards too.
pub data Card { occasion: Occasion, sponsors: List<SponsorId> }
Card is Json

pub data Reading { card: Card, at: NightTime }

pub type Evening {
  pub readonly program: Program = Program(),
  pub readonly sponsors: Map<SponsorId, Sponsor> = Map(),
  pub readonly readings: List<Reading> = [],
  next_id: Int = 0,
}
  // Nobody is thanked on two cards.
  // allow(slow-guard): a dance has a few hundred sponsors at most.
  claim every id, _ in @sponsors { times_thanked(@readings, id) <= 1 }
  // Nobody is thanked twice on one card.
  // allow(slow-guard): a dance has a few hundred sponsors at most.
  claim every reading in @readings {
    every id in reading.card.sponsors { reading.card.mentions(id) == 1 }
  }
  // The evening can't close until everybody has been thanked.
  // allow(slow-guard): a dance has a few hundred sponsors at most.
  claim if has_closed(@readings) {
    every id, _ in @sponsors { times_thanked(@readings, id) == 1 }
  }
  // No card follows the closing.
  claim every i in 0..@readings.size - 1 { @readings[i].card.occasion is not :closing }
  // Whoever has been thanked stays on the list, and a new sponsor never gets an old id.
  claim every reading in @readings {
    every id in reading.card.sponsors { @sponsors.has(id) }
  }
  claim every id, _ in @sponsors { Int(id) < @next_id }
  claim @next_id <= id_limit
  // No card introduces an act that has yet to be added, or that act would be skipped.
  claim every reading in @readings {
    if reading.card.occasion is :before_act(act) { @program.has_given_out(act) }
  }
  // An act's breaks follow its introduction, once each and in order.
  // allow(slow-guard): a dance has a few hundred cards at most.
  claim every i, reading in @readings {
    if reading.card.occasion.used_break() is some(used) {
      was_introduced(@readings[..i], used.act)
        and used.number == breaks_used(@readings[..i], used.act) + 1
    }
  }
  // No break is used that its act doesn't have.
  // allow(slow-guard): a dance has a few dozen acts at most.
  claim every reading in @readings {
    if reading.card.occasion.used_break() is some(used) {
      any act in @program.acts { act.id == used.act and used.number <= act.breaks }
    }
  }
  // No act is introduced while an earlier one has a break left.
  // allow(slow-guard): a dance has a few dozen acts at most.
  claim every i, reading in @readings {
    if reading.card.occasion is :before_act(_) {
      every act in @program.acts { not has_break_left(@readings[..i], act) }
    }
  }
  // Skipping a break thanks nobody.
  claim every reading in @readings {
    if reading.card.occasion is :skipped_break(_) { reading.card.sponsors.is_empty() }
  }
  // Nobody drops off the list, or changes name, note, gifts or leaving time, unless the host edits
  // or removes them.
  claim every method except [revise_sponsor, remove_sponsor] {
    every id, was in old @sponsors {
      @sponsors.get(id) is some(now) and now == Sponsor { ..was, presence: now.presence }
    }
  }
  // Nobody joins the list unless the host adds them.
  claim every method except [add_sponsor] {
    every id, _ in @sponsors { (old @sponsors).has(id) }
  }
  // Nobody comes, goes or stops leaving, unless the host marks them or starts the night over.
  claim every method except [mark, restart] {
    every id, was in old @sponsors {
      if @sponsors.get(id) is some(now) { now.presence == was.presence }
    }
  }
  // The record of cards only changes when one is read, skipped or taken back, or the night starts
  // over.
  claim every method except [record, skip_break, take_back, restart] { @readings == old @readings }
  // An act that has begun stays on the program, and keeps its minutes and its breaks.
  claim every method {
    every was in old @program.acts {
      if old @has_begun(was.id) {
        any now in @program.acts {
          now.id == was.id and now.minutes == was.minutes and now.breaks == was.breaks
        }
      }
    }
  }

pub Evening is Json

// Only claims use these, so that one slip can't get into both a rule and the code that keeps it.
fn times_thanked(readings: [Reading], id: SponsorId) -> Int {
  readings.count(reading => reading.card.sponsors.has(id))
}

fn Card.mentions(self, id: SponsorId) -> Int { @sponsors.count(other => other == id) }

fn has_closed(readings: [Reading]) -> Bool {
  readings.last() is some(reading) and reading.card.occasion is :closing
}

fn Occasion.used_break(self) -> Break? {
  if self is :in_break(used) | :skipped_break(used) { used } else { none }
}

fn was_introduced(readings: [Reading], act: ActId) -> Bool {
  readings.any(reading => reading.card.occasion == :before_act(act))
}

fn breaks_used(readings: [Reading], act: ActId) -> Int {
  readings.count(reading => reading.card.occasion.used_break()?.act == act)
}

fn has_break_left(readings: [Reading], act: Act) -> Bool {
  was_introduced(readings, act.id) and breaks_used(readings, act.id) < act.breaks
}

pub fn Evening.new() -> Evening { Evening {} }

pub fn Evening.is_blank(self) -> Bool {
  // A blank dance is replaced without asking, so it has nothing that a new one doesn't.
  claim result == (self == Evening { program: @program.emptied(), next_id: @next_id })

  @program.is_blank() and @sponsors.is_empty() and @readings.is_empty()
}

pub fn Evening.is_under_way(self) -> Bool {
  not @readings.is_empty() or @sponsors.any((_, sponsor) => sponsor.presence is not :expected)
}

pub fn Evening.is_over(self) -> Bool {
  claim result == has_closed(@readings)

  @readings.last()?.card.occasion == :closing
}

pub fn Evening.is_thanked(self, id: SponsorId) -> Bool {
  claim result == (times_thanked(@readings, id) > 0)

  @readings.any(reading => reading.card.sponsors.has(id))
}

pub fn Evening.unthanked(self) -> List<SponsorId> {
  claim every id: SponsorId {
    result.has(id) == (@sponsors.has(id) and not @is_thanked(id))
  }

  claim every id in result { result.count(other => other == id) == 1 }

  @sponsors.keys().filter(id => not @is_thanked(id))
}

pub fn Evening.cards_read(self) -> Size {
  @readings.count(reading => reading.card.occasion is not :skipped_break(_))
}

// An act begins when the card that introduces it has been read.
pub fn Evening.has_begun(self, act: ActId) -> Bool {
  claim result == any reading in @readings { reading.card.occasion == :before_act(act) }

  @readings.any(reading => reading.card.occasion == :before_act(act))
}

pub fn Evening.begun_acts(self) -> List<Act> { @program.acts.filter(act => @has_begun(act.id)) }

pub fn Evening.upcoming_acts(self) -> List<Act> {
  @program.acts.filter(act => not @has_begun(act.id))
}

// The break whose turn it is, if the act on stage has one left.
pub fn Evening.next_break(self) -> Break? {
  claim (result is none)
    == (@is_over() or every act in @program.acts { not has_break_left(@readings, act) })
  claim if result is some(coming) {
    coming.number == breaks_used(@readings, coming.act) + 1
      and any act in @program.acts { act.id == coming.act and has_break_left(@readings, act) }
  }

  if @is_over() { return none }
  act = try @program.acts.first_where(
    act => act.breaks > 0 and @has_begun(act.id) and @breaks_over(act.id) < act.breaks
  )
  Break { act: act.id, number: @breaks_over(act.id) + 1 }
}

// For a break that's next, or has been used.
pub fn Evening.act_of(self, which: Break) -> Act {
  @program.act(which.act) else panic("an act that has begun stays on the program")
}

fn Evening.breaks_over(self, act: ActId) -> Int {
  claim result == breaks_used(@readings, act)

  @readings.count(
    reading => reading.card.occasion is :in_break(over) | :skipped_break(over) and over.act == act
  )
}

pub fn Evening.name_association(edit self, name: Str) { @program.association = name }

pub fn Evening.set_start(edit self, start: NightTime) { @program.starts_at = start }

pub fn Evening.add_act(
  edit self,
  title: Words,
  minutes: Minutes,
  breaks: BreakCount = 0,
) -> ignorable ActId {
  require @program.has_room() and minutes >= minutes_needed(breaks)
  claim not @has_begun(result)

  @program.add(title, minutes, breaks: breaks)
}

// Returns false if it would change the minutes or the breaks of an act that has begun.
pub fn Evening.revise_act(edit self, revised: Act) -> Bool {
  if @has_begun(revised.id) {
    begun = @program.act(revised.id) else return false
    if revised != Act { ..begun, title: revised.title } { return false }
  }

  @program.revise(revised)
  true
}

pub fn Evening.remove_act(edit self, id: ActId) {
  if not @has_begun(id) { @program.remove(id) }
}

// Puts the acts to come in this order, after those that have begun.
pub fn Evening.arrange_acts(edit self, order: [ActId]) {
  @program.arrange(@begun_acts().map(act => act.id) + order)
}

// A sponsor as the host saw them when she decided on a change. An id alone won't do, since another
// tab may have edited them since, or opened a dance in which that id is someone else's.
pub data Seen { id: SponsorId, sponsor: Sponsor }

// Coming and going doesn't count as a change.
pub fn Evening.still_has(self, seen: Seen) -> Bool {
  @sponsors.get(seen.id) is some(now) and now == Sponsor { ..seen.sponsor, presence: now.presence }
}

// Whether this edit would count a name as thanked that the room may never have heard.
pub fn Evening.renames_thanked(self, id: SponsorId, revised: Sponsor) -> Bool {
  heard = @sponsors.get(id)?.name else return false
  @is_thanked(id) and revised.name is some(name) and not differ_only_in_typography(heard, name)
}

pub type Refusal =
  | evening_over
  | list_full
  | already_thanked
  | unknown_sponsor
  | changed_elsewhere
  | thanked_meanwhile  // She'd have been asked or warned, if they'd been thanked when she decided.

pub fn Evening.add_sponsor(edit self, sponsor: Sponsor) -> ignorable SponsorId {
  claim fails == (old @is_over() or old @next_id == id_limit)
  claim if fails { identical(self, old self) }
  claim if succeeds { @sponsors.get(result) == sponsor and not @is_thanked(result) }
  claim if succeeds { @sponsors.size == old @sponsors.size + 1 }
  claim every id, other in old @sponsors { @sponsors.get(id) == other }

  if @is_over() { fail Refusal.evening_over }
  if @next_id == id_limit { fail Refusal.list_full }
  id = SponsorId(@next_id)
  @sponsors[id] = sponsor
  @next_id += 1
  id
}

// Changes everything but whether they're in the hall. A donor who was thanked anonymously can't be
// given a name, since it would count as thanked though nobody had said it. Anyone else who has been
// thanked only gets another name if the host calls it a correction.
pub fn Evening.revise_sponsor(
  edit self,
  id: SponsorId,
  revised: Sponsor,
  is_correction: Bool = false,
) {
  claim succeeds
    == ((old @sponsors).get(id) is some(was)
      and if old @is_thanked(id) and revised.name is some(name) {
        was.name is some(heard) and (is_correction or differ_only_in_typography(heard, name))
      })

  claim if fails { identical(self, old self) }
  claim if succeeds and (old @sponsors).get(id) is some(was) {
    @sponsors.get(id) == Sponsor { ..revised, presence: was.presence }
  }

  claim every other, was in old @sponsors { other == id or @sponsors.get(other) == was }

  // Short of a correction, a name that counts as thanked is one that the room heard. This follows
  // from the claims above. It stays because it states the harm and not the rule, so it would catch
  // a later change that loosened the rule and its code together.
  claim if old @is_thanked(id) and @sponsors.get(id)?.name is some(name) {
    (old @sponsors).get(id)?.name is some(heard)
      and (is_correction or differ_only_in_typography(heard, name))
  }

  sponsor = @sponsors.get(id) else fail Refusal.unknown_sponsor
  if @is_thanked(id) and sponsor.name is none and revised.name is not none {
    fail Refusal.already_thanked
  }

  if @renames_thanked(id, revised) and not is_correction { fail Refusal.thanked_meanwhile }
  @sponsors[id] = Sponsor { ..revised, presence: sponsor.presence }
}

pub fn Evening.remove_sponsor(edit self, id: SponsorId) {
  claim fails == old @is_thanked(id)
  claim if fails { identical(self, old self) } else { not @sponsors.has(id) }
  claim every other, was in old @sponsors { other == id or @sponsors.get(other) == was }

  if @is_thanked(id) { fail Refusal.already_thanked }
  @sponsors.retain((other, _) => other != id)
}

pub fn Evening.mark(edit self, id: SponsorId, presence: Presence) {
  claim @program == old @program
  claim every other, was in old @sponsors {
    @sponsors.get(other) == if other == id { Sponsor { ..was, presence } } else { was }
  }

  if edit @sponsors.get(id) is some(sponsor) { sponsor.presence = presence }
}

// Whatever composed the card, and however long ago, this decides whether it may be read now.
pub fn Evening.accepts(self, card: Card) -> Bool {
  fits_occasion = match card.occasion {
    :before_act(act) => @next_break() is none and @upcoming_acts().first()?.id == act
    :in_break(coming) => @next_break() == coming
    :skipped_break(_) => false
    :pause => not card.sponsors.is_empty()
    :closing => @sponsors.all((id, _) => @is_thanked(id) or card.sponsors.has(id))
  }

  not @is_over() and fits_occasion and card.sponsors.all(id => @may_be_on(card, id))
}

fn Evening.may_be_on(self, card: Card, id: SponsorId) -> Bool {
  sponsor = @sponsors.get(id) else return false
  if sponsor.is_absent() and card.occasion is not :closing { return false }
  card.sponsors.count(other => other == id) == 1 and not @is_thanked(id)
}

// Notes that the host has read this card aloud. Returns false if it's out of date.
pub fn Evening.record(edit self, card: Card, at: NightTime) -> Bool {
  claim result == old @accepts(card)
  claim if result { @readings == old @readings + [Reading { card, at }] }
  claim if not result { identical(self, old self) }
  claim identical(self, Evening { ..old self, readings: @readings })

  // Only the last card names a family that isn't there to hear it.
  claim if result and card.occasion is not :closing {
    every id in card.sponsors {
      @sponsors.get(id) is some(sponsor) and not sponsor.is_absent()
    }
  }

  if not @accepts(card) { return false }
  @readings.push(Reading { card, at })
  true
}

// Notes that the band has played through this break. Returns false if it's not the next.
pub fn Evening.skip_break(edit self, skipped: Break, at: NightTime) -> ignorable Bool {
  claim result == (old @next_break() == skipped)
  claim if result {
    @readings
      == old @readings
        + [Reading { card: Card { occasion: :skipped_break(skipped), sponsors: [] }, at }]
  }

  claim if not result { identical(self, old self) }
  claim identical(self, Evening { ..old self, readings: @readings })
  claim every id, _ in @sponsors { @is_thanked(id) == old @is_thanked(id) }

  if @next_break() != skipped { return false }
  @readings.push(Reading { card: Card { occasion: :skipped_break(skipped), sponsors: [] }, at })
  true
}

// Takes back the latest card or skip, for when it was marked by mistake.
pub fn Evening.take_back(edit self) {
  claim identical(self, Evening { ..old self, readings: @readings })
  claim @readings == (old @readings)[..max(old @readings.size - 1, 0)]

  // Those on that card wait again, and nobody else does.
  claim if (old @readings).last() is some(latest) {
    every id, _ in @sponsors {
      @is_thanked(id) == (old @is_thanked(id) and not latest.card.sponsors.has(id))
    }
  }

  _ = @readings.pop()
}

// Keeps the program and the sponsors, and forgets the rest, as after a rehearsal.
pub fn Evening.restart(edit self) {
  claim @readings.is_empty() and @program == old @program
  claim every _, sponsor in @sponsors { sponsor.presence is :expected }

  @readings.clear()
  for id in @sponsors.keys() { @mark(id, :expected) }
}

pub spec fn differ_only_in_notes(first: Evening, second: Evening) -> Bool {
  first.program == second.program
    and first.readings == second.readings
    and first.sponsors.keys() == second.sponsors.keys()
    and every id, sponsor in first.sponsors {
      second.sponsors.get(id) is some(other)
        and Sponsor { ..other, note: none } == Sponsor { ..sponsor, note: none }
    }
}
