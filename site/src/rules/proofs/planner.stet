// The proof that the planner takes no notice of notes.
part of planner

// A note never changes who's on a card.
pub proof fn notes_change_no_card(first: Evening, second: Evening, now: NightTime) {
  require differ_only_in_notes(first, second)
  claim last_card(first) == last_card(second)
  claim pause_card(first, now) == pause_card(second, now)
  claim next_card(first, now) == next_card(second, now)

  prove every act: ActId { waiting_for(first, act) == waiting_for(second, act) } by {
    same_waiting_for(first, second, act)
  }

  prove every wanted: Timing { waiting_with(first, wanted) == waiting_with(second, wanted) } by {
    same_waiting_with(first, second, wanted)
  }

  prove every time: NightTime { leaving_by(first, time) == leaving_by(second, time) } by {
    departures.same_leaving(first, second, time)
  }

  prove every chosen: Set<SponsorId> { in_order(first, chosen) == in_order(second, chosen) } by {
    same_in_order(first, second, chosen)
  }

  same_waiting(first, second)
  same_soonest(first, second)
}

// The rest say the same of each list that a card is chosen from.
proof fn same_soonest(first: Evening, second: Evening) {
  require differ_only_in_notes(first, second)
  claim soonest_due(first) == soonest_due(second)

  prove every act: ActId { waiting_for(first, act) == waiting_for(second, act) } by {
    same_waiting_for(first, second, act)
  }
}

proof fn same_waiting(first: Evening, second: Evening) {
  require differ_only_in_notes(first, second)
  claim waiting(first) == waiting(second)

  prove identical(first.unthanked(), second.unthanked())

  filter_same(
    first.unthanked(),
    id => not first.sponsors[id].is_absent(),
    id => not second.sponsors[id].is_absent(),
  )
}

proof fn same_waiting_for(first: Evening, second: Evening, act: ActId) {
  require differ_only_in_notes(first, second)
  claim waiting_for(first, act) == waiting_for(second, act)

  same_waiting(first, second)
  filter_same(
    waiting(first),
    id => first.sponsors[id].gave_for(act),
    id => second.sponsors[id].gave_for(act),
  )
}

proof fn same_timing(first: Evening, second: Evening, id: SponsorId) {
  require differ_only_in_notes(first, second) and first.sponsors.has(id)
  claim timing(first, id) == timing(second, id)

  filter_same(
    first.program.acts,
    act => first.sponsors[id].gave_for(act.id),
    act => second.sponsors[id].gave_for(act.id),
  )
}

proof fn same_waiting_with(first: Evening, second: Evening, wanted: Timing) {
  require differ_only_in_notes(first, second)
  claim waiting_with(first, wanted) == waiting_with(second, wanted)

  same_waiting(first, second)
  prove every id in waiting(first) { first.sponsors.has(id) and second.sponsors.has(id) }
  prove every id in waiting(first) { timing(first, id) == timing(second, id) } by {
    same_timing(first, second, id)
  }
}

proof fn same_in_order(first: Evening, second: Evening, chosen: Set<SponsorId>) {
  require differ_only_in_notes(first, second)
  claim in_order(first, chosen) == in_order(second, chosen)

  filter_same(
    first.unthanked(),
    id => chosen.has(id) and not first.sponsors[id].is_absent(),
    id => chosen.has(id) and not second.sponsors[id].is_absent(),
  )
}
