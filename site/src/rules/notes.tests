import json
import ./fixtures { family, three_acts }
import ./held_card { HeldCard }
import ./night
import ./planner
import ./program { Act, ActId, BreakCount }
import ./script { Line, script }
import ./sponsors { Presence, Sponsor, SponsorId }

test "a note loses the spaces at its ends, and nothing else" {
  note = each("SOH-cheel", "a   B\u{a0}c", "Nu\u{301}-n\u{303}ez", `[<b>&amp;</b>] "{x}" \n`)
  around = each("", "  ", "\u{a0}\t")
  expect from_line(around) is none
  expect from_line("{around}{note}{around}") == note
}

test "a note has 60 characters at most, however many bytes they take" {
  letter = each("n", "ñ", "n\u{303}", "🌹", "🇲🇽")
  expect from_line("  {letter.repeat(60)}  ") == letter.repeat(60)
  expect is_too_long(letter.repeat(61))
}

test "a file is refused if it has a note that the form wouldn't have saved" {
  expect json.try_decode<Sponsor>(`{"name": "Ruiz", "note": "RWEES"}`)?.note == "RWEES"
  damaged = each(
    `{"note": "RWEES"}`,
    `{"name": "Ruiz", "note": ""}`,
    `{"name": "Ruiz", "note": "  "}`,
    json.fill(`{"name": "Ruiz", "note": ?}`, "ñ".repeat(61)),
  )
  expect json.try_decode<Sponsor>(damaged) is none
}

type Few = Int where 0 <= it <= 3
type Stay = Int where 0 <= it <= 200

data Guest { name: Few, note: Few?, act: Few?, presence: Presence, stay: Stay? }

// It takes a crowd, with namesakes in it, for the planner to have a choice.
type Guests = List<Guest> where 10 <= it.size <= 30

fn without_note(line: Line) -> Line {
  if line is :name(name, _) { :name(name, none) } else { line }
}

test "notes change no card of a night, and each is on a card just with its own padrino" (
  guests: Guests,
  breaks: BreakCount,
) {
  set_time_limit(120s)
  start = night.at(19, 0)
  var bare = three_acts()
  expect bare.revise_act(Act { ..bare.program.acts[2], breaks })
  for guest in guests {
    sponsor = family("P{guest.name}", act: guest.act.map(n => ActId(n)), presence: guest.presence)
    bare.add_sponsor(Sponsor { ..sponsor, leaves_at: guest.stay.map(stay => start + stay) })
  }

  var noted = copy bare
  for i, guest in guests {
    id = SponsorId(i)
    noted.revise_sponsor(id, Sponsor { ..bare.sponsors[id], note: guest.note.map(n => "N{n}") })
  }

  var shown = List<(Text, Text)>()
  for reading in planner.forecast(bare, start) {
    (card, now) = (reading.card, reading.at)
    expect planner.next_card(noted, now) == card
    expect planner.pause_card(noted, now) == planner.pause_card(bare, now)
    expect planner.last_card(noted) == planner.last_card(bare)
    lines = script(noted, card)
    expect lines.map(without_note) == script(bare, card)
    expect HeldCard(bare, card).lines(noted) == lines
    for line in lines {
      if line is :name(name, some(note)) { shown.push((name, note)) }
    }

    expect bare.record(card, now) and noted.record(card, now)
  }

  expect shown.sorted()
    == guests.filter_map(guest => ("P{guest.name}", "N{try guest.note}")).sorted()
}
