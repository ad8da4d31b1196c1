// A file opens just if its breaks could have been used as it says.
import json
import ./evening { Evening }
import ./planner

// The band is act 0, and has two breaks. The raffle is act 1, and has one.
table Entry     | occasion: Str {
  band          | `{"before_act": 0}`
  band_first    | `{"in_break": {"act": 0, "number": 1}}`
  band_skipped  | `{"skipped_break": {"act": 0, "number": 1}}`
  band_second   | `{"in_break": {"act": 0, "number": 2}}`
  band_third    | `{"skipped_break": {"act": 0, "number": 3}}`
  raffle        | `{"before_act": 1}`
  raffle_first  | `{"in_break": {"act": 1, "number": 1}}`
  raffle_zeroth | `{"in_break": {"act": 1, "number": 0}}`
  in_no_act     | `{"in_break": {"act": 2, "number": 1}}`
}

fn file(entries: [Entry]) -> Text {
  cards =
    entries.map(entry => `{"card": {"occasion": ` + entry.occasion + `, "sponsors": []}, "at": 0}`)
  `{"next_id": 1, "sponsors": [[0, {"name": "Ruiz"}]], "program": {"next_id": 3, "acts": [`
    + `{"id": 0, "title": {}, "minutes": 30, "breaks": 2},`
    + `{"id": 1, "title": {}, "minutes": 20, "breaks": 1}`
    + `]}, "readings": [`
    + cards.join(",")
    + "]}"
}

const whole_night: List<Entry> = [:band, :band_skipped, :band_second, :raffle, :raffle_first]

test "at each point of a night, a file may only go on with the break whose turn it is" {
  (size, entry) = (each(0..=whole_night.size), each(Entry.all))
  is_in_turn = match size {
    1 => entry is :band_first | :band_skipped
    2 => entry is :band_second
    4 => entry is :raffle_first
    else => entry is :band | :raffle  // The order of a file's acts has never been checked.
  }

  opened = json.try_decode<Evening>(file(whole_night[..size] + [entry]))
  expect (opened is not none) == is_in_turn
  if opened is some(dance) {
    expect planner.forecast(dance, 0).last()?.card.occasion == :closing
  }
}

test "a file is refused if a skip thanks someone, or if an act can't have its breaks" {
  sound = file([:band, :band_skipped])
  (from, to) = each(
    (`1}}, "sponsors": []`, `1}}, "sponsors": [0]`),
    (`"minutes": 30`, `"minutes": 29`),
    (`"minutes": 20, "breaks": 1`, `"minutes": 200, "breaks": 7`),
    (`"breaks": 1`, `"breaks": -1`),
  )
  expect json.try_decode<Evening>(sound) is not none
  expect json.try_decode<Evening>(sound.replace(from, to)) is none
}
