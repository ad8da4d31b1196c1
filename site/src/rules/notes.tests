import json
import ./sponsors { Sponsor }

test "a note loses the spaces at its ends, and nothing else" {
  note = each("SOH-cheel", "a   B\u{a0}c", "Nu\u{301}-n\u{303}ez", `[<b>&amp;</b>] "{x}" \n`)
  around = each("", "  ", "\u{a0}\t")
  expect from_line(around) is none
  expect from_line("{around}{note}{around}") == note
}

test "a note has 60 characters at most, however many bytes they take" {
  letter = each("n", "ñ", "n\u{303}", "🌹", "🇲🇽")
  expect from_line("  {letter.repeat(60)}  ") == letter.repeat(60)
  expect is_too_long(letter.repeat(61))
}

test "a file is refused if it has a note that the form wouldn't have saved" {
  expect json.try_decode<Sponsor>(`{"name": "Ruiz", "note": "RWEES"}`)?.note == "RWEES"
  damaged = each(
    `{"note": "RWEES"}`,
    `{"name": "Ruiz", "note": ""}`,
    `{"name": "Ruiz", "note": "  "}`,
    json.fill(`{"name": "Ruiz", "note": ?}`, "ñ".repeat(61)),
  )
  expect json.try_decode<Sponsor>(damaged) is none
}
