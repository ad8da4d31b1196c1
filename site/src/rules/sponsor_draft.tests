import ./fixtures { family }

const cuca = Sponsor {
  ..family("Doña Cuca", presence: :expected),
  note: "KOO-kah",
  leaves_at: night.at(0, 30),
}

test "a draft that's left alone gives back its sponsor" {
  saved = each(cuca, Sponsor { name: "Ruiz" }, Sponsor { name: none, gifts: cuca.gifts })
  expect SponsorDraft(saved).sponsor() == saved
}

test "an anonymous donor keeps nothing of the hidden fields, even a note that's too long" {
  draft = SponsorDraft { ..SponsorDraft(cuca), note_line: "ñ".repeat(61) }
  expect draft.sponsor() is none
  expect SponsorDraft { ..draft, is_anonymous: true }.sponsor()
    == Sponsor { name: none, gifts: cuca.gifts }
}

test "a draft has only changed if something else would be saved, or nothing could be" {
  var draft = SponsorDraft(cuca)
  draft.gifts.push(blank_gift)
  draft.note_line = " KOO-kah "
  expect not draft.has_changed_from(cuca) and not SponsorDraft {}.has_changed_from(none)
  draft.note_line = each("", "ñ".repeat(61))
  expect draft.has_changed_from(cuca)
}
