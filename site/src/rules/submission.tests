import ./evening { Card }
import ./fixtures { family, three_acts }
import ./sponsor_draft { SponsorDraft }

const ruiz = Sponsor { ..family("Ruiz"), note: "RWEES" }

// Ruiz has been thanked and Vega hasn't, and the form is open on Ruiz.
fn typed_over_ruiz(draft: SponsorDraft) -> (Evening, Submission) {
  var dance = three_acts()
  id = dance.add_sponsor(ruiz)
  dance.add_sponsor(family("Vega"))
  expect dance.record(Card { occasion: :pause, sponsors: [id] }, 0)
  entered = draft.sponsor() else panic("the note is short")
  (dance, Submission { opened: Seen { id, sponsor: ruiz }, entered })
}

test "a thanked name that's typed over is asked about first, and its namesakes after" {
  (dance, first) = typed_over_ruiz(SponsorDraft { name: "Vega" })
  expect first.question(dance, "Vega", "") == :renaming(ruiz)
  second = Submission { ..first, renaming: each(Renaming.all) }
  expect second.question(dance, "Vega", "") is some(:namesakes([_]))
}

test "someone else replaces nobody, and keeps any note but the thanked sponsor's" {
  (renaming, typed, kept) = each(
    (Renaming.someone_else, " RWEES ", ""),
    (Renaming.someone_else, "SOH-toh", "SOH-toh"),
    (Renaming.correction, "RWEES", "RWEES"),
  )
  (_, first) = typed_over_ruiz(SponsorDraft { name: "Soto", note_line: typed })
  answered = Submission { ..first, renaming }
  expect (answered.sponsor().note else "") == kept
  expect answered.replaces() == if renaming is :correction { first.opened } else { none }
}
