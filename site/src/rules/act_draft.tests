const title = Words("La banda", "")

test "a draft is fit to save once it has a title, and ten minutes for each part" {
  expect ActDraft { title, minutes: 40, breaks: " 3 " }.plan()
    == ActPlan { title, minutes: 40, breaks: 3 }
  expect ActDraft { title, minutes: 39, breaks: "3" }.plan() fails Flaw.too_short_for(3)
  expect ActDraft { title, breaks: each("7", "-1", "two", "") }.plan() fails Flaw.not_a_count
}

test "a missing title or length is noticed before anything about the breaks" {
  draft = each(ActDraft { breaks: "7" }, ActDraft { title, minutes: none, breaks: "7" })
  expect draft.plan() fails Flaw.incomplete
}
