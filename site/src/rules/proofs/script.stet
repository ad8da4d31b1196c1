// The lemmas that script.stet's claims are proved with.
part of script

proof fn opening_changes_nothing(start: [Line], rest: [Line]) {
  require every line in start { line is :speech(_) }
  require not greets_absent(start)
  claim heading(start + rest) == heading(rest)
  claim mentions(start + rest) == mentions(rest)

  if rest.size > 0 { opening_changes_nothing(start, rest[..rest.size - 1]) }
}

// Lines that have the right mentions have the right count of each name, and of each name and note.
proof fn mentions_give_counts(lines: [Line], sponsors: [Sponsor], name: Text, note: Note?) {
  require is_permutation(mentions(lines), owed(sponsors))
  claim times_named(lines, name) == sponsors.count(sponsor => sponsor.name == name)
  claim lines.count_of(:name(name, note)) == sponsors.count(sponsor => sponsor.goes_by(name, note))

  names_are_mentions(lines, name, note)
}

proof fn names_are_mentions(lines: [Line], name: Text, note: Note?) {
  claim times_named(lines, name) == mentions(lines).count(it => it.name == name)
  claim lines.count_of(:name(name, note))
    == mentions(lines).count(it => it.name == name and it.note == note)

  if lines.size > 0 { names_are_mentions(lines[..lines.size - 1], name, note) }
}
