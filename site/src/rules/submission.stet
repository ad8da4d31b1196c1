// A sponsor that the host has asked to save, and what she has to be asked first.
import ./evening { Evening, Seen }
import ./namesakes { Namesake }
import ./sponsors { Sponsor }
import ./withholding

// What the host says of a name that she has typed over a thanked one.
pub type Renaming = correction | someone_else

// `opened` is who the form was opened on, and is none for a new sponsor.
pub data Submission { opened: Seen?, entered: Sponsor, renaming: Renaming? = none }

// Each is about a slip of typing that would get round the evening's rules.
pub type Question =
  | renaming(Sponsor)          // Their new name would count as thanked, though nobody heard it.
  | namesakes(List<Namesake>)  // A family that's entered twice would be thanked twice.
  | giveaways(List<Text>)      // These would be read aloud, and have a name that's withheld.

// Who is saved over. Someone else is added as a new sponsor, and the thanked one stays as it was.
pub fn Submission.replaces(self) -> Seen? {
  if @renaming == :someone_else { none } else { @opened }
}

// Who is saved. The note that the form opened with is on how to say the thanked sponsor's name, so
// it doesn't pass to someone else.
pub fn Submission.sponsor(self) -> Sponsor {
  is_note_left_over = @renaming == :someone_else and @entered.note == @opened?.sponsor.note
  if is_note_left_over { Sponsor { ..@entered, note: none } } else { @entered }
}

// `typed_name` and `typed_note` are what the form held, even if the donor was then made anonymous.
pub fn Submission.question(self, dance: Evening, typed_name: Str, typed_note: Str) -> Question? {
  // This is asked first, since the answer decides whether the form holds a new sponsor.
  if @renaming is none
      and @opened is some(seen)
      and dance.still_has(seen)
      and dance.renames_thanked(seen.id, @entered) {
    return :renaming(seen.sponsor)
  }

  id = @replaces()?.id
  if @entered.name is some(name) {
    found = namesakes.to_ask_about(dance, id, name)
    if found.is_empty() { none } else { :namesakes(found) }
  } else {
    texts = withholding.giveaways(dance, id, @entered, typed_name, typed_note: typed_note)
    if texts.is_empty() { none } else { :giveaways(texts) }
  }
}
