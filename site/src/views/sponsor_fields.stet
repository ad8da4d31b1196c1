// The fields of a sponsor's form, but for the gifts. Each view takes just what it edits, and not
// the whole draft, so that a key typed in one doesn't redraw the rest.
import messages
import time { TimeOfDay }
import ../rules/notes { longest_note }

table Say              | text: Literal? {
  name                 | `Name, as you'll say it`
  note                 | `How to say it`
  long_note(most: Int) | `“How to say it” can have {most} characters at most. Shorten it, and save again.`
  anonymous            | `Keep this donor anonymous`
  anonymous_hint       | `No name is kept. Keep it out of the gifts and the acts too, since those are read aloud.`
  leaves_at            | `Leaving early? At what time`
}

Say is translated

pub fn focus_note() { Window.focus("note") }

pub view NameField(edit name: Text) {
  <label>
    {say(:name)}
    <input
      required
      pattern=`.*\S.*`
      autocomplete="off"
      spellcheck="false"
      placeholder="Familia Ortega Luna"
      value={edit @name}
    />
  </label>
}

pub view NoteField(edit line: Text) {
  live is_too_long = notes.is_too_long(@line)

  <label>
    {say(:note)}
    <input
      id="note"
      autocomplete="off"
      autocapitalize="off"
      spellcheck="false"
      aria-invalid={@is_too_long}
      value={edit @line}
    />
  </label>
  if @is_too_long {
    <p class="alert danger" role="alert">{say(:long_note(longest_note))}</p>
  }
}

pub view AnonymityField(edit is_anonymous: Bool, is_fixed: Bool) {
  if @is_anonymous { <p class="alert">{say(:anonymous_hint)}</p> }
  <label>
    <input type="checkbox" disabled={is_fixed} checked={edit @is_anonymous}/>
    {say(:anonymous)}
  </label>
}

pub view LeavingField(edit leaves_at: TimeOfDay?) {
  <label>{say(:leaves_at)} <input type="time" value={edit @leaves_at}/></label>
}
