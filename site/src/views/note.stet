// How to say a name. The brackets keep the host from taking it for a second one.
import ../rules/notes { Note }

pub view NoteLine(note: Note?) {
  if note is some(text) { <small class="note" translate="no">"[{text}]"</small> }
}
