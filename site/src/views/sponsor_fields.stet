// The fields of a sponsor's form.
import icons { Icon }
import messages
import ../rules/notes { longest_note }
import ../rules/sponsor_draft { SponsorDraft, blank_gift }
import ./gift_fields { GiftFields }

table Say              | text: Literal? {
  name                 | `Name, as you'll say it`
  note                 | `How to say it`
  long_note(most: Int) | `“How to say it” can have {most} characters at most. Shorten it, and save again.`
  anonymous            | `Keep this donor anonymous`
  anonymous_hint       | `No name is kept. Keep it out of the gifts and the acts too, since those are read aloud.`
  another_gift         | `Add another gift`
  leaves_at            | `Leaving early? At what time`
}

Say is translated

pub fn focus_note() { Window.focus("note") }

pub view SponsorFields(edit draft: SponsorDraft, must_stay_anonymous: Bool) {
  // Another gift's bin takes this one's place, so the second tap of a double tap mustn't count.
  action remove_gift(position: Size) {
    skip if running

    _ = @draft.gifts.remove(position)
    await sleep(500ms)
  }

  if @draft.is_anonymous {
    <p class="alert">{say(:anonymous_hint)}</p>
  } else {
    <NameFields draft={edit @draft}/>
  }
  <label>
    <input type="checkbox" disabled={must_stay_anonymous} checked={edit @draft.is_anonymous}/>
    {say(:anonymous)}
  </label>
  for i, _ in @draft.gifts key i {
    <GiftFields number={i + 1} gift={edit @draft.gifts[i]} on.remove={remove_gift(i)}/>
  }
  <button type="button" class="ghost" on.click={@draft.gifts.push(blank_gift)}>
    <Icon name={icons.plus}/>{say(:another_gift)}
  </button>
  if not @draft.is_anonymous {
    <label>{say(:leaves_at)} <input type="time" value={edit @draft.leaves_at}/></label>
  }
}

view NameFields(edit draft: SponsorDraft) {
  live is_too_long = @draft.is_note_too_long()

  <label>
    {say(:name)}
    <input
      required
      pattern=`.*\S.*`
      autocomplete="off"
      spellcheck="false"
      placeholder="Familia Ortega Luna"
      value={edit @draft.name}
    />
  </label>
  <label>
    {say(:note)}
    <input
      id="note"
      autocomplete="off"
      autocapitalize="off"
      spellcheck="false"
      aria-invalid={@is_too_long}
      value={edit @draft.note_line}
    />
  </label>
  if @is_too_long {
    <p class="alert danger" role="alert">{say(:long_note(longest_note))}</p>
  }
}
