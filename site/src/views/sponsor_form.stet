// The dialog in which a sponsor is entered or changed.
import icons { Icon }
import messages
import time { TimeOfDay }
import widgets/dialog
import ../rules/evening { Refusal }
import ../rules/namesakes { Namesake }
import ../rules/night
import ../rules/notes { longest_note }
import ../rules/sponsors { Gift, Sponsor, SponsorId }
import ../rules/withholding
import ../rules/words { Words }
import ../state
import ./gift_fields { GiftFields }
import ./reader
import ./unsaved

table Say                | text: Literal? {
  new_heading            | `New padrino`
  edit_heading           | `Edit padrino`
  name                   | `Name, as you'll say it`
  note                   | `How to say it`
  long_note(most: Int)   | `“How to say it” can have {most} characters at most. Shorten it, and save again.`
  anonymous              | `Keep this donor anonymous`
  anonymous_hint         | `No name is kept. Keep it out of the gifts and the acts too, since those are read aloud.`
  was_thanked            | `They've already been thanked, and won't be on another card.`
  another_gift           | `Add another gift`
  leaves_at              | `Leaving early? At what time`
  cancel                 | `Cancel`
  save                   | `Save padrino`
  evening_over           | `The last card has been read. Take it back to add someone.`
  list_full              | `This dance has no room for another padrino.`
  already_thanked        | `This donor has already been thanked anonymously.`
  unknown_sponsor        | `This padrino is no longer on the list.`
  changed_elsewhere      | `Nothing was saved, because another tab has changed this padrino. Cancel, and look again.`
  thanked_meanwhile      | `Nothing was saved, because another tab has just thanked this padrino.`
  renamed(name: Text)    | `{name} has already been thanked. Is the new name a correction, or someone else who's still to be thanked?`
  correction             | `It's a correction`
  namesake(name: Text)   | `{name} is already on the list, and should only be thanked once.`
  waiting                | `Not thanked yet.`
  thanked                | `Already thanked.`
  unannounced            | `Already thanked, so the new gift won't be announced.`
  same_family            | `Add the gift to them`
  other_family           | `It's someone else`
  gives_away(text: Text) | `“{text}” would be read aloud, and has this donor's name in it.`
  save_anyway            | `That isn't about them. Save`
}

Say is translated

table explain(refusal: Refusal) -> Say {
  :evening_over      => :evening_over
  :list_full         => :list_full
  :already_thanked   => :already_thanked
  :unknown_sponsor   => :unknown_sponsor
  :changed_elsewhere => :changed_elsewhere
  :thanked_meanwhile => :thanked_meanwhile
}

// What the host says of a name that she has typed over a thanked one.
type Renaming = correction | someone_else

type Doubt = namesakes(List<Namesake>) | gives_name_away(List<Text>)

const blank_gift = Gift { what: Words {} }

// `id` is none for a new sponsor.
pub view SponsorForm(id: SponsorId?, on.close) {
  live saved = (if id is some(known) { state.dance.sponsors.get(known) } else { none })
    else Sponsor { name: "" }
  live is_thanked = id is some(known) and state.dance.is_thanked(known)
  live heading = say(if id is none { :new_heading } else { :edit_heading })

  var opened = id.map(known => state.as_shown(known))
  var name = @saved.name else ""
  var note_line: Text = @saved.note else ""
  var is_anonymous = @saved.name is none
  var gifts: List<Gift> = if @saved.gifts.is_empty() { [blank_gift] } else { @saved.gifts }
  var leaves_at: TimeOfDay? = @saved.leaves_at.map(at => night.to_clock(at))
  var refusal: Refusal? = none

  live is_note_too_long = not @is_anonymous and notes.is_too_long(@note_line)
  live entered = Sponsor {
    name: if @is_anonymous { none } else { @name },
    note: if @is_anonymous or @is_note_too_long { none } else { notes.from_line(@note_line) },
    gifts: @gifts.filter(gift => not gift.what.is_blank() or gift.act is not none),
    leaves_at: if @is_anonymous { none } else { @leaves_at.map(at => night.from_clock(at)) },
  }

  var untouched = @entered

  task guard_typing {
    run while @entered != @untouched or @is_note_too_long

    await unsaved.ask_before_leaving()
  }

  // A doubt is raised when she saves, and goes as soon as she changes the form.
  var submitted: Sponsor? = none
  var renaming: Renaming? = none
  live is_submitted = @submitted == @entered and not @is_note_too_long
  live editing = if @renaming == :someone_else { none } else { @opened }

  // This is asked first, since the answer decides whether the form holds a new padrino.
  live asks_about_renaming = @is_submitted
    and @renaming is none
    and @opened is some(seen)
    and state.dance.still_has(seen)
    and state.dance.renames_thanked(seen.id, @entered)
  live doubt: Doubt? = if not @is_submitted {
    none
  } else if @is_anonymous {
    texts =
      withholding.giveaways(state.dance, @editing?.id, @entered, @name, typed_note: @note_line)
    if texts.is_empty() { none } else { :gives_name_away(texts) }
  } else {
    found = namesakes.to_ask_about(state.dance, @editing?.id, @name)
    if found.is_empty() { none } else { :namesakes(found) }
  }

  // Another gift's bin takes this one's place, so the second tap of a double tap mustn't count.
  action remove_gift(position: Size) {
    skip if running

    _ = @gifts.remove(position)
    await sleep(500ms)
  }

  fn submit(answer: Renaming? = none) {
    if @is_note_too_long { return Window.focus("note") }
    @submitted = @entered
    @renaming = answer
    if not @asks_about_renaming and @doubt is none { save() }
  }

  fn save(same_as: Namesake? = none) {
    // The note that the form opened with says the thanked padrino's name, and not someone else's.
    is_note_left_over = @renaming == :someone_else and @entered.note == @untouched.note
    sponsor = if is_note_left_over { Sponsor { ..@entered, note: none } } else { @entered }
    {
      if same_as is some(other) {
        state.add_gifts(other, sponsor)
      } else {
        state.save_sponsor(@editing, sponsor, @renaming == :correction)
      }
    } catch reason {
      @refusal = reason
      return
    }

    on.close()
  }

  <dialog.AlertDialog class="sponsor-form" aria-label={@heading} on.close={on.close()}>
    <form on.submit={submit()}>
      <h2>{@heading}</h2>
      if @is_thanked { <p class="alert success">{say(:was_thanked)}</p> }
      if @is_anonymous {
        <p class="alert">{say(:anonymous_hint)}</p>
      } else {
        <label>
          {say(:name)}
          <input
            required
            pattern=`.*\S.*`
            autocomplete="off"
            spellcheck="false"
            placeholder="Familia Ortega Luna"
            value={edit @name}
          />
        </label>
        <label>
          {say(:note)}
          <input
            id="note"
            autocomplete="off"
            autocapitalize="off"
            spellcheck="false"
            aria-invalid={@is_note_too_long}
            value={edit @note_line}
          />
        </label>
        if @is_note_too_long {
          <p class="alert danger" role="alert">{say(:long_note(longest_note))}</p>
        }
      }
      <label>
        <input
          type="checkbox"
          disabled={@is_thanked and @saved.name is none}
          checked={edit @is_anonymous}
        />
        {say(:anonymous)}
      </label>
      for i, _ in @gifts key i {
        <GiftFields number={i + 1} gift={edit @gifts[i]} on.remove={remove_gift(i)}/>
      }
      <button type="button" class="ghost" on.click={@gifts.push(blank_gift)}>
        <Icon name={icons.plus}/>{say(:another_gift)}
      </button>
      if not @is_anonymous {
        <label>{say(:leaves_at)} <input type="time" value={edit @leaves_at}/></label>
      }
      if @asks_about_renaming {
        <RenamingQuestion name={reader.name(@saved)} on.answer={submit(answer: value)}/>
      } else if @doubt is some(doubt) {
        <Question
          doubt={doubt}
          is_new={@editing is none}
          on.join={save(same_as: value)}
          on.insist={save()}
        />
      }
      if @refusal is some(refusal) {
        <p class="alert danger" role="alert">{say(explain(refusal))}</p>
      }
      <footer>
        <button type="button" on.click={on.close()}>{say(:cancel)}</button>
        <button class="primary">{say(:save)}</button>
      </footer>
    </form>
  </dialog.AlertDialog>
}

view Asking(children: view()) {
  // On a phone, she might otherwise see only the first of the answers.
  task bring_into_view { Window.scroll_to("question") }

  <div id="question" class="alert warning question" role="alert">children()</div>
}

view RenamingQuestion(name: Text, on.answer: Renaming) {
  <Asking>
    <p>{say(:renamed(name))}</p>
    <button type="button" on.click={on.answer(:correction)}>{say(:correction)}</button>
    <button type="button" on.click={on.answer(:someone_else)}>{say(:other_family)}</button>
  </Asking>
}

view Question(doubt: Doubt, is_new: Bool, on.join: Namesake, on.insist) {
  <Asking>
    match doubt {
      :namesakes(found) => {
        <p>{say(:namesake(reader.name(found[0].seen.sponsor)))}</p>
        <ul class="namesakes">
          for other in found key other.seen.id {
            <NamesakeRow other={other} can_join={is_new} on.join={on.join(other)}/>
          }
        </ul>
        <button type="button" on.click={on.insist()}>{say(:other_family)}</button>
      }
      :gives_name_away(texts) => {
        for text in texts { <p>{say(:gives_away(text))}</p> }
        <button type="button" on.click={on.insist()}>{say(:save_anyway)}</button>
      }
    }
  </Asking>
}

view NamesakeRow(other: Namesake, can_join: Bool, on.join) {
  <li>
    <div>
      <strong class="name" translate="no">{reader.name(other.seen.sponsor)}</strong>
      <span>{reader.gifts(other.seen.sponsor)}</span>
      <small>
        {say(
          if not other.is_thanked { :waiting } else if can_join { :unannounced } else { :thanked }
        )}
      </small>
    </div>
    if can_join {
      <button type="button" on.click={on.join()}>{say(:same_family)}</button>
    }
  </li>
}
