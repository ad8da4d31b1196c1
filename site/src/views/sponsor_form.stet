// The dialog in which a sponsor is entered or changed.
import messages
import widgets/dialog
import ../rules/evening { Refusal }
import ../rules/namesakes { Namesake }
import ../rules/sponsor_draft { SponsorDraft }
import ../rules/sponsors { Sponsor, SponsorId }
import ../rules/withholding
import ../state
import ./reader
import ./sponsor_fields { SponsorFields, focus_note }
import ./unsaved

table Say                | text: Literal? {
  new_heading            | `New padrino`
  edit_heading           | `Edit padrino`
  was_thanked            | `They've already been thanked, and won't be on another card.`
  cancel                 | `Cancel`
  save                   | `Save padrino`
  evening_over           | `The last card has been read. Take it back to add someone.`
  list_full              | `This dance has no room for another padrino.`
  already_thanked        | `This donor has already been thanked anonymously.`
  unknown_sponsor        | `This padrino is no longer on the list.`
  changed_elsewhere      | `Nothing was saved, because another tab has changed this padrino. Cancel, and look again.`
  thanked_meanwhile      | `Nothing was saved, because another tab has just thanked this padrino.`
  renamed(name: Text)    | `{name} has already been thanked. Is the new name a correction, or someone else who's still to be thanked?`
  correction             | `It's a correction`
  namesake(name: Text)   | `{name} is already on the list, and should only be thanked once.`
  waiting                | `Not thanked yet.`
  thanked                | `Already thanked.`
  unannounced            | `Already thanked, so the new gift won't be announced.`
  same_family            | `Add the gift to them`
  other_family           | `It's someone else`
  gives_away(text: Text) | `“{text}” would be read aloud, and has this donor's name in it.`
  save_anyway            | `That isn't about them. Save`
}

Say is translated

table explain(refusal: Refusal) -> Say {
  :evening_over      => :evening_over
  :list_full         => :list_full
  :already_thanked   => :already_thanked
  :unknown_sponsor   => :unknown_sponsor
  :changed_elsewhere => :changed_elsewhere
  :thanked_meanwhile => :thanked_meanwhile
}

// What the host says of a name that she has typed over a thanked one.
type Renaming = correction | someone_else

type Doubt = namesakes(List<Namesake>) | gives_name_away(List<Text>)

// `id` is none for a new sponsor.
pub view SponsorForm(id: SponsorId?, on.close) {
  var opened = id.map(known => state.as_shown(known))
  var draft = SponsorDraft(@opened?.sponsor)
  var refusal: Refusal? = none

  live is_thanked = id is some(known) and state.dance.is_thanked(known)
  live heading = say(if id is none { :new_heading } else { :edit_heading })

  task guard_typing {
    run while @draft.has_changed_from(@opened?.sponsor)

    await unsaved.ask_before_leaving()
  }

  // A doubt is raised when she saves, and goes as soon as she changes the form.
  var submitted: Sponsor? = none
  var renaming: Renaming? = none
  live entered = if @submitted == @draft.sponsor() { @submitted } else { none }
  live editing = if @renaming == :someone_else { none } else { @opened }

  // This is asked first, since the answer decides whether the form holds a new padrino.
  live asks_about_renaming = @entered is some(entered)
    and @renaming is none
    and @opened is some(seen)
    and state.dance.still_has(seen)
    and state.dance.renames_thanked(seen.id, entered)
  live doubt: Doubt? = match @entered {
    none => none
    some(donor) if @draft.is_anonymous => {
      texts = withholding.giveaways(
        state.dance,
        @editing?.id,
        donor,
        @draft.name,
        typed_note: @draft.note_line,
      )
      if texts.is_empty() { none } else { :gives_name_away(texts) }
    }
    some(_) => {
      found = namesakes.to_ask_about(state.dance, @editing?.id, @draft.name)
      if found.is_empty() { none } else { :namesakes(found) }
    }
  }

  fn submit(answer: Renaming? = none) {
    if @draft.is_note_too_long() { return focus_note() }
    @submitted = @draft.sponsor()
    @renaming = answer
    if not @asks_about_renaming and @doubt is none { save() }
  }

  fn save(same_as: Namesake? = none) {
    typed = @entered else return

    // The note that the form opened with says the thanked padrino's name, and not someone else's.
    is_note_left_over = @renaming == :someone_else and typed.note == @opened?.sponsor.note
    sponsor = if is_note_left_over { Sponsor { ..typed, note: none } } else { typed }
    {
      if same_as is some(other) {
        state.add_gifts(other, sponsor)
      } else {
        state.save_sponsor(@editing, sponsor, @renaming == :correction)
      }
    } catch reason {
      @refusal = reason
      return
    }

    on.close()
  }

  <dialog.AlertDialog class="sponsor-form" aria-label={@heading} on.close={on.close()}>
    <form on.submit={submit()}>
      <h2>{@heading}</h2>
      if @is_thanked { <p class="alert success">{say(:was_thanked)}</p> }
      <SponsorFields
        draft={edit @draft}
        must_stay_anonymous={@is_thanked and @opened?.sponsor.name is none}
      />
      if @asks_about_renaming and @opened is some(seen) {
        <RenamingQuestion name={reader.name(seen.sponsor)} on.answer={submit(answer: value)}/>
      } else if @doubt is some(doubt) {
        <Question
          doubt={doubt}
          is_new={@editing is none}
          on.join={save(same_as: value)}
          on.insist={save()}
        />
      }
      if @refusal is some(refusal) {
        <p class="alert danger" role="alert">{say(explain(refusal))}</p>
      }
      <footer>
        <button type="button" on.click={on.close()}>{say(:cancel)}</button>
        <button class="primary">{say(:save)}</button>
      </footer>
    </form>
  </dialog.AlertDialog>
}

view Asking(children: view()) {
  // On a phone, she might otherwise see only the first of the answers.
  task bring_into_view { Window.scroll_to("question") }

  <div id="question" class="alert warning question" role="alert">children()</div>
}

view RenamingQuestion(name: Text, on.answer: Renaming) {
  <Asking>
    <p>{say(:renamed(name))}</p>
    <button type="button" on.click={on.answer(:correction)}>{say(:correction)}</button>
    <button type="button" on.click={on.answer(:someone_else)}>{say(:other_family)}</button>
  </Asking>
}

view Question(doubt: Doubt, is_new: Bool, on.join: Namesake, on.insist) {
  <Asking>
    match doubt {
      :namesakes(found) => {
        <p>{say(:namesake(reader.name(found[0].seen.sponsor)))}</p>
        <ul class="namesakes">
          for other in found key other.seen.id {
            <NamesakeRow other={other} can_join={is_new} on.join={on.join(other)}/>
          }
        </ul>
        <button type="button" on.click={on.insist()}>{say(:other_family)}</button>
      }
      :gives_name_away(texts) => {
        for text in texts { <p>{say(:gives_away(text))}</p> }
        <button type="button" on.click={on.insist()}>{say(:save_anyway)}</button>
      }
    }
  </Asking>
}

view NamesakeRow(other: Namesake, can_join: Bool, on.join) {
  <li>
    <div>
      <strong class="name" translate="no">{reader.name(other.seen.sponsor)}</strong>
      <span>{reader.gifts(other.seen.sponsor)}</span>
      <small>
        {say(
          if not other.is_thanked { :waiting } else if can_join { :unannounced } else { :thanked }
        )}
      </small>
    </div>
    if can_join {
      <button type="button" on.click={on.join()}>{say(:same_family)}</button>
    }
  </li>
}
