// The dialog in which a sponsor is entered or changed.
import messages
import widgets/dialog
import ../rules/evening { Refusal }
import ../rules/namesakes { Namesake }
import ../rules/sponsor_draft { SponsorDraft }
import ../rules/sponsors { SponsorId }
import ../rules/submission { Renaming, Submission }
import ../state
import ./gift_fields { GiftList }
import ./sponsor_fields { AnonymityField, LeavingField, NameField, NoteField, focus_note }
import ./sponsor_questions { AskAboutGiveaways, AskAboutNamesakes, AskAboutRenaming }
import ./unsaved

table Say           | text: Literal? {
  new_heading       | `New padrino`
  edit_heading      | `Edit padrino`
  was_thanked       | `They've already been thanked, and won't be on another card.`
  cancel            | `Cancel`
  save              | `Save padrino`
  evening_over      | `The last card has been read. Take it back to add someone.`
  list_full         | `This dance has no room for another padrino.`
  already_thanked   | `This donor has already been thanked anonymously.`
  unknown_sponsor   | `This padrino is no longer on the list.`
  changed_elsewhere | `Nothing was saved, because another tab has changed this padrino. Cancel, and look again.`
  thanked_meanwhile | `Nothing was saved, because another tab has just thanked this padrino.`
}

Say is translated

table explain(refusal: Refusal) -> Say {
  :evening_over      => :evening_over
  :list_full         => :list_full
  :already_thanked   => :already_thanked
  :unknown_sponsor   => :unknown_sponsor
  :changed_elsewhere => :changed_elsewhere
  :thanked_meanwhile => :thanked_meanwhile
}

// `id` is none for a new sponsor.
pub view SponsorForm(id: SponsorId?, on.close) {
  var opened = id.map(known => state.as_shown(known))
  var draft = SponsorDraft(@opened?.sponsor)
  var submitted: Submission? = none
  var refusal: Refusal? = none

  live entered = @draft.sponsor()
  live is_thanked = id is some(known) and state.dance.is_thanked(known)
  live heading = say(if id is none { :new_heading } else { :edit_heading })

  // A question is raised when she saves, and goes as soon as the form holds something else.
  live question = if @submitted is some(ready) and ready.entered == @entered {
    ready.question(state.dance, @draft.name, @draft.note_line)
  } else {
    none
  }

  task guard_typing {
    run while @draft.has_changed_from(@opened?.sponsor)

    await unsaved.ask_before_leaving()
  }

  fn submit(renaming: Renaming? = none) {
    sponsor = @entered else return focus_note()
    ready = Submission { opened: @opened, entered: sponsor, renaming }
    @submitted = ready
    if @question is none { save(ready) }
  }

  fn save(ready: Submission, same_as: Namesake? = none) {
    {
      if same_as is some(other) {
        state.add_gifts(other, ready.sponsor())
      } else {
        state.save_sponsor(ready)
      }
    } catch reason {
      @refusal = reason
      return
    }

    on.close()
  }

  <dialog.AlertDialog class="sponsor-form" aria-label={@heading} on.close={on.close()}>
    <form on.submit={submit()}>
      <h2>{@heading}</h2>
      if @is_thanked { <p class="alert success">{say(:was_thanked)}</p> }
      if not @draft.is_anonymous {
        <NameField name={edit @draft.name}/>
        <NoteField line={edit @draft.note_line}/>
      }
      <AnonymityField
        is_anonymous={edit @draft.is_anonymous}
        is_fixed={@is_thanked and @opened?.sponsor.name is none}
      />
      <GiftList gifts={edit @draft.gifts}/>
      if not @draft.is_anonymous { <LeavingField leaves_at={edit @draft.leaves_at}/> }
      if @submitted is some(ready) and @question is some(question) {
        match question {
          :renaming(thanked) => <AskAboutRenaming
            thanked={thanked}
            on.answer={submit(renaming: value)}
          />
          :namesakes(found) => <AskAboutNamesakes
            found={found}
            can_join={ready.replaces() is none}
            on.join={save(ready, same_as: value)}
            on.insist={save(ready)}
          />
          :giveaways(texts) => <AskAboutGiveaways texts={texts} on.insist={save(ready)}/>
        }
      }
      if @refusal is some(refusal) {
        <p class="alert danger" role="alert">{say(explain(refusal))}</p>
      }
      <footer>
        <button type="button" on.click={on.close()}>{say(:cancel)}</button>
        <button class="primary">{say(:save)}</button>
      </footer>
    </form>
  </dialog.AlertDialog>
}
