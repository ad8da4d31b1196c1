// Where the host enters the order of the evening.
import icons { Icon }
import messages
import extra/sortable { Sortable }
import widgets/dialog
import ../rules/night
import ../rules/program {
  Act, ActId, BreakCount, Minutes, minutes_needed, most_breaks, shortest_part,
}
import ../rules/words { Words }
import ../state
import ./reader
import ./unsaved

table Say                  | text: Literal? {
  heading                  | `The program`
  lead                     | `You'll get a card to read before each act and in each of its breaks, and one more to close the night.`
  association              | `Association`
  starts_at                | `First act starts at`
  acts                     | `Acts`
  no_acts                  | `No acts yet. Add them in the order that they'll happen.`
  begun                    | `Introduced`
  spanish                  | `Act in Spanish`
  english                  | `Act in English`
  minutes                  | `Minutes`
  length(minutes: Int)     | `{minutes} min`
  breaks                   | `Breaks`
  break_count(breaks: Int) | `{breaks, plural, one {# break} other {# breaks}}`
  not_a_count(most: Int)   | `An act has from 0 to {most} breaks.`
  too_short(part: Int, breaks: Int, needed: Int) | `Breaks cut an act into equal parts of at least {part} minutes. With {breaks, plural, one {# break} other {# breaks}}, it needs {needed} minutes or more.`
  add                      | `Add act`
  full                     | `This dance has no room for another act.`
  save                     | `Save act`
  changed_elsewhere        | `Nothing was saved, because another tab has changed this act. Cancel, and look again.`
  cancel                   | `Cancel`
  change(act: Text)        | `Edit {act}`
  remove(act: Text)        | `Remove {act}`
  ask_to_remove(act: Text) | `Remove {act}?`
  removal                  | `Its padrinos will still be thanked, at another moment.`
  confirm_removal          | `Remove`
  onward                   | `On to the padrinos`
}

Say is translated

// The breaks are kept as they're typed, so that the form itself can say what's wrong with them.
data ActDraft { title: Words = Words {}, minutes: Minutes? = 20, breaks: Text = "0" }

fn ActDraft.break_count(self) -> BreakCount? { BreakCount.of(try @breaks.trim().to_int()) }

fn draft_of(act: Act) -> ActDraft {
  ActDraft { title: act.title, minutes: act.minutes, breaks: "{act.breaks}" }
}

// This outlasts the screen, so an act that she has typed waits for her to add it.
var new_act = ActDraft {}

task guard_new_act {
  run while not @new_act.title.is_blank()

  await unsaved.ask_before_leaving()
}

fn add_new_act(title: Words, minutes: Minutes, breaks: BreakCount) {
  if not state.add_act(title, minutes, breaks) { return }
  @new_act = ActDraft { minutes }
  Window.focus("new-act")
}

pub view ProgramScreen(on.finish) {
  var editing: ActId? = none
  live upcoming = state.dance.upcoming_acts()
  live edited = state.dance.program.acts.first_where(act => act.id == @editing)

  // If another tab erases the dance, a new act may get the same id.
  task forget_removed_act {
    run while @edited is none

    @editing = none
  }

  <section class="sheet stack">
    <hgroup><h2>{say(:heading)}</h2><p>{say(:lead)}</p></hgroup>
    <Occasion/>
    if state.dance.program.acts.is_empty() { <p class="empty">{say(:no_acts)}</p> }
    <div class="acts">
      for act in state.dance.begun_acts() {
        <ActRow act={act} has_begun on.edit={@editing = act.id}/>
      }
      if not @upcoming.is_empty() {
        <Sortable
          items={@upcoming}
          id={act => act.id}
          name={act => reader.text(act.title)}
          label={say(:acts)}
          on.move={state.move_act(value)}
        >
          view row(act) { <ActRow act={act} on.edit={@editing = act.id}/> }
        </Sortable>
      }
    </div>
    if not state.dance.program.has_room() { <p class="alert warning" role="alert">{say(:full)}</p> }
    <ActForm id="new-act" draft={edit @new_act} on.save={add_new_act(value.0, value.1, value.2)}>
      <button class="primary"><Icon name={icons.plus}/>{say(:add)}</button>
    </ActForm>
    if not @upcoming.is_empty() {
      <button class="onward" on.click={on.finish()}>
        {say(:onward)}<Icon name={icons.arrow_right}/>
      </button>
    }
  </section>

  // This is outside the list, which would take a drag in it for a drag of its row.
  if @edited is some(act) {
    <ActEditor
      key={act.id}
      act={act}
      has_begun={not @upcoming.has(act)}
      on.close={@editing = none}
    />
  }
}

view Occasion() {
  <div class="fields">
    <label class="grow">
      {say(:association)}
      <input
        placeholder="Club San Miguel"
        value={state.dance.program.association}
        on.input={state.name_association(value)}
      />
    </label>
    <label>
      {say(:starts_at)}
      <input
        type="time"
        value={night.to_clock(state.dance.program.starts_at)}
        on.change={state.set_start(night.from_clock(value))}
      />
    </label>
  </div>
}

view Title(act: Act) {
  <div class="title">
    <strong lang="es">{act.title.in_language(:spanish)}</strong>
    <small lang="en">{act.title.in_language(:english)}</small>
    if act.breaks > 0 {
      <span class="break-count">{say(:break_count(act.breaks))}</span>
    }
  </div>
}

view ActRow(act: Act, has_begun: Bool = false, on.edit) {
  live title = reader.text(act.title)

  <div class="act" class.begun={has_begun}>
    <Title act={act}/>
    if has_begun {
      <span class="badge success">{say(:begun)}</span>
    } else {
      <span class="muted number">{say(:length(act.minutes))}</span>
    }
    <button class="ghost icon" aria-label={say(:change(@title))} on.click={on.edit()}>
      <Icon name={icons.pencil}/>
    </button>
    if not has_begun {
      <button class="ghost icon" aria-label={say(:remove(@title))} on.click={ask_to_remove(act)}>
        <Icon name={icons.trash_2}/>
      </button>
    }
  </div>
}

view ActEditor(act: Act, has_begun: Bool, on.close) {
  var opened = act
  var draft = draft_of(act)
  var was_refused = false
  live heading = say(:change(reader.text(act.title)))

  task guard_draft {
    run while @draft != draft_of(@opened)

    await unsaved.ask_before_leaving()
  }

  <dialog.AlertDialog aria-label={@heading} on.close={on.close()}>
    <h2>{@heading}</h2>
    if @was_refused {
      <p class="alert danger" role="alert">{say(:changed_elsewhere)}</p>
    }
    <ActForm
      id="edited-act"
      draft={edit @draft}
      has_begun={has_begun}
      on.save={
        if state.revise_act(@opened, value.0, value.1, value.2) {
          on.close()
        } else {
          @was_refused = true
        }
      }
    >
      <button type="button" on.click={on.close()}>{say(:cancel)}</button>
      <button class="primary">{say(:save)}</button>
    </ActForm>
  </dialog.AlertDialog>
}

action ask_to_remove(act: Act) {
  skip if running

  question = say(:ask_to_remove(reader.text(act.title)))
  if await dialog.confirm(
    question,
    detail: say(:removal),
    accept: say(:confirm_removal),
    is_destructive: true,
  ) {
    state.remove_act(act)
  }
}

// `children` are the form's buttons.
view ActForm(
  id: HtmlName,
  edit draft: ActDraft,
  has_begun: Bool = false,
  on.save: (Words, Minutes, BreakCount),
  children: view(),
) {
  // The reason for a refusal stays until she changes the draft.
  var refused: ActDraft? = none

  fn submit() {
    if @draft.minutes is some(minutes) and not @draft.title.is_blank() {
      if @draft.break_count() is some(breaks) and minutes >= minutes_needed(breaks) {
        on.save((@draft.title, minutes, breaks))
      } else {
        @refused = @draft
      }
    } else {
      Window.focus(id)
    }
  }

  <form class="fields" on.submit={submit()}>
    <label class="grow">
      {say(:spanish)}
      <input
        id={id}
        lang="es"
        placeholder="La coronación"
        required={@draft.title.is_blank()}
        value={edit @draft.title.spanish}
      />
    </label>
    <label class="grow">
      {say(:english)} <input
        lang="en"
        placeholder="The coronation"
        value={edit @draft.title.english}
      />
    </label>
    <label class="minutes">
      {say(:minutes)} <input
        inputmode="numeric"
        required
        disabled={has_begun}
        value={edit @draft.minutes}
      />
    </label>
    <label class="breaks">
      {say(:breaks)} <input inputmode="numeric" disabled={has_begun} value={edit @draft.breaks}/>
    </label>
    if @refused == @draft {
      <p class="alert danger" role="alert">{why_refused(@draft)}</p>
    }
    children()
  </form>
}

fn why_refused(draft: ActDraft) -> Text {
  breaks = draft.break_count() else return say(:not_a_count(most_breaks))
  say(:too_short(shortest_part, breaks, minutes_needed(breaks)))
}
