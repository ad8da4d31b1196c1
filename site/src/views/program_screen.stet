// Where the host enters the order of the evening.
import icons { Icon }
import messages
import extra/sortable { Sortable }
import widgets/dialog
import ../rules/act_draft { ActDraft, ActPlan }
import ../rules/night
import ../rules/program { Act, ActId }
import ../state
import ./act_editor { ActEditor }
import ./act_form { ActForm }
import ./reader
import ./unsaved

table Say                  | text: Literal? {
  heading                  | `The program`
  lead                     | `You'll get a card to read before each act and in each of its breaks, and one more to close the night.`
  association              | `Association`
  starts_at                | `First act starts at`
  acts                     | `Acts`
  no_acts                  | `No acts yet. Add them in the order that they'll happen.`
  begun                    | `Introduced`
  length(minutes: Int)     | `{minutes} min`
  break_count(breaks: Int) | `{breaks, plural, one {# break} other {# breaks}}`
  add                      | `Add act`
  full                     | `This dance has no room for another act.`
  change(act: Text)        | `Edit {act}`
  remove(act: Text)        | `Remove {act}`
  ask_to_remove(act: Text) | `Remove {act}?`
  removal                  | `Its padrinos will still be thanked, at another moment.`
  confirm_removal          | `Remove`
  onward                   | `On to the padrinos`
}

Say is translated

// This outlasts the screen, so an act that she has typed waits for her to add it.
var new_act = ActDraft {}

task guard_new_act {
  run while not @new_act.title.is_blank()

  await unsaved.ask_before_leaving()
}

fn add_new_act(plan: ActPlan) {
  if not state.add_act(plan) { return }
  @new_act = ActDraft { minutes: plan.minutes }
  Window.focus("new-act")
}

pub view ProgramScreen(on.finish) {
  var editing: ActId? = none
  live upcoming = state.dance.upcoming_acts()
  live edited = state.dance.program.acts.first_where(act => act.id == @editing)

  // If another tab erases the dance, a new act may get the same id.
  task forget_removed_act {
    run while @edited is none

    @editing = none
  }

  <section class="sheet stack">
    <hgroup><h2>{say(:heading)}</h2><p>{say(:lead)}</p></hgroup>
    <AssociationAndStart/>
    if state.dance.program.acts.is_empty() { <p class="empty">{say(:no_acts)}</p> }
    <div class="acts">
      for act in state.dance.begun_acts() {
        <ActRow act={act} has_begun on.edit={@editing = act.id}/>
      }
      if not @upcoming.is_empty() {
        <Sortable
          items={@upcoming}
          id={act => act.id}
          name={act => reader.text(act.title)}
          label={say(:acts)}
          on.move={state.move_act(value)}
        >
          view row(act) { <ActRow act={act} on.edit={@editing = act.id}/> }
        </Sortable>
      }
    </div>
    if not state.dance.program.has_room() { <p class="alert warning" role="alert">{say(:full)}</p> }
    <ActForm id="new-act" draft={edit @new_act} on.save={add_new_act(value)}>
      <button class="primary"><Icon name={icons.plus}/>{say(:add)}</button>
    </ActForm>
    if not @upcoming.is_empty() {
      <button class="onward" on.click={on.finish()}>
        {say(:onward)}<Icon name={icons.arrow_right}/>
      </button>
    }
  </section>

  // This is outside the list, which would take a drag in it for a drag of its row.
  if @edited is some(act) {
    <ActEditor key={act.id} act={act} on.close={@editing = none}/>
  }
}

view AssociationAndStart() {
  <div class="fields">
    <label class="grow">
      {say(:association)}
      <input
        placeholder="Club San Miguel"
        value={state.dance.program.association}
        on.input={state.name_association(value)}
      />
    </label>
    <label>
      {say(:starts_at)}
      <input
        type="time"
        value={night.to_clock(state.dance.program.starts_at)}
        on.change={state.set_start(night.from_clock(value))}
      />
    </label>
  </div>
}

view Title(act: Act) {
  <div class="title">
    <strong lang="es">{act.title.in_language(:spanish)}</strong>
    <small lang="en">{act.title.in_language(:english)}</small>
    if act.breaks > 0 {
      <span class="break-count">{say(:break_count(act.breaks))}</span>
    }
  </div>
}

view ActRow(act: Act, has_begun: Bool = false, on.edit) {
  live title = reader.text(act.title)

  <div class="act" class.begun={has_begun}>
    <Title act={act}/>
    if has_begun {
      <span class="badge success">{say(:begun)}</span>
    } else {
      <span class="muted number">{say(:length(act.minutes))}</span>
    }
    <button class="ghost icon" aria-label={say(:change(@title))} on.click={on.edit()}>
      <Icon name={icons.pencil}/>
    </button>
    if not has_begun {
      <button class="ghost icon" aria-label={say(:remove(@title))} on.click={ask_to_remove(act)}>
        <Icon name={icons.trash_2}/>
      </button>
    }
  </div>
}

action ask_to_remove(act: Act) {
  skip if running

  question = say(:ask_to_remove(reader.text(act.title)))
  if await dialog.confirm(
    question,
    detail: say(:removal),
    accept: say(:confirm_removal),
    is_destructive: true,
  ) {
    state.remove_act(act)
  }
}
