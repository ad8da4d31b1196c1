// The dialog in which an act is changed.
import messages
import widgets/dialog
import ../rules/act_draft { ActDraft, ActPlan }
import ../rules/program { Act }
import ../state
import ./act_form { ActForm }
import ./reader
import ./unsaved

table Say           | text: Literal? {
  change(act: Text) | `Edit {act}`
  changed_elsewhere | `Nothing was saved, because another tab has changed this act. Cancel, and look again.`
  cancel            | `Cancel`
  save              | `Save act`
}

Say is translated

pub view ActEditor(act: Act, on.close) {
  var opened = act
  var draft = ActDraft(act)
  var was_refused = false
  live heading = say(:change(reader.text(act.title)))

  task guard_draft {
    run while @draft != ActDraft(@opened)

    await unsaved.ask_before_leaving()
  }

  fn save(plan: ActPlan) {
    if state.revise_act(@opened, plan) { on.close() } else { @was_refused = true }
  }

  <dialog.AlertDialog aria-label={@heading} on.close={on.close()}>
    <h2>{@heading}</h2>
    if @was_refused {
      <p class="alert danger" role="alert">{say(:changed_elsewhere)}</p>
    }
    <ActForm
      id="edited-act"
      draft={edit @draft}
      has_begun={state.dance.has_begun(act.id)}
      on.save={save(value)}
    >
      <footer>
        <button type="button" on.click={on.close()}>{say(:cancel)}</button>
        <button class="primary">{say(:save)}</button>
      </footer>
    </ActForm>
  </dialog.AlertDialog>
}
