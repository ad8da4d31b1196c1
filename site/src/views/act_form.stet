// The fields for an act, whether it's new or being edited.
import messages
import ../rules/act_draft { ActDraft, ActPlan }
import ../rules/program { minutes_needed, most_breaks, shortest_part }

table Say                                        | text: Literal? {
  spanish                                        | `Act in Spanish`
  english                                        | `Act in English`
  minutes                                        | `Minutes`
  breaks                                         | `Breaks`
  not_a_count(most: Int)                         | `An act has from 0 to {most} breaks.`
  too_short(part: Int, breaks: Int, needed: Int) | `Breaks cut an act into equal parts of at least {part} minutes. With {breaks, plural, one {# break} other {# breaks}}, it needs {needed} minutes or more.`
}

Say is translated

// The reason shows for as long as the form holds the draft that was refused.
data Refusal { draft: ActDraft, reason: Say }

// `children` are the form's buttons.
pub view ActForm(
  id: HtmlName,
  edit draft: ActDraft,
  has_begun: Bool = false,
  on.save: ActPlan,
  children: view(),
) {
  var refusal: Refusal? = none

  fn submit() {
    plan = @draft.plan() catch flaw {
      return match flaw {
        :incomplete => Window.focus(id)
        :not_a_count => refuse(:not_a_count(most_breaks))
        :too_short_for(breaks) => refuse(:too_short(shortest_part, breaks, minutes_needed(breaks)))
      }
    }

    on.save(plan)
  }

  fn refuse(reason: Say) { @refusal = Refusal { draft: @draft, reason } }

  <form class="fields" on.submit={submit()}>
    <label class="grow">
      {say(:spanish)}
      <input
        id={id}
        lang="es"
        placeholder="La coronación"
        required={@draft.title.is_blank()}
        value={edit @draft.title.spanish}
      />
    </label>
    <label class="grow">
      {say(:english)} <input
        lang="en"
        placeholder="The coronation"
        value={edit @draft.title.english}
      />
    </label>
    <label class="minutes">
      {say(:minutes)} <input
        inputmode="numeric"
        required
        disabled={has_begun}
        value={edit @draft.minutes}
      />
    </label>
    <label class="breaks">
      {say(:breaks)} <input inputmode="numeric" disabled={has_begun} value={edit @draft.breaks}/>
    </label>
    if @refusal is some(refusal) and refusal.draft == @draft {
      <p class="alert danger" role="alert">{say(refusal.reason)}</p>
    }
    children()
  </form>
}
