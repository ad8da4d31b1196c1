// The fields for a sponsor's gifts.
import icons { Icon }
import messages
import text_search
import widgets/combobox { Combobox }
import ../rules/program { ActId }
import ../rules/sponsor_draft { blank_gift }
import ../rules/sponsors { Gift }
import ../rules/words { Words }
import ../state
import ./reader

table Say             | text: Literal? {
  legend(number: Int) | `Gift {number}`
  remove(number: Int) | `Remove gift {number}`
  spanish             | `Gift in Spanish`
  english             | `Gift in English`
  moment              | `When it appears`
  all_evening         | `All evening`
  another_gift        | `Add another gift`
}

Say is translated

const usual_gifts = [
  Words("la banda", "the band"),
  Words("el mariachi", "the mariachi"),
  Words("las flores", "the flowers"),
  Words("la comida", "the food"),
  Words("las bebidas", "the drinks"),
  Words("el pastel", "the cake"),
  Words("el salón", "the hall"),
  Words("el sonido", "the sound system"),
  Words("la decoración", "the decorations"),
  Words("los premios de la rifa", "the raffle prizes"),
]

pub view GiftList(edit gifts: List<Gift>) {
  // Another gift's bin takes this one's place, so the second tap of a double tap mustn't count.
  action remove(position: Size) {
    skip if running

    _ = @gifts.remove(position)
    await sleep(500ms)
  }

  for i, _ in @gifts key i {
    <GiftFields number={i + 1} gift={edit @gifts[i]} on.remove={remove(i)}/>
  }
  <button type="button" class="ghost" on.click={@gifts.push(blank_gift)}>
    <Icon name={icons.plus}/>{say(:another_gift)}
  </button>
}

view GiftFields(number: Int, edit gift: Gift, on.remove) {
  live suggestions =
    usual_gifts.filter(usual => text_search.contains(usual.spanish, @gift.what.spanish))

  // A gift whose act has been cut from the program shows as being there all evening.
  live act_number =
    state.dance.program.acts.first_where(act => act.id == @gift.act).map(act => Int(act.id))

  <fieldset class="gift">
    <legend>{say(:legend(number))}</legend>
    <div class="fields">
      <label class="grow">
        {say(:spanish)}
        <Combobox
          lang="es"
          placeholder="las flores"
          text={@gift.what.spanish}
          options={@suggestions}
          on.input={@gift.what.spanish = value}
          on.pick={@gift.what = value}
        >
          view row(usual) { "{usual.spanish} · {usual.english}" }
        </Combobox>
      </label>
      <label class="grow">
        {say(:english)} <input lang="en" placeholder="the flowers" value={edit @gift.what.english}/>
      </label>
    </div>
    <div class="fields">
      <label class="grow">
        {say(:moment)}
        <select value={@act_number} on.change={@gift.act = value.map(chosen => ActId(chosen))}>
          <option value="">{say(:all_evening)}</option>
          for act in state.dance.program.acts {
            <option value="{Int(act.id)}">{reader.text(act.title)}</option>
          }
        </select>
      </label>
      <button
        type="button"
        class="ghost icon"
        aria-label={say(:remove(number))}
        on.click={on.remove()}
      >
        <Icon name={icons.trash_2}/>
      </button>
    </div>
  </fieldset>
}
