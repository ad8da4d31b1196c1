// What the host looks at during the dance.
import messages
import ../rules/planner
import ../state
import ./card_face { CardFace }
import ./reader

table Say   | text: Literal? {
  next_card | `Your next card`
}

Say is translated

pub view TonightScreen() {
  <div class="tonight">
    <NextCard/>
  </div>
}

view NextCard() {
  live card = planner.next_card(state.dance, state.now)

  <section class="paper next-card">
    <header>
      <hgroup><p>{say(:next_card)}</p><h2>{reader.occasion(state.dance, @card)}</h2></hgroup>
    </header>
    <CardFace dance={state.dance} card={@card}/>
  </section>
}
