// The first screen, before there's a dance.
import messages
import ../rules/planner
import ../rules/sample
import ../rules/script { script }
import ../state
import ./card_face { CardFace }

table Say    | text: Literal? {
  heading    | `Never forget a padrino.`
  pitch      | `Between acts, your next card is ready in Spanish and English. It thanks each family once, near the moment that their gift appears, and while they're in the hall to hear it.`
  enter      | `Enter the program and the gifts.`
  mark       | `Mark families as they arrive.`
  read       | `Take the microphone, and read.`
  plan       | `Plan my dance`
  try_sample | `Try a sample dance`
  example    | `An example of a card`
}

Say is translated

pub view Welcome(on.plan) {
  live example = sample.dance()
  live card = planner.next_card(@example, @example.program.starts_at)

  <div class="welcome">
    <div class="stack">
      <h2>{say(:heading)}</h2>
      <p>{say(:pitch)}</p>
      <ol><li>{say(:enter)}</li><li>{say(:mark)}</li><li>{say(:read)}</li></ol>
      <div class="row">
        <button class="primary large" on.click={on.plan()}>{say(:plan)}</button>
        <button class="large" on.click={state.load_sample()}>{say(:try_sample)}</button>
      </div>
    </div>
    <figure class="paper" aria-label={say(:example)}>
      <CardFace lines={script(@example, @card)}/>
    </figure>
  </div>
}
