// What the host looks at during the dance.
import icons { Icon }
import messages
import ../rules/planner
import ../rules/program { Break }
import ../rules/script { script }
import ../state
import ./card_face { CardFace }
import ./curtain
import ./door { Door }
import ./prompter
import ./reader
import ./timeline { Timeline }

table Say                          | text: Literal? {
  next_card                        | `Your next card`
  to_door                          | `Check families in`
  no_acts                          | `Add some acts to the program, or all the thanks will be on one card.`
  read                             | `Read this card`
  fill_pause                       | `Fill a pause`
  skip_break                       | `Skip this break`
  nobody_waits                     | `Nobody in the hall is waiting for thanks.`
  finished                         | `Every padrino has been thanked.`
  tally(sponsors: Int, cards: Int) | `{sponsors, plural, one {# padrino} other {# padrinos}}, {cards, plural, one {# card} other {# cards}}, and nobody twice.`
}

Say is translated

pub view TonightScreen() {
  <div class="tonight">
    <div class="stack">
      <button class="to-door" on.click={Window.scroll_to("door")}>
        <Icon name={icons.arrow_down}/>{say(:to_door)}
      </button>
      if state.dance.program.acts.is_empty() { <p class="alert warning">{say(:no_acts)}</p> }
      if state.dance.is_over() { <Finale/> } else { <NextCard/> }
    </div>
    <Door/>
    <Timeline/>
  </div>
}

view NextCard() {
  live card = planner.next_card(state.dance, state.now)
  live can_pause = planner.pause_card(state.dance, state.now) is not none

  <section class="paper next-card">
    <header>
      <hgroup><p>{say(:next_card)}</p><h2>{reader.occasion(state.dance, @card)}</h2></hgroup>
      <button class="large" disabled={not @can_pause} on.click={prompter.fill_pause()}>
        <Icon name={icons.hourglass}/>{say(:fill_pause)}
      </button>
      if @card.occasion is :in_break(coming) {
        <button class="large" on.click={skip_break(coming)}>
          <Icon name={icons.skip_forward}/>{say(:skip_break)}
        </button>
      }
      <button class="primary large" on.click={prompter.pick_up(@card)}>
        <Icon name={icons.mic_vocal}/>{say(:read)}
      </button>
    </header>
    <CardFace lines={script(state.dance, @card)}/>
    if not @can_pause { <p class="aside">{say(:nobody_waits)}</p> }
  </section>
}

fn skip_break(skipped: Break) {
  state.skip_break(state.dance.act_of(skipped), skipped.number)
  curtain.lower()
}

view Finale() {
  <section class="paper finale">
    <Icon name={icons.party_popper}/>
    <h2>{say(:finished)}</h2>
    <p>{say(:tally(state.dance.sponsors.size, state.dance.cards_read()))}</p>
  </section>
}
