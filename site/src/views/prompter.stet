// The card in the host's hand. Its words are fixed when she picks it up, so that neither the clock
// nor another tab can add someone who'd then count as thanked without having been read.
import browser
import icons { Icon }
import json { Json }
import messages
import storage
import widgets/dialog
import ../rules/evening { Card }
import ../rules/held_card { HeldCard }
import ../rules/planner
import ../rules/script { Line }
import ../state
import ./card_face { CardFace }
import ./curtain
import ./reader

table Say     | text: Literal? {
  label       | `Prompter`
  done        | `I've read it`
  put_down    | `I didn't read it`
  out_of_date | `This card is out of date, because of a change in another tab.`
  back        | `Go back`
}

Say is translated

data Hand { held: HeldCard? = none }

// An older page saved the bare `card`, with nothing to tell whether its words had changed. That
// field is ignored, so a card that was in hand when the page was updated is put down.
Hand is Json { removed = ["card"] }

// A reload in the middle of a card brings back the same one.
live hand = storage.slot("hand", Hand {}, area: :session)

pub fn pick_up(card: Card) { @hand.set(Hand { held: HeldCard(state.dance, card) }) }

pub fn fill_pause() {
  if planner.pause_card(state.dance, state.now) is some(card) { pick_up(card) }
}

fn put_down() { @hand.set(Hand {}) }

fn finish(held: HeldCard) {
  if not state.record(held) { return }
  put_down()
  curtain.lower()
}

// Keeps a phone from dimming in the middle of a long card. A browser is free to refuse.
task stay_awake {
  loop {
    await until @hand.value.held is not none
    lock = some(await navigator.wake_lock.request()) catch _ { none }
    await until @hand.value.held is none
    if lock is some(held) {
      await held.release() catch _ {}
    }
  }
}

pub view Prompter() {
  held = @hand.value.held else return

  <dialog.AlertDialog class="prompter dark" aria-label={say(:label)} on.close={put_down()}>
    if held.lines(state.dance) is some(lines) {
      <Reading held={held} lines={lines}/>
    } else {
      <p class="alert warning" role="alert">{say(:out_of_date)}</p>
      <footer><button class="large" on.click={put_down()}>{say(:back)}</button></footer>
    }
  </dialog.AlertDialog>
}

view Reading(held: HeldCard, lines: [Line]) {
  var can_finish = false

  // The second tap of a double tap mustn't mark the card as read.
  task allow_finishing {
    await sleep(1s)
    @can_finish = true
  }

  <header>
    <h2 tabindex="-1" autofocus>{reader.occasion(state.dance, held.card)}</h2>
    <button class="large ghost" on.click={put_down()}>
      <Icon name={icons.x}/>{say(:put_down)}
    </button>
  </header>
  <div class="words"><CardFace lines={lines}/></div>

  // This comes after the words, so on a small screen she has to pass every name to reach it.
  <footer>
    <button class="primary large" disabled={not @can_finish} on.click={finish(held)}>
      <Icon name={icons.check}/>{say(:done)}
    </button>
  </footer>
}
