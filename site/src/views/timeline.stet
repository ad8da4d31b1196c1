// The whole evening at a glance: the cards that have been read, and the plan for the rest.
import icons { Icon }
import messages
import widgets/dialog
import ../rules/evening { Reading }
import ../rules/planner
import ../state
import ./prompter
import ./reader

// A card and a skip share "Take back" and "Yes, take it back" only in English. The Spanish for a
// card says that it wasn't read, and for a skip that the break is restored, so each needs its own
// row.
table Say                  | text: Literal? {
  heading                  | `The whole evening`
  lead                     | `The cards to come change as families arrive and leave.`
  was_read                 | `Read`
  was_skipped              | `Skipped`
  no_names                 | `No names on this card`
  not_here                 | `not here`
  take_back                | `Take back`
  ask_to_take_back         | `Take this card back?`
  taking_back              | `Do this only if you didn't read it aloud, since its names will come up again.`
  confirm_taking_back      | `Yes, take it back`
  take_back_skip           | `Take back`
  ask_to_take_back_skip    | `Take this skip back?`
  taking_back_skip         | `The break will be your next card again.`
  confirm_taking_back_skip | `Yes, take it back`
  end_early                | `Skip to the last card`
}

Say is translated

fn is_skip(reading: Reading) -> Bool { reading.card.occasion is :skipped_break(_) }

pub view Timeline() {
  live to_come = planner.forecast(state.dance, state.now)

  <section class="sheet timeline stack">
    <hgroup>
      <h2>{say(:heading)}</h2>
      if not @to_come.is_empty() { <p>{say(:lead)}</p> }
    </hgroup>
    <ol tabindex="-1">
      for i, reading in state.dance.readings key i {
        <Entry reading={reading} is_read={not is_skip(reading)}>
          if i + 1 == state.dance.readings.size {
            <button class="small" on.click={ask_to_take_back(reading)}>
              <Icon name={icons.undo_2}/>
              {if is_skip(reading) { say(:take_back_skip) } else { say(:take_back) }}
            </button>
          }
        </Entry>
      }
      for i, reading in @to_come key i {
        <Entry reading={reading} is_next={i == 0}>
          if i > 0 and reading.card.occasion is :closing {
            <button class="small" on.click={prompter.pick_up(planner.last_card(state.dance))}>
              {say(:end_early)}
            </button>
          }
        </Entry>
      }
    </ol>
  </section>
}

view Entry(reading: Reading, is_read: Bool = false, is_next: Bool = false, children: view()) {
  <li
    class="entry"
    class.read={is_read}
    class.skipped={is_skip(reading)}
    aria-current={if is_next { "step" }}
  >
    <time>{reader.time(reading.at)}</time>
    <span class="dot">
      if is_read {
        <Icon name={icons.check}/><span class="sr-only">{say(:was_read)}</span>
      } else if is_skip(reading) {
        <Icon name={icons.skip_forward}/>
      }
    </span>
    <div>
      <header><h3>{reader.occasion(state.dance, reading.card)}</h3>children()</header>
      if reading.card.sponsors.is_empty() {
        <small class="muted">
          {if is_skip(reading) { say(:was_skipped) } else { say(:no_names) }}
        </small>
      }
      <ul>
        for id in reading.card.sponsors {
          sponsor = state.dance.sponsors[id]
          is_missing = sponsor.is_absent() and not is_read
          <li class.missing={is_missing}>
            <span class="name" translate="no">{reader.name(sponsor)}</span>
            if is_missing { <small>" · {say(:not_here)}"</small> }
          </li>
        }
      </ul>
    </div>
  </li>
}

action ask_to_take_back(reading: Reading) {
  skip if running

  (question, detail, accept) = if is_skip(reading) {
    (say(:ask_to_take_back_skip), say(:taking_back_skip), say(:confirm_taking_back_skip))
  } else {
    (say(:ask_to_take_back), say(:taking_back), say(:confirm_taking_back))
  }

  if await dialog.confirm(question, detail: detail, accept: accept) { state.take_back(reading) }
}
