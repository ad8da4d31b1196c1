// Tells the host that someone may go before they've been thanked.
import icons { Icon }
import messages
import ../rules/departures
import ../rules/sponsors { Sponsor }
import ../state
import ./prompter
import ./reader

table Say               | text: Literal? {
  heading               | `Leaving soon, and not thanked yet`
  leaving_now           | `leaving now`
  leaves_at(time: Text) | `leaves at {time}`
  thank_now             | `Thank them now`
}

Say is translated

pub view LeavingWarning() {
  live at_risk = departures.at_risk(state.dance, state.now)

  if @at_risk.is_empty() { return }
  <div class="notice leaving-warning" role="alert">
    <Icon name={icons.door_open}/>
    <div>
      <p>{say(:heading)}</p>
      <ul>
        for id in @at_risk {
          sponsor = state.dance.sponsors[id]
          <li>
            <strong class="name" translate="no">{reader.name(sponsor)}</strong>" · {when(sponsor)}"
          </li>
        }
      </ul>
    </div>
    <button class="large" on.click={prompter.fill_pause()}>{say(:thank_now)}</button>
  </div>
}

fn when(sponsor: Sponsor) -> Text {
  if sponsor.presence is :here and sponsor.leaves_at is some(time) {
    say(:leaves_at(reader.time(time)))
  } else {
    say(:leaving_now)
  }
}
