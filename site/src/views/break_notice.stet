// Tells the host that a break is due, until she reads or skips it.
import icons { Icon }
import messages
import ../rules/departures
import ../rules/planner
import ../state
import ./prompter
import ./reader

table Say  | text: Literal? {
  heading  | `A break is due`
  read_now | `Read it now`
}

Say is translated

pub view BreakNotice() {
  due = departures.due_break(state.dance, state.now) else return

  <div class="notice break-notice" role="alert">
    <Icon name={icons.alarm_clock}/>
    <div><p>{say(:heading)}</p><strong>{reader.break_title(state.dance, due)}</strong></div>
    <button class="large" on.click={prompter.pick_up(planner.next_card(state.dance, state.now))}>
      {say(:read_now)}
    </button>
  </div>
}
