// What can be done to the dance as a whole.
import icons { Icon }
import messages
import widgets/dialog
import widgets/menus
import ../state
import ./backup_dialog { BackupDialog }

table Say         | text: Literal? {
  more            | `More`
  back_up         | `Back up, or move to another device`
  restart         | `Start the night over`
  ask_to_restart  | `Start the night over?`
  restarting      | `The program and the padrinos stay. Arrivals and thanks are forgotten, as after a rehearsal.`
  confirm_restart | `Start over`
  erase           | `Erase this dance`
  ask_to_erase    | `Erase the program, the padrinos and every card?`
  confirm_erase   | `Erase everything`
}

Say is translated

pub view DanceMenu() {
  var shows_backup = false

  <menus.Menu class="ghost icon" aria-label={say(:more)}>
    view label() { <Icon name={icons.ellipsis_vertical}/> }
    <menus.MenuItem on.click={@shows_backup = true}>{say(:back_up)}</menus.MenuItem>
    <menus.MenuItem on.click={ask_to_restart()}>{say(:restart)}</menus.MenuItem>
    <menus.MenuItem on.click={ask_to_erase()}>{say(:erase)}</menus.MenuItem>
  </menus.Menu>
  if @shows_backup { <BackupDialog on.close={@shows_backup = false}/> }
}

action ask_to_restart() {
  skip if running

  if await dialog.confirm(
    say(:ask_to_restart),
    detail: say(:restarting),
    accept: say(:confirm_restart),
    is_destructive: true,
  ) {
    state.restart()
  }
}

action ask_to_erase() {
  skip if running

  if await dialog.confirm(say(:ask_to_erase), accept: say(:confirm_erase), is_destructive: true) {
    state.replace_all(state.blank())
  }
}
