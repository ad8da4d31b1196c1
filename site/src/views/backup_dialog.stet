// There's no server, so a file carries the dance from a laptop to a phone.
import browser
import icons { Icon }
import json
import messages
import uploads
import widgets/dialog
import ../state { Saved }

table Say         | text: Literal? {
  heading         | `Back up, or move to another device`
  lead            | `The dance is kept only in this browser. To take it elsewhere, download a copy and open it there.`
  download        | `Download a copy`
  open            | `Open a copy`
  close           | `Close`
  unreadable      | `That file isn't a dance from this page. Nothing was changed.`
  ask_to_replace  | `Replace the dance on this device with the one in the file?`
  confirm_replace | `Replace it`
}

Say is translated

pub view BackupDialog(on.close) {
  var was_unreadable = false

  action open(file: File) {
    skip if running

    found = json.try_decode<Saved>((await Files.read_text(file)) else "")
    @was_unreadable = found is none
    backup = found else return
    if await dialog.confirm(
      say(:ask_to_replace),
      accept: say(:confirm_replace),
      is_destructive: true,
    ) {
      state.replace_all(backup)
      await on.close()
    }
  }

  <dialog.Dialog aria-label={say(:heading)} on.close={on.close()}>
    <div class="stack">
      <h2>{say(:heading)}</h2>
      <p>{say(:lead)}</p>
      if @was_unreadable {
        <p class="alert danger" role="alert">{say(:unreadable)}</p>
      }
      <div class="row">
        <button class="primary" on.click={Files.download(File([state.backup()], "padrinos.json"))}>
          <Icon name={icons.download}/>{say(:download)}
        </button>
        <uploads.FileButton
          accept=".json"
          multiple={false}
          on.files={for file in value { open(file) }}
        >
          <Icon name={icons.folder_open}/>{say(:open)}
        </uploads.FileButton>
      </div>
    </div>
    <footer><button class="ghost" on.click={on.close()}>{say(:close)}</button></footer>
  </dialog.Dialog>
}
