// There's no server, so a file carries the dance from a laptop to a phone.
import browser
import icons { Icon }
import json
import messages
import uploads
import widgets/dialog
import ../rules/stakes { Stakes }
import ../state { Saved }

table Say         | text: Literal? {
  heading         | `Back up, or move to another device`
  lead            | `The dance is kept only in this browser. To take it elsewhere, download a copy and open it there.`
  download        | `Download a copy`
  open            | `Open a copy`
  close           | `Close`
  unreadable      | `That file isn't a dance from this page. Nothing was changed.`
  ask_to_replace  | `Replace the dance on this device with the one in the file?`
  names_return    | `An older copy may still have the name of a donor who's now anonymous.`
  thanks_return   | `Families thanked since the copy was made will come up again.`
  confirm_replace | `Replace it`
}

Say is translated

fn warning(at_stake: Stakes) -> Text {
  var sentences = List<Text>()
  if at_stake.withheld_names { sentences.push(say(:names_return)) }
  if at_stake.thanks { sentences.push(say(:thanks_return)) }
  sentences.join(" ")
}

pub view BackupDialog(on.close) {
  var was_unreadable = false

  action open(file: File) {
    skip if running

    found = json.try_decode<Saved>((await Files.read_text(file)) else "")
    @was_unreadable = found is none
    backup = found else return

    // She's asked again if another warning has become due by the time that she answers.
    loop {
      at_stake = stakes.of(state.dance)
      is_agreed = await dialog.confirm(
        say(:ask_to_replace),
        detail: warning(at_stake),
        accept: say(:confirm_replace),
        is_destructive: true,
      )
      if not is_agreed { return }
      if state.open_copy(backup, at_stake) { break }
    }

    await on.close()
  }

  <dialog.Dialog aria-label={say(:heading)} on.close={on.close()}>
    <div class="stack">
      <h2>{say(:heading)}</h2>
      <p>{say(:lead)}</p>
      if @was_unreadable {
        <p class="alert danger" role="alert">{say(:unreadable)}</p>
      }
      <div class="row">
        <button class="primary" on.click={Files.download(File([state.backup()], "padrinos.json"))}>
          <Icon name={icons.download}/>{say(:download)}
        </button>
        <uploads.FileButton
          accept=".json"
          multiple={false}
          on.files={for file in value { open(file) }}
        >
          <Icon name={icons.folder_open}/>{say(:open)}
        </uploads.FileButton>
      </div>
    </div>
    <footer><button class="ghost" on.click={on.close()}>{say(:close)}</button></footer>
  </dialog.Dialog>
}
