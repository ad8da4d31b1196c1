import messages
import site
import storage
import widgets/dialog
import widgets/tabs
import widgets/tooltips
import ./rules/evening { Evening }
import ./rules/planner
import ./rules/program { Program }
import ./rules/sample
import ./state
import ./store
import ./views/break_notice { BreakNotice }
import ./views/curtain { Curtain }
import ./views/garland { Garland }
import ./views/leaving_warning { LeavingWarning }
import ./views/masthead { Masthead, Screen }
import ./views/program_screen { ProgramScreen }
import ./views/prompter { Prompter }
import ./views/sponsors_screen { SponsorsScreen }
import ./views/tonight_screen { TonightScreen }
import ./views/welcome { Welcome }

// A hall seldom has a good signal, so the page opens without one.
const config = site.Config { base: "./", offline: site.Offline {} }

// The page asks before it forgets a sponsor, an act, or that someone was thanked. The first four
// name the rules' own methods, so they also cover any other way to those that's added later.
claim before Evening.take_back(_) { dialog.confirm returned true }
claim before Evening.restart(_) { dialog.confirm returned true }
claim before Evening.remove_sponsor(_, _) { dialog.confirm returned true }
claim before Program.remove(_, _) { dialog.confirm returned true }
claim before state.replace_all(_) { dialog.confirm returned true }
claim before state.open_copy(_, _) { dialog.confirm returned true }
claim before state.erase_sample() { dialog.confirm returned true }

// A change that drops anything has to go through `store.drop`, and there's no way around the store.
claim before store.drop(_) { dialog.confirm returned true }

claim never uses Storage.set except [
  store.change,
  store.drop,
  store.drop_old_copies,
  prompter.pick_up,
  prompter.put_down,
  show,
]

// Only the prompter's button counts a card as read. The other two work on a dance of their own.
claim never uses Evening.record except [prompter.finish, planner.forecast, sample.dance]
claim never uses state.record except [prompter.finish]

table Say      | text: Literal? {
  sample       | `This is a made-up dance, and its clock follows the program.`
  leave_sample | `Start my own`
  ask_to_leave | `Erase the sample, and any changes that you made to it?`
  erase_sample | `Erase the sample`
  unreadable   | `The dance that was saved here can't be read. If you have a copy, open it from the menu.`
}

Say is translated

live screen = storage.slot("screen", Screen.tonight, area: :session)

fn show(chosen: Screen) { @screen.set(chosen) }

view Page() {
  action leave_sample() {
    skip if running

    if await dialog.confirm(say(:ask_to_leave), accept: say(:erase_sample)) {
      state.erase_sample()
      show(:program)
    }
  }

  <div>
    <Masthead screen={@screen.value} on.select={show(value)}/>
    <Garland/>
    <main>
      if state.is_sample {
        <p class="sample-note muted">
          "{say(:sample)} "
          <button class="link" on.click={leave_sample()}>{say(:leave_sample)}</button>
        </p>
      }
      if state.is_unreadable {
        <p class="alert danger" role="alert">{say(:unreadable)}</p>
      }
      <div class="notices"><BreakNotice/><LeavingWarning/></div>
      <tabs.Panel id="screens">
        match @screen.value {
          :program => <ProgramScreen on.finish={show(:sponsors)}/>
          :sponsors => <SponsorsScreen on.finish={show(:tonight)}/>
          :tonight if state.dance.is_blank() => <Welcome on.plan={show(:program)}/>
          :tonight => <TonightScreen/>
        }
      </tabs.Panel>
    </main>
    <Curtain/>
    <Prompter/>
    <dialog.ConfirmDialog/>
    <tooltips.Tooltips/>
  </div>
}
