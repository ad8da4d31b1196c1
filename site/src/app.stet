import icons { Icon }
import messages
import site
import widgets/dialog
import widgets/tabs
import ./views/program_screen { ProgramScreen }
import ./views/sponsors_screen { SponsorsScreen }

// A hall seldom has a good signal, so the page opens without one.
const config = site.Config { base: "./", offline: site.Offline {} }

table Say  | text: Literal? {
  tagline  | `The host's thank-you cards`
  screens  | `Screens`
  program  | `Program`
  sponsors | `Padrinos`
}

Say is translated

type Screen = program | sponsors

view Page() {
  var screen = Screen.program

  <div>
    <header class="masthead dark">
      <div class="bar">
        <hgroup><h1 lang="es">"¡Gracias, padrinos!"</h1><p>{say(:tagline)}</p></hgroup>
        <tabs.Tabs
          id="screens"
          aria-label={say(:screens)}
          items={Screen.all}
          selected={@screen}
          on.select={@screen = value}
        >
          view label(item) {
            match item {
              :program => { <Icon name={icons.list_music}/> {say(:program)} }
              :sponsors => { <Icon name={icons.gift}/> {say(:sponsors)} }
            }
          }
        </tabs.Tabs>
      </div>
    </header>
    <main>
      <tabs.Panel id="screens">
        match @screen {
          :program => <ProgramScreen/>
          :sponsors => <SponsorsScreen/>
        }
      </tabs.Panel>
    </main>
    <dialog.ConfirmDialog/>
  </div>
}
