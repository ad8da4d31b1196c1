// The bar along the top of every screen.
import icons { Icon }
import json { Json }
import messages
import widgets/tabs
import ./dance_menu { DanceMenu }
import ./reader

table Say  | text: Literal? {
  tagline  | `The host's thank-you cards`
  screens  | `Screens`
  program  | `Program`
  sponsors | `Padrinos`
  tonight  | `Tonight`
}

Say is translated

pub type Screen = program | sponsors | tonight
Screen is Json

pub view Masthead(screen: Screen, on.select: Screen) {
  <header class="masthead dark">
    <div class="bar">
      <hgroup><h1 lang="es">"¡Gracias, padrinos!"</h1><p>{say(:tagline)}</p></hgroup>
      <tabs.Tabs
        id="screens"
        aria-label={say(:screens)}
        items={Screen.all}
        selected={screen}
        on.select={on.select(value)}
      >
        view label(item) {
          match item {
            :program => { <Icon name={icons.list_music}/> {say(:program)} }
            :sponsors => { <Icon name={icons.gift}/> {say(:sponsors)} }
            :tonight => { <Icon name={icons.mic_vocal}/> {say(:tonight)} }
          }
        }
      </tabs.Tabs>
      <LanguageLink/>
      <DanceMenu/>
    </div>
  </header>
}

// A host of plain files can't choose a language, so each link names its document.
view LanguageLink() {
  match reader.language() {
    :english => <a class="button ghost" lang="es" href="index.es-MX.html?lang=es-MX">"Español"</a>
    :spanish => <a class="button ghost" lang="en" href="index.html?lang=en">"English"</a>
  }
}
