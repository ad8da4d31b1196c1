import messages
import site
import widgets/dialog
import ./views/program_screen { ProgramScreen }

// A hall seldom has a good signal, so the page opens without one.
const config = site.Config { base: "./", offline: site.Offline {} }

table Say | text: Literal? {
  tagline | `The host's thank-you cards`
}

Say is translated

view Page() {
  <div>
    <header class="masthead dark">
      <div class="bar">
        <hgroup><h1 lang="es">"¡Gracias, padrinos!"</h1><p>{say(:tagline)}</p></hgroup>
      </div>
    </header>
    <main><ProgramScreen/></main>
    <dialog.ConfirmDialog/>
  </div>
}
