// A card as the host reads it, with Spanish first and English beside it.
import ../rules/script { Line }
import ../rules/words { Language }
import ./note { NoteLine }

pub view CardFace(lines: [Line]) {
  <div class="card-face">
    <section lang="es"><h3>"Español"</h3><Lines lines={lines} language={:spanish}/></section>
    <section lang="en"><h3>"English"</h3><Lines lines={lines} language={:english}/></section>
  </div>
}

view Lines(lines: [Line], language: Language) {
  for i, line in lines key i {
    text = line.in_language(language)
    match line {
      :speech(_) => <p class="speech">{text}</p>
      :gift(_) => <p class="lead">{text}</p>
      :name(_, note) => {
        <p class="name" translate="no">{text}</p>
        <NoteLine note={note}/>
      }
      :unnamed(_) => <p class="unnamed">{text}</p>
      :ending(_) => <p class="ending">{text}</p>
    }
  }
}
