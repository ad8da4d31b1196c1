// A string of papel picado. Each padrino has a flag, which takes its color once they're thanked.
import messages
import ../state
import ./reader

table Say                            | text: Literal? {
  progress(thanked: Int, total: Int) | `Padrinos thanked: {thanked} of {total}`
}

Say is translated

const flags_for_show = 16

pub view Garland() {
  live total = state.dance.sponsors.size
  live thanked = @total - state.dance.unthanked().size

  <div class="garland">
    <div
      class="flags"
      aria-hidden="true"
      style.max-width="{5 * if @total == 0 { flags_for_show } else { @total }}rem"
    >
      if @total == 0 {
        for _ in 0..flags_for_show { <span class="flag lit"></span> }
      }
      for id, sponsor in state.dance.sponsors {
        <span
          class="flag"
          class.lit={state.dance.is_thanked(id)}
          data-tip={reader.name(sponsor)}
        ></span>
      }
    </div>
    if @total > 0 { <p role="status">{say(:progress(@thanked, @total))}</p> }
  </div>
}
