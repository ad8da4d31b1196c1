// Covers the page for a moment, so that the second tap of a double tap lands on nothing. After a
// card, that tap could check a family in, and after a skip, it could skip the next break too.

// This lasts as long as the fade in curtain.css.
pub action lower() {
  restart if running

  await sleep(500ms)
}

pub view Curtain() {
  if lower.running { <div class="curtain"></div> }
}
