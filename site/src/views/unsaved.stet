// Guards what has been typed into a form and not yet saved. It isn't stored, since it may have a
// name that's about to be withheld.
import messages
import router

table Say  | text: Literal? {
  question | `Leave without saving what you typed?`
}

Say is translated

// Await this in a task that runs while there's something to lose.
pub fn ask_before_leaving() { await router.ask_before_leaving(say(:question)) }
