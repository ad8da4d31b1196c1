// Keeps the dance in the browser. The slot has a file to itself, so that no change can go around
// the claims here.
import storage
import ./rules/losses { Loss, drops_only }
import ./state { Saved, blank }

// The area :unsent outlasts a crash. Losing the last card would get its families thanked twice.
live saved = storage.slot("dance", blank(), area: :unsent)

pub live value = @saved.value
pub live is_unreadable = @saved.is_unreadable

pub fn change<R: Owned, E>(make_change: pure fn(edit Saved) -> R fails E) -> R fails E {
  @saved.change(it => keeping_all(edit it, make_change))
}

// For a change that the host has been asked about. Its closure returns what she agreed to lose.
pub fn drop<E>(make_change: pure fn(edit Saved) -> Loss fails E) -> ignorable Loss fails E {
  @saved.change(it => keeping_the_rest(edit it, make_change))
}

// These two are proved for each closure that's passed to them, whatever the dance.
fn keeping_all<R: Owned, E>(edit it: Saved, make_change: pure fn(edit Saved) -> R fails E) -> R
    fails E {
  claim drops_only(:nothing, old it.dance, it.dance)

  make_change(edit it)
}

fn keeping_the_rest<E>(edit it: Saved, make_change: pure fn(edit Saved) -> Loss fails E) -> Loss
    fails E {
  claim drops_only(if succeeds { result } else { :nothing }, old it.dance, it.dance)

  make_change(edit it)
}

// A slot sets aside any text that it couldn't read in full, which may have a name that's now
// withheld.
pub fn drop_old_copies() {
  for key in ["dance.unread", "dance.replaced"] { _ = Storage.set(:unsent, key, none) }
}
