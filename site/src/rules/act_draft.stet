// What the fields of an act's form hold, and whether that's fit to save.
import ./program { Act, BreakCount, Minutes, minutes_needed }
import ./words { Words }

// The breaks are kept as they're typed, so that the form itself can say what's wrong with them.
pub data ActDraft { title: Words = Words {}, minutes: Minutes? = 20, breaks: Text = "0" }

// All of an act but its id, which the program gives it.
pub data ActPlan { title: Words, minutes: Minutes, breaks: BreakCount }
  where minutes >= minutes_needed(breaks)

pub type Flaw = incomplete | not_a_count | too_short_for(BreakCount)

pub fn ActDraft.new(act: Act) -> ActDraft {
  ActDraft { title: act.title, minutes: act.minutes, breaks: "{act.breaks}" }
}

pub fn ActDraft.plan(self) -> ActPlan {
  if @title.is_blank() { fail Flaw.incomplete }
  minutes = @minutes else fail Flaw.incomplete
  breaks = @break_count() else fail Flaw.not_a_count
  if minutes < minutes_needed(breaks) { fail Flaw.too_short_for(breaks) }
  ActPlan { title: @title, minutes, breaks }
}

fn ActDraft.break_count(self) -> BreakCount? { BreakCount.of(try @breaks.trim().to_int()) }
