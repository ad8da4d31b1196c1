// What a change may drop from the dance.
import ./evening { Evening }
import ./program { ActId }
import ./sponsors { SponsorId }

pub type Loss = nothing | sponsor(SponsorId) | act(ActId) | latest_card | every_card | everything

pub spec fn drops_only(loss: Loss, was: Evening, now: Evening) -> Bool {
  loss is :everything
    or (keeps_sponsors(loss, was, now)
      and keeps_acts(loss, was, now)
      and keeps_cards(loss, was, now))
}

spec fn keeps_sponsors(loss: Loss, was: Evening, now: Evening) -> Bool {
  every id, _ in was.sponsors { now.sponsors.has(id) or loss == :sponsor(id) }
}

spec fn keeps_acts(loss: Loss, was: Evening, now: Evening) -> Bool {
  every act in was.program.acts {
    loss == :act(act.id) or any kept in now.program.acts { kept.id == act.id }
  }
}

spec fn keeps_cards(loss: Loss, was: Evening, now: Evening) -> Bool {
  loss is :every_card or every i in 0..was.readings.size {
    now.readings.get(i) == was.readings[i] or (loss is :latest_card and i == was.readings.size - 1)
  }
}
