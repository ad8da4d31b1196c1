// A small dance that the tests of the rules share.
import ./evening { Evening }
import ./program { ActId }
import ./sponsors { Gift, Presence, Sponsor }
import ./words { Words }

pub const dinner = ActId(0)
pub const waltz = ActId(1)
pub const band = ActId(2)

// Dinner is at 7:00, the waltz at 8:00 and the band at 8:30.
pub fn three_acts() -> Evening {
  var dance = Evening()
  dance.add_act(Words("la cena", "dinner"), 60)
  dance.add_act(Words("el vals", "the waltz"), 30)
  dance.add_act(Words("la banda", "the band"), 90)
  dance
}

pub fn family(name: Str, act: ActId? = none, presence: Presence = :here) -> Sponsor {
  Sponsor { name, gifts: [Gift { what: Words("las flores", "the flowers"), act }], presence }
}
