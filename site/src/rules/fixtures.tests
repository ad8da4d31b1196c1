// A small dance that the tests of the rules share.
import ./evening { Evening }
import ./night
import ./program { ActId }
import ./sponsors { Gift, Presence, Sponsor }
import ./words { Words }

pub const dinner = ActId(0)
pub const waltz = ActId(1)
pub const band = ActId(2)

// Dinner is at 7:00, the waltz at 8:00 and the band at 8:30.
pub fn three_acts() -> Evening {
  var dance = Evening()
  dance.add_act(Words("la cena", "dinner"), 60)
  dance.add_act(Words("el vals", "the waltz"), 30)
  dance.add_act(Words("la banda", "the band"), 90)
  dance
}

pub fn family(name: Str, act: ActId? = none, presence: Presence = :here) -> Sponsor {
  Sponsor { name, gifts: [Gift { what: Words("las flores", "the flowers"), act }], presence }
}

// The band plays from 7:00 to 10:00, with breaks at 7:45, 8:30 and 9:15. Its padrinos are P1, P2
// and so on, and all are in the hall.
pub fn bands_night(padrinos: Int = 20) -> Evening {
  var dance = Evening()
  act = dance.add_act(Words("La banda", "The band"), 180, breaks: 3)
  for n in 1..=padrinos { dance.add_sponsor(family("P{n}", act: act)) }
  dance
}

// The same, but the last of its padrinos leaves at 9:00, between the second break and the third.
pub fn bands_night_with_leaver(padrinos: Int = 20) -> Evening {
  var dance = bands_night(padrinos: padrinos - 1)
  leaver = family("P{padrinos}", act: dance.program.acts[0].id)
  dance.add_sponsor(Sponsor { ..leaver, leaves_at: night.at(21, 0) })
  dance
}

// A file for a night that has closed, with Ruiz on the first card, and Vega and Luna on the last.
pub const sound_backup = """
  \{"dance": \{
    "program": \{"next_id": 2, "acts": [
      \{"id": 0, "title": \{"spanish": "la cena"}, "minutes": 60},
      \{"id": 1, "title": \{"spanish": "el vals"}, "minutes": 30}
    ]},
    "next_id": 3,
    "sponsors": [[0, \{"name": "Ruiz"}], [1, \{"name": "Vega"}], [2, \{"name": "Luna"}]],
    "readings": [
      \{"card": \{"occasion": \{"before_act": 0}, "sponsors": [0]}, "at": 780},
      \{"card": \{"occasion": "closing", "sponsors": [1, 2]}, "at": 840}
    ]
  }}
  """
