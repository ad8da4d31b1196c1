// A card from when the host picks it up. If its words changed while she was reading, a name could
// count as thanked though she never said it.
import crc
import json { Json }
import ./evening { Card, Evening }
import ./notes { Note }
import ./script { Line, script, times_named }
import ./sponsors { SponsorId }

// This is saved, so it has a checksum of the words, and no name that might later be withheld.
pub type HeldCard { pub readonly card: Card, absent: List<SponsorId>, checksum: u32 }
pub HeldCard is Json

pub fn HeldCard.new(dance: Evening, card: Card) -> HeldCard {
  claim result.card == card

  absent = card.sponsors.filter(id => dance.sponsors[id].is_absent())
  HeldCard { card, absent, checksum: checksum_of(script(dance, card)) }
}

// The words that she picked up, or none if the dance has changed so that they no longer fit it.
pub fn HeldCard.lines(self, dance: Evening) -> List<Line>? {
  claim if result is some(lines) {
    dance.accepts(@card) and every name: Text {
      times_named(lines, name) == @card.sponsors.count(id => dance.sponsors[id].name == name)
    }
  }

  // Each name has the note that its padrino has now.
  claim if result is some(lines) {
    every name: Text {
      every note: Note? {
        lines.count_of(:name(name, note))
          == @card.sponsors.count(id => dance.sponsors[id].goes_by(name, note))
      }
    }
  }

  if not dance.accepts(@card) { return none }

  // A family that comes or goes keeps its place on the last card.
  var earlier = copy dance
  for id in @card.sponsors {
    earlier.mark(id, if @absent.has(id) { :gone } else { :here })
  }

  lines = script(earlier, @card)
  if checksum_of(lines) == @checksum { lines } else { none }
}

// Notes are left out. A new one would otherwise spoil the card, and get its names read twice.
fn checksum_of(lines: [Line]) -> u32 {
  texts = lines.map(line => (line.in_language(:spanish), line.in_language(:english)))
  crc.crc32(0, json.encode(texts))
}
