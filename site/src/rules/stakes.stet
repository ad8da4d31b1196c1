// What opening an older copy of a dance could undo.
import ./evening { Evening }

pub data Stakes { withheld_names: Bool, thanks: Bool }

pub fn of(dance: Evening) -> Stakes {
  Stakes {
    withheld_names: dance.sponsors.any((_, sponsor) => sponsor.name is none),
    thanks: not dance.readings.is_empty(),
  }
}

pub fn Stakes.covers(self, other: Stakes) -> Bool {
  (@withheld_names or not other.withheld_names) and (@thanks or not other.thanks)
}
