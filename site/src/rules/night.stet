// A dance runs past midnight, so its day turns over at six in the morning. That makes 1:00 a.m.
// later than 11:00 p.m.
import time { TimeOfDay }

const minutes_a_day = 24 * 60
const dawn = 6 * 60

// Minutes since six in the morning.
pub type NightTime = Int where 0 <= it < minutes_a_day

pub fn at(hour: time.Hour, minute: time.MinuteOrSecond) -> NightTime {
  claim result == minute + 60 * if hour >= 6 { hour - 6 } else { hour + 18 }

  (hour * 60 + minute - dawn).floor_mod(minutes_a_day)
}

// No dance goes on past dawn, so this stops there.
pub fn later(start: NightTime, minutes: Size) -> NightTime {
  claim result == min(start + minutes, at(5, 59))

  min(start + minutes, minutes_a_day - 1)
}

pub fn from_clock(clock: TimeOfDay) -> NightTime { at(clock.hour, clock.minute) }

pub fn to_clock(minutes: NightTime) -> TimeOfDay {
  since_midnight = (minutes + dawn).floor_mod(minutes_a_day)
  TimeOfDay { hour: since_midnight / 60, minute: since_midnight % 60, second: 0, ms: 0 }
}

pub proof fn reads_back(minutes: NightTime) { claim from_clock(to_clock(minutes)) == minutes }

expect at(19, 0) < at(23, 59) < at(0, 0) < at(5, 59)
expect at(0, 10) - at(23, 50) == 20
expect to_clock(later(at(23, 30), 45)) == TimeOfDay.of(0, 15, 0)
