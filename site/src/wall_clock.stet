// The device's time of day, kept up to date.
import time
import ./rules/night { NightTime }

pub var shown = look()

pub fn look() -> NightTime {
  night.from_clock(time.time_of_day(Clock.now() + 1m * Window.utc_offset_minutes()))
}

task tick {
  loop {
    await sleep(10s)
    @shown = look()
  }
}
