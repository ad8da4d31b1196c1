// The device's time of day, kept up to date.
import time
import ./rules/night { NightTime }

pub var shown = look()

pub fn look() -> NightTime {
  night.from_clock(time.time_of_day(Clock.now() + 1m * Window.utc_offset_minutes()))
}

task tick {
  loop {
    // A tick falls on each minute, so that a break is announced as its time comes.
    await sleep(10s - Duration.from_ms(Clock.now().ms().floor_mod(10_000)))
    @shown = look()
  }
}
