// The player's local date.
import time { Date }
import ./presence

pub var date = local_date()

// A timer can be late, as when a laptop has slept. So whatever acts on the date calls this first.
pub fn catch_up() { @date = local_date() }

fn local_date() -> Date { time.date(Clock.now() + 1m * Window.utc_offset_minutes()) }

// Midnight is on the minute in every zone. One long sleep would miss a change of clock or of zone.
task follow_clock {
  loop {
    await sleep(Duration.from_ms(60_000 - Clock.now().ms().floor_mod(60_000)))
    catch_up()
  }
}

task catch_up_on_return {
  loop {
    await presence.wait_for_return()
    catch_up()
  }
}
