// The clock that holding periods run on. It counts only the time for which the daemon has been
// running, since nobody can recall an item while it's down. It never reads the date, so setting
// that has no effect on it.
import server/listener

// Milliseconds, added up over all of the daemon's runs.
pub type Uptime = Int

pub type HoldClock { saved: Uptime, started: MonotonicTime }

// Carries on from the last reading that was saved. Any time that the previous run counted after
// that is lost, which can only make a holding period longer.
pub fn HoldClock.resume(saved: Uptime) -> HoldClock {
  claim result.saved == saved and last Clock.monotonic returned time and result.started == time

  HoldClock { saved, started: Clock.monotonic() }
}

pub fn HoldClock.now(self) -> Uptime {
  claim never uses Clock except [Clock.monotonic]
  claim last Clock.monotonic returned time and result - @saved == (time - @started).ms()

  @saved + (Clock.monotonic() - @started).ms()
}

// Returns a reading that may be saved as time served. There's none once a shutdown has begun, since
// nobody can connect to recall an item then.
pub fn HoldClock.served(self) -> Uptime? {
  claim if result is some(reading) {
    last listener.is_stopping returned false and HoldClock.now returned reading
  }

  if listener.is_stopping() { none } else { @now() }
}
