// The clock that holding periods run on. It leaves out the time in which nobody can recall an item,
// because the daemon is down, is suspended or can't save. It never reads the date, so setting that
// has no effect on it.
//
// - While the daemon runs, the time is counted by a Stopwatch, which stops unless it's kept wound.
// - The records hold an earlier reading, `State.uptime`, from which the next run carries on. `run`
//   saves one regularly, and so does each change that starts a wait, or that starts or ends a send.
// - Any save that fails puts saves in doubt, which stops the winding until the time has been saved.
import tasks
import server/listener
import server/saved_state
import ./saving { save }
import ./shutdown
import ./state { database, State }

// Milliseconds, added up over all of the daemon's runs.
pub type Uptime = Int

// The clock has to be kept wound, and runs down this long after it last was. Nothing winds it while
// the daemon is suspended, or while saves are in doubt.
const run_time = 1500ms
const winding_interval = 500ms

// While any item has time left, the clock is saved this often. A restart adds the downtime to each
// wait, and also the time since the last save. That can be longer than this just after an item with
// an unreadable document is put off, since that starts a wait without saving the clock.
const save_interval = 10s

// How often to see whether a save is due, and so how often one is tried while saves are in doubt.
const save_check_interval = 1s

pub shared port HoldClock = Stopwatch {
  now,
  forecast,
  wind,
  doubts_saves,
  doubt_saves,
  trust_saves,
}

pub type Stopwatch { counted: Duration, wound_at: MonotonicTime, is_in_doubt: Bool = false }
  // Nothing makes it jump.
  claim every method {
    (@counted, @wound_at) == (old @counted, old @wound_at)
      or @counted == (old self).counted_by(@wound_at)
  }
  // It runs down after a failed save, however many follow.
  claim every method except [trust_saves] {
    if old @is_in_doubt { self == old self }
  }

// Carries on from the last reading that was saved. Any time that the previous run counted after
// that is lost, which can only make a holding period longer.
pub fn Stopwatch.resume(saved: Uptime) -> Stopwatch {
  claim result.counted == Duration.from_ms(saved)
  claim last Clock.monotonic returned time and result.wound_at == time

  Stopwatch { counted: Duration.from_ms(saved), wound_at: Clock.monotonic() }
}

fn Stopwatch.now(self) -> Uptime {
  claim never uses Clock except [Clock.monotonic]
  claim last Clock.monotonic returned time and result == @counted_by(time).ms()

  @counted_by(Clock.monotonic()).ms()
}

fn Stopwatch.counted_by(self, time: MonotonicTime) -> Duration {
  // It never runs fast, or for over 2 seconds without being wound.
  claim result <= @counted + min(time - @wound_at, 2s)

  // It loses no time if it's wound at least once a second.
  claim if time - @wound_at <= 1s { result == @counted + (time - @wound_at) }

  @counted + min(time - @wound_at, run_time)
}

fn Stopwatch.wind(edit self) {
  claim never uses Clock except [Clock.monotonic]
  claim @is_in_doubt or (last Clock.monotonic returned present and @wound_at == present)

  if @is_in_doubt { return }
  time = Clock.monotonic()
  @counted = @counted_by(time)
  @wound_at = time
}

fn Stopwatch.doubts_saves(self) -> Bool { @is_in_doubt }

fn Stopwatch.doubt_saves(edit self) {
  claim @is_in_doubt

  @wind()
  @is_in_doubt = true
}

fn Stopwatch.trust_saves(edit self) {
  @is_in_doubt = false
  @wind()
}

// ## Keeping it going

// Runs until the task is canceled.
pub fn run() { tasks.all(() => keep_wound(), () => keep_saved()) }

fn keep_wound() {
  while tasks.sleep(winding_interval) is :woke { HoldClock.wind() }
}

// Saving the time is also how the daemon finds out whether a recall could be saved again.
fn keep_saved() {
  claim before HoldClock.trust_saves() { last save_time returned _ }

  while tasks.sleep(save_check_interval) is :woke {
    now = served() else return
    is_behind = now - database.state().uptime >= (save_interval - save_check_interval).ms()
    is_due = HoldClock.doubts_saves() or (is_behind and database.state().has_unexpired_hold())
    if not is_due { continue }
    save_time(now) catch e {
      Log.line("can't save the time, so holding periods stand still: {e}")
      continue
    }

    HoldClock.trust_saves()
  }
}

fn save_time(now: Uptime) {
  claim if succeeds {
    saved_state.Database.change returned _ and State.save_time returned _
  }

  save(:urgent, state => state.save_time(now))
}

// ## Readings for changes to the records

// Returns a reading that may be saved as time served. There's none once a shutdown has begun, since
// nobody can connect to recall an item then.
pub fn served() -> Uptime? {
  claim if result is some(reading) {
    last listener.is_stopping returned false and HoldClock.now returned reading
  }

  if shutdown.has_begun() { none } else { HoldClock.now() }
}

// A change to the records can't call a port, so it's given one of these in place of the clock.
pub type Forecast { counted: Duration, made_at: MonotonicTime }

fn Stopwatch.forecast(self) -> Forecast {
  claim last Clock.monotonic returned time
    and (result.counted, result.made_at) == (@counted_by(time), time)

  time = Clock.monotonic()
  Forecast { counted: @counted_by(time), made_at: time }
}

// What the clock reads if it has run ever since. It can't be further on.
pub fn Forecast.now(self) -> Uptime {
  claim never uses Clock except [Clock.monotonic]
  claim last Clock.monotonic returned time and result == (@counted + (time - @made_at)).ms()

  (@counted + (Clock.monotonic() - @made_at)).ms()
}

// This call has got that reading from a forecast of its own.
pub spec fn reads_afresh(reading: Int) -> Bool {
  any Forecast.now(clock) returned now { now == reading and HoldClock.forecast returned clock }
}
