// Every change to the records is made by `save`. A request calls it directly, unless it starts a
// wait on the holding clock, as a submission or a postponement does. Then it calls `save_wait`.
import error
import server/marks
import server/rules
import ./hold_clock { HoldClock, Uptime }
import ./state { database, State }

// When the disk or the memory is nearly full, routine changes are refused, which leaves room for
// urgent ones. Mail goes on leaving then, so a small change is urgent if it stops or delays an
// item, or if the sending or the holding clock can't go on without it. Anything else is routine.
pub type Urgency = routine | urgent

// Returns once the change is on disk. If it can't be saved, a recall may not be either, so the
// holding clock runs down unless a save is then seen to work.
pub fn save<T: Copy + Owned, E: Copy + Owned>(
  urgency: Urgency,
  apply: pure fn(edit State) -> T fails E allowing marks.InTx,
) -> T {
  claim if fails error.Error { HoldClock.doubt_saves called }

  database.change(rules.no_caller(), (state, tx) => {
    if urgency is :urgent { tx.allow_when_full() }
    apply(edit state)
  }) catch error.Error(failure) {
    HoldClock.doubt_saves()
    fail failure
  }
}

// Saves a change that starts a wait. That takes two readings of the clock, since one mustn't be too
// late and the other mustn't be too early:
// - `served`, from `hold_clock.served`, is saved as time that has passed. The saved clock may be
//   far behind, and a restart would add all of that to the wait. It's read when the request
//   arrives, because no time from after the start of a shutdown may be saved.
// - `apply` is given the time at which the wait starts. That's read inside the change, so that time
//   spent uploading, or waiting for other changes, doesn't count as held.
pub fn save_wait<T: Copy + Owned, E: Copy + Owned>(
  urgency: Urgency,
  served: Uptime,
  apply: pure fn(edit State, Uptime) -> T fails E uses nothing,
) -> T {
  clock = HoldClock.forecast()
  save(urgency, state => {
    state.advance_to(served)
    apply(edit state, clock.now())
  })
}
