// Every change to the records is made by `save`.
import error
import server/marks
import server/rules
import ./hold_clock { HoldClock }
import ./state { database, State }

// When the disk or the memory is nearly full, routine changes are refused, which leaves room for
// urgent ones. Mail goes on leaving then, so a small change is urgent if it stops or delays an
// item, or if the sending or the holding clock can't go on without it. Anything else is routine.
pub type Urgency = routine | urgent

// Returns once the change is on disk. If it can't be saved, a recall may not be either, so the
// holding clock runs down unless a save is then seen to work.
pub fn save<T: Copy + Owned, E: Copy + Owned>(
  urgency: Urgency,
  apply: pure fn(edit State) -> T fails E allowing marks.InTx,
) -> T {
  claim if fails error.Error { HoldClock.doubt_saves called }

  database.change(rules.no_caller(), (state, tx) => {
    if urgency is :urgent { tx.allow_when_full() }
    apply(edit state)
  }) catch error.Error(failure) {
    HoldClock.doubt_saves()
    fail failure
  }
}
