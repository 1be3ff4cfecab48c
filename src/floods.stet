// Judges the volume of mail by the busiest day of the past year or so.
import time
import server/store
import ./names { Name }

// Volume is counted over this much time, so a flood can't hide in many small batches.
pub const window = 24h

// This is long enough to include last year's annual statements.
const history = 24h * 400

// One client can always get this many items in a day.
pub const client_floor = 5

// Whose mail is counted: one client's, or everyone's. No client has an empty name.
pub type Scope = Text
pub const everyone: Scope = ""

// Items count on the day that they were submitted, in UTC.
pub type Volumes { sent: store.Table<(Scope, time.Date), Int> = store.Table() }
pub Volumes is store.Tables

pub fn Volumes.new() -> Volumes { Volumes {} }

pub fn Volumes.record_sent(edit self, client: Name, submitted_at: Moment) {
  for scope in [everyone, client] {
    key = (scope, time.date(submitted_at))
    @sent.put(key, (@sent.get(key) else 0) + 1)
  }
}

// This leaves out the days that the window touches, or a flood would raise its own limit.
pub fn Volumes.busiest_day(self, scope: Scope, now: Moment) -> Int {
  (first, end) = (time.date(now - history), time.date(now - window))
  @sent.all().from((scope, first)).before((scope, end)).values().max() else 0
}

pub fn is_flood(recent: Int, busiest_day: Int, floor: Int) -> Bool {
  recent > floor and recent > 2 * busiest_day
}
