// The service's time, which is counted in whole minutes.
import json { Json }
import sql { Row }
import time { Timestamp }
import server/db { Tx }
import server/row

// The last minute of the year 9999, after which RFC 3339 can't write a time.
const last_minute = 4_223_371_679

pub const minutes_per_day = 24 * 60

// Minutes since the start of 1970, in UTC. In JSON and SQL it's a timestamp.
pub type Minute = distinct Int where 0 <= Int(it) <= last_minute

pub Minute is Shown {
  fn text(self) -> Text { Timestamp.of(Moment.from_seconds(Int(self) * 60)).text() }
}

pub Minute is FromText {
  misfit = "must be a whole minute with an offset, such as 2027-03-01T09:30:00Z"

  fn read(text: Str) -> Minute? {
    timestamp = Timestamp.parse(text) catch _ { return none }
    (seconds, nanoseconds) = timestamp.to_parts()
    if seconds % 60 != 0 or nanoseconds != 0 { return none }
    Minute.of(seconds / 60)
  }
}

// Every copy of the server goes by the database's clock. SQL's `now()` is when the transaction
// began, which may be before a record that it can see was made.
pub fn now(edit tx: Tx) -> Minute {
  row.required(tx.one<Minute>("select date_trunc('minute', clock_timestamp())"))
}

// It includes its first minute but not its end, so one period may begin as another ends.
pub data Period is Json, Row { starts_at: Minute, ends_at: Minute } where starts_at < ends_at

pub fn Period.has(self, minute: Minute) -> Bool { @starts_at <= minute < @ends_at }

pub fn Period.overlaps(self, other: Period) -> Bool {
  claim result == any minute: Minute { @has(minute) and other.has(minute) }

  later_start = max(@starts_at, other.starts_at)
  @has(later_start) and other.has(later_start)
}

// Returns as much of the period as lies between two times, of which the second may never come.
pub fn Period.part(self, from: Minute, until: Minute?) -> Period? {
  starts_at = max(@starts_at, from)
  ends_at = min(@ends_at, until else @ends_at)
  if starts_at < ends_at { Period { starts_at, ends_at } } else { none }
}

pub spec fn covers(periods: [Period], minute: Minute) -> Bool {
  any period in periods { period.starts_at <= minute < period.ends_at }
}
