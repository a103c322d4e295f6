// Decides when an area's air is known to be safe.
import sql { Row }
import ./minutes { Minute }

// An air test. One that failed has no expiry.
pub data Reading is Row { taken_at: Minute, expires_at: Minute? }

// The air has been tested, and the newest test passed and hasn't expired. If several were taken in
// that minute, this has to be true of them all.
pub spec fn is_safe(readings: [Reading], minute: Minute) -> Bool {
  (any reading in readings { reading.taken_at <= minute }) and every reading in readings {
    if is_newest(reading, readings, minute) {
      reading.expires_at is some(expiry) and minute < expiry
    }
  }
}

spec fn is_newest(reading: Reading, readings: [Reading], minute: Minute) -> Bool {
  reading.taken_at <= minute
    and not any other in readings { reading.taken_at < other.taken_at <= minute }
}

pub type Verdict = safe | untested | failed | expired

// What each verdict means. Of tests in the same minute, a failure counts before an expiry.
pub spec fn deserves(readings: [Reading], minute: Minute, verdict: Verdict) -> Bool {
  match verdict {
    :safe => is_safe(readings, minute)
    :untested => not any reading in readings { reading.taken_at <= minute }
    :failed => has_failed(readings, minute)
    :expired => has_expired(readings, minute) and not has_failed(readings, minute)
  }
}

spec fn has_failed(readings: [Reading], minute: Minute) -> Bool {
  any reading in readings {
    is_newest(reading, readings, minute) and reading.expires_at is none
  }
}

spec fn has_expired(readings: [Reading], minute: Minute) -> Bool {
  any reading in readings {
    is_newest(reading, readings, minute) and reading.expires_at is some(expiry) and expiry <= minute
  }
}

// A test that has failed stands until a later one passes, whatever passed before it.
pub proof fn failure_stands(readings: [Reading], failed: Reading, minute: Minute) {
  require readings.has(failed) and failed.expires_at is none and failed.taken_at <= minute
  claim if is_safe(readings, minute) {
    any retest in readings { failed.taken_at < retest.taken_at <= minute }
  }
}

// Among tests of the same minute, the most cautious has the highest rank.
fn Reading.rank(self) -> (Int, Int) {
  (Int(@taken_at), if @expires_at is some(expiry) { -Int(expiry) } else { 1 })
}

// One area's tests, sorted so that the last one taken by any minute is the one that decides it.
pub type Log { pub readonly readings: List<Reading> }
  claim every j in 0..@readings.size {
    every i in 0..j { @readings[i].rank() <= @readings[j].rank() }
  }

pub fn Log.new(readings: [Reading]) -> Log {
  claim every minute: Minute {
    every verdict: Verdict {
      deserves(result.readings, minute, verdict) == deserves(readings, minute, verdict)
    }
  }

  Log { readings: readings.sorted_by(reading => reading.rank()) }
}

fn Log.count_taken_by(self, minute: Minute) -> Int {
  claim 0 <= result <= @readings.size
  claim every i in 0..@readings.size { (i < result) == (@readings[i].taken_at <= minute) }

  @readings.partition_point(reading => reading.taken_at <= minute)
}

pub fn Log.verdict(self, minute: Minute) -> Verdict {
  claim (result is :safe) == is_safe(@readings, minute)
  claim every verdict: Verdict { (result == verdict) == deserves(@readings, minute, verdict) }

  taken = @count_taken_by(minute)
  if taken == 0 { return :untested }
  expiry = @readings[taken - 1].expires_at else return :failed
  if minute < expiry { :safe } else { :expired }
}

// Returns the next minute at which the verdict may change, or `limit` if that's sooner.
pub fn Log.next_change(self, minute: Minute, limit: Minute) -> Minute {
  require minute < limit
  claim minute < result <= limit
  claim every later: Minute {
    if minute <= later < result { @verdict(later) == @verdict(minute) }
  }

  taken = @count_taken_by(minute)
  next_test = if taken < @readings.size { min(@readings[taken].taken_at, limit) } else { limit }
  if taken > 0 and @readings[taken - 1].expires_at is some(expiry) and expiry > minute {
    return min(expiry, next_test)
  }

  next_test
}
