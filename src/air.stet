// Decides when an area's air is known to be safe.
//
// A test that's been voided no longer counts, but the past minutes that it made unusable stay lost.
// So each question has two answers. One `ignoring_losses` is as if the voided tests had never been
// recorded, which is what a retest goes by. One `counting_losses` is what a timeline shows.
import sql { Row }
import ./minute_sets { MinuteSet }
import ./minutes { Minute, Period, covers }

// An air test. One that failed has no expiry.
pub data Reading is Row {
  taken_at: Minute,
  expires_at: Minute?,
  recorded_at: Minute,
  voided_at: Minute? = none,
  // If it's voided, the first minute in which a newer test counted, as things stood then.
  replaced_at: Minute? = none,
} where taken_at <= recorded_at

// A failure counts from when it was taken, but a pass only from when it's recorded.
spec fn has_begun(reading: Reading, minute: Minute) -> Bool {
  reading.taken_at <= minute and (reading.expires_at is none or reading.recorded_at <= minute)
}

spec fn counts(reading: Reading, minute: Minute) -> Bool {
  reading.voided_at is none and has_begun(reading, minute)
}

// Some test counts, and the newest that does passed and hasn't expired. If several were taken in
// that minute, this has to be true of them all.
pub spec fn is_safe_ignoring_losses(readings: [Reading], minute: Minute) -> Bool {
  (any reading in readings { counts(reading, minute) }) and every reading in readings {
    if is_newest(reading, readings, minute) {
      reading.expires_at is some(expiry) and minute < expiry
    }
  }
}

spec fn is_newest(reading: Reading, readings: [Reading], minute: Minute) -> Bool {
  counts(reading, minute)
    and not any other in readings { counts(other, minute) and reading.taken_at < other.taken_at }
}

// The air is safe, and each test that this rests on was taken in a later minute than `since`.
pub spec fn is_cleared(readings: [Reading], since: Minute, minute: Minute) -> Bool {
  is_safe_ignoring_losses(readings, minute) and every reading in readings {
    if is_newest(reading, readings, minute) { since < reading.taken_at }
  }
}

pub type Verdict = safe | untested | failed | expired

// What each verdict means. Of tests in the same minute, a failure counts before an expiry.
pub spec fn is_verdict_ignoring_losses(
  readings: [Reading],
  minute: Minute,
  verdict: Verdict,
) -> Bool {
  match verdict {
    :safe => is_safe_ignoring_losses(readings, minute)
    :untested => not any reading in readings { counts(reading, minute) }
    :failed => has_failed(readings, minute)
    :expired => has_expired(readings, minute) and not has_failed(readings, minute)
  }
}

spec fn has_failed(readings: [Reading], minute: Minute) -> Bool {
  any reading in readings {
    is_newest(reading, readings, minute) and reading.expires_at is none
  }
}

spec fn has_expired(readings: [Reading], minute: Minute) -> Bool {
  any reading in readings {
    is_newest(reading, readings, minute) and reading.expires_at is some(expiry) and expiry <= minute
  }
}

// When this test was voided, the minute had gone by, and this was its newest test and had failed or
// expired. Such a minute stays unusable, whatever the other tests say.
spec fn has_cost(reading: Reading, minute: Minute) -> Bool {
  (reading.voided_at is some(voided_at) and minute < voided_at)
    and has_begun(reading, minute)
    and not (reading.replaced_at is some(replaced_at) and replaced_at <= minute)
    and not (reading.expires_at is some(expiry) and minute < expiry)
}

spec fn is_safe_counting_losses(readings: [Reading], minute: Minute) -> Bool {
  is_safe_ignoring_losses(readings, minute)
    and not any reading in readings { has_cost(reading, minute) }
}

// Unless it's voided, a failure stands until a later test passes, whatever passed before it.
pub proof fn failure_stands(readings: [Reading], failed: Reading, minute: Minute) {
  require readings.has(failed) and failed.expires_at is none and failed.taken_at <= minute
  require failed.voided_at is none
  claim if is_safe_ignoring_losses(readings, minute) {
    any retest in readings { failed.taken_at < retest.taken_at <= minute }
  }
}

// Recording a test clears no earlier minute, and a pass changes nothing about one.
pub proof fn past_is_not_cleared(
  readings: [Reading],
  late: Reading,
  minute: Minute,
  verdict: Verdict,
) {
  require minute < late.recorded_at
  claim if is_safe_ignoring_losses(readings + [late], minute) {
    is_safe_ignoring_losses(readings, minute)
  }

  claim if is_safe_counting_losses(readings + [late], minute) {
    is_safe_counting_losses(readings, minute)
  }

  claim if late.expires_at is not none {
    is_verdict_ignoring_losses(readings + [late], minute, verdict)
      == is_verdict_ignoring_losses(readings, minute, verdict)
  }
}

// Voiding a test is the same as never recording it, except that it clears no earlier minute.
pub proof fn voiding_clears_no_past(
  others: [Reading],
  mistake: Reading,
  replaced_at: Minute?,
  minute: Minute,
  now: Minute,
) {
  require mistake.voided_at is none
  require (replaced_at is some(at) and at <= minute)
    == any other in others { counts(other, minute) and mistake.taken_at < other.taken_at }
  claim is_safe_counting_losses(
    others + [Reading { ..mistake, voided_at: now, replaced_at }],
    minute,
  )
    == (is_safe_counting_losses(others, minute)
      and (now <= minute or is_safe_counting_losses(others + [mistake], minute)))
}

fn Reading.counts_from(self) -> Minute {
  if @expires_at is none { @taken_at } else { @recorded_at }
}

// Of the tests that count, the one with the highest rank decides. That's the last to be taken, and
// of several in that minute, the most cautious.
fn Reading.rank(self) -> (Int, Int) { (Int(@taken_at), @caution()) }

// The sooner a pass expires, the more cautious it is, so its expiry is negated. No expiry is
// negative, so that gives each pass 0 at most, and a failure's 1 is above them all.
fn Reading.caution(self) -> Int {
  if @expires_at is some(expiry) { -Int(expiry) } else { 1 }
}

fn Reading.lost_time(self) -> Period? {
  voided_at = try @voided_at
  starts_at = if @expires_at is some(expiry) { max(expiry, @recorded_at) } else { @taken_at }
  ends_at = min(voided_at, @replaced_at else voided_at)
  if starts_at < ends_at { Period { starts_at, ends_at } } else { none }
}

// One area's tests, sorted so that the last one to count by any minute is the one that decides it.
// Of those that are voided, it only has the minutes that they cost.
pub type Log {
  pub readonly readings: List<Reading>,
  lost_to_failure: MinuteSet,
  lost_to_expiry: MinuteSet,
}
  claim is_in_order(@readings)
  claim every reading in @readings { reading.voided_at is none }

// A Log no longer has the voided tests, so this goes by the minutes that it kept in their place.
// `Log.new` is proved to give the same answer as asking of all the readings.
pub spec fn Log.is_safe_counting_losses(self, minute: Minute) -> Bool {
  is_safe_ignoring_losses(@readings, minute)
    and not covers(@lost_to_failure.periods, minute)
    and not covers(@lost_to_expiry.periods, minute)
}

// A voided test only gives the reason for a minute that the others would call safe.
pub spec fn Log.is_verdict_counting_losses(self, minute: Minute, verdict: Verdict) -> Bool {
  if not is_safe_ignoring_losses(@readings, minute) {
    return is_verdict_ignoring_losses(@readings, minute, verdict)
  }

  if covers(@lost_to_failure.periods, minute) { return verdict is :failed }
  if covers(@lost_to_expiry.periods, minute) { verdict is :expired } else { verdict is :safe }
}

spec fn is_in_order(readings: [Reading]) -> Bool {
  every j in 0..readings.size {
    every i in 0..j {
      readings[i].rank() <= readings[j].rank()
        and readings[i].counts_from() <= readings[j].counts_from()
    }
  }
}

// This test is voided, or one of `kept` counts at least as early, and ranks at least as high.
spec fn is_covered(reading: Reading, kept: [Reading]) -> Bool {
  reading.voided_at is not none or any other in kept {
    other.voided_at is none
      and other.counts_from() <= reading.counts_from()
      and reading.rank() <= other.rank()
  }
}

proof fn covered_tests_add_nothing(kept: [Reading], readings: [Reading], minute: Minute) {
  require every reading in kept { readings.has(reading) }
  require every reading in readings { is_covered(reading, kept) }
  claim every verdict: Verdict {
    is_verdict_ignoring_losses(kept, minute, verdict)
      == is_verdict_ignoring_losses(readings, minute, verdict)
  }

  claim every since: Minute {
    is_cleared(kept, since, minute) == is_cleared(readings, since, minute)
  }

  prove every reading in kept {
    is_newest(reading, kept, minute) == is_newest(reading, readings, minute)
  }
}

pub fn Log.new(readings: [Reading]) -> Log {
  claim every minute: Minute {
    result.is_safe_counting_losses(minute) == is_safe_counting_losses(readings, minute)
  }

  claim are_lost_to(result.lost_to_failure, readings, passed: false)
  claim are_lost_to(result.lost_to_expiry, readings, passed: true)

  // Nobody is told that the air is safe on the strength of a voided pass.
  claim every minute: Minute {
    if is_safe_ignoring_losses(result.readings, minute) {
      any pass in readings {
        pass.voided_at is none
          and (pass.expires_at is some(expiry) and pass.recorded_at <= minute < expiry)
          and every other in readings {
            if other.voided_at is none and pass.taken_at <= other.taken_at <= minute {
              other.expires_at is not none
            }
          }
      }
    }
  }

  claim every minute: Minute {
    every verdict: Verdict {
      is_verdict_ignoring_losses(result.readings, minute, verdict)
        == is_verdict_ignoring_losses(readings, minute, verdict)
    }
  }

  claim every minute: Minute {
    every since: Minute {
      is_cleared(result.readings, since, minute) == is_cleared(readings, since, minute)
    }
  }

  // A test that's already outranked when it begins to count never decides anything.
  var deciding = List<Reading>()
  in_order = readings
    .filter(reading => reading.voided_at is none)
    .sorted_by(reading => reading.counts_from())
  for i, reading in in_order {
    invariant every kept in deciding { in_order[..i].has(kept) }
    invariant every seen in in_order[..i] { is_covered(seen, deciding) }

    if deciding.last() is some(last) and reading.rank() < last.rank() { continue }
    deciding.push(reading)
  }

  prove every minute: Minute {
    (every verdict: Verdict {
      is_verdict_ignoring_losses(deciding, minute, verdict)
        == is_verdict_ignoring_losses(readings, minute, verdict)
    })
      and every since: Minute {
        is_cleared(deciding, since, minute) == is_cleared(readings, since, minute)
      }
  } by {
    covered_tests_add_nothing(deciding, readings, minute)
  }

  Log {
    readings: deciding,
    lost_to_failure: lost_minutes(readings, passed: false),
    lost_to_expiry: lost_minutes(readings, passed: true),
  }
}

spec fn are_lost_to(lost: MinuteSet, readings: [Reading], passed: Bool) -> Bool {
  every minute: Minute {
    covers(lost.periods, minute) == any reading in readings {
      (reading.expires_at is not none) == passed and has_cost(reading, minute)
    }
  }
}

fn lost_minutes(readings: [Reading], passed: Bool) -> MinuteSet {
  claim are_lost_to(result, readings, passed)

  MinuteSet(readings.filter_map(reading => {
    if (reading.expires_at is not none) == passed { reading.lost_time() } else { none }
  }))
}

fn Log.count_by(self, minute: Minute) -> Int {
  claim 0 <= result <= @readings.size
  claim every i in 0..@readings.size { (i < result) == (@readings[i].counts_from() <= minute) }

  @readings.partition_point(reading => reading.counts_from() <= minute)
}

fn Log.verdict_ignoring_losses(self, minute: Minute) -> Verdict {
  claim (result is :safe) == is_safe_ignoring_losses(@readings, minute)
  claim every verdict: Verdict {
    (result == verdict) == is_verdict_ignoring_losses(@readings, minute, verdict)
  }

  counted = @count_by(minute)
  if counted == 0 { return :untested }
  expiry = @readings[counted - 1].expires_at else return :failed
  if minute < expiry { :safe } else { :expired }
}

pub fn Log.verdict_counting_losses(self, minute: Minute) -> Verdict {
  claim (result is :safe) == @is_safe_counting_losses(minute)
  claim every verdict: Verdict {
    (result == verdict) == @is_verdict_counting_losses(minute, verdict)
  }

  match @verdict_ignoring_losses(minute) {
    :safe if @lost_to_failure.has(minute) => :failed
    :safe if @lost_to_expiry.has(minute) => :expired
    verdict => verdict
  }
}

pub fn Log.has_passed_retest(self, since: Minute, minute: Minute) -> Bool {
  claim result == is_cleared(@readings, since, minute)

  // Work never restarts on a test from before it stopped, or after a failure that nothing follows.
  claim if result {
    any retest in @readings {
      since < retest.taken_at <= minute
        and (retest.expires_at is some(expiry) and minute < expiry)
        and every other in @readings {
          if retest.taken_at <= other.taken_at <= minute { other.expires_at is not none }
        }
    }
  }

  @verdict_ignoring_losses(minute) is :safe and since < @readings[@count_by(minute) - 1].taken_at
}

// Returns the next minute at which the verdict may change, or `limit` if that's sooner.
pub fn Log.next_change(self, minute: Minute, limit: Minute) -> Minute {
  require minute < limit
  claim minute < result <= limit
  claim every later: Minute {
    if minute <= later < result {
      @verdict_counting_losses(later) == @verdict_counting_losses(minute)
    }
  }

  var next = @lost_to_failure.next_change(minute, @lost_to_expiry.next_change(minute, limit))
  counted = @count_by(minute)
  if counted < @readings.size { next = min(@readings[counted].counts_from(), next) }
  if counted > 0 and @readings[counted - 1].expires_at is some(expiry) and expiry > minute {
    return min(expiry, next)
  }

  next
}
