// When a permit is approved.
import ./minutes { Minute, Period, covers }

// The periods are the one first requested, and then each extension.
pub data Term { periods: List<Period>, closed_at: Minute? }
  where not periods.is_empty() and is_in_order(periods)

fn is_in_order(periods: [Period]) -> Bool {
  every j in 0..periods.size {
    every i in 0..j { periods[i].ends_at <= periods[j].starts_at }
  }
}

pub fn Term.starts_at(self) -> Minute { @periods[0].starts_at }
pub fn Term.ends_at(self) -> Minute { @periods[@periods.size - 1].ends_at }

pub fn Term.approves(self, minute: Minute) -> Bool {
  if @closed_at is some(closed_at) and minute >= closed_at { return false }
  @periods.any(period => period.has(minute))
}

// An overdue permit is still open. Only a person closes one.
pub type Status = open | overdue | closed

pub fn Term.status(self, now: Minute) -> Status {
  claim (result is :closed) == (@closed_at is not none)
  claim (result is :overdue)
    == (@closed_at is none and every period in @periods { period.ends_at <= now })

  if @closed_at is not none { :closed } else if now >= @ends_at() { :overdue } else { :open }
}

// It has begun, isn't approved and isn't closed. But one that isn't overdue yet is taken to finish
// on time.
pub spec fn Term.overruns_in(self, minute: Minute, now: Minute) -> Bool {
  @starts_at() <= minute
    and not covers(@periods, minute)
    and not (@closed_at is some(closed_at) and closed_at <= minute)
    and not (@status(now) is :open and minute >= @ends_at())
}

pub fn Term.overruns(self, window: Period, now: Minute) -> List<Period> {
  claim every minute: Minute {
    covers(result, minute) == (window.has(minute) and @overruns_in(minute, now))
  }

  finished_at: Minute? = if @status(now) is :open { @ends_at() } else { @closed_at }
  under_way = window.part(@starts_at(), finished_at) else return []
  var gaps = List<Period>()
  for i, period in @periods {
    invariant every minute: Minute {
      covers(gaps, minute)
        == (under_way.has(minute)
          and not covers(@periods, minute)
          and (i == @periods.size or minute < @periods[i].starts_at))
    }

    next_starts_at = @periods.get(i + 1)?.starts_at
    if under_way.part(period.ends_at, next_starts_at) is some(gap) { gaps.push(gap) }
  }

  gaps
}

pub type Refusal = closed | in_the_past | ends_too_soon

// Returns the period that a new permit asks for. With no start, it begins now.
pub fn first_period(start: Minute?, ends_at: Minute, now: Minute) -> Period {
  claim succeeds == (now <= (start else now) < ends_at)
  claim if succeeds {
    result.starts_at == (start else now) and result.ends_at == ends_at
  }

  starts_at = start else now
  if starts_at < now { fail Refusal.in_the_past }
  if ends_at <= starts_at { fail Refusal.ends_too_soon }
  Period { starts_at, ends_at }
}

// Returns the period that an extension asks for. If the permit is overdue, the time since its end
// stays unapproved.
pub fn Term.extension(self, ends_at: Minute, now: Minute) -> Period {
  claim succeeds == (@closed_at is none and ends_at > now and ends_at > @ends_at())
  claim if succeeds {
    result.starts_at == max(@ends_at(), now) and result.ends_at == ends_at
  }

  // It can't cover up an overrun, or approve a minute twice.
  claim every minute: Minute {
    if succeeds and result.has(minute) { minute >= now and not @approves(minute) }
  }

  if @closed_at is not none { fail Refusal.closed }
  first_period(max(@ends_at(), now), ends_at, now)
}

// Closing or extending a permit changes nothing about an earlier minute, however much later it's
// read.
pub proof fn past_is_settled(
  before: Term,
  after: Term,
  minute: Minute,
  now: Minute,
  later: Minute,
) {
  require minute < now <= later
  require after.closed_at == before.closed_at
    or (before.closed_at is none and after.closed_at == some(now))
  require after.periods.size >= before.periods.size and every i, period in after.periods {
    if i < before.periods.size { period == before.periods[i] } else { period.starts_at >= now }
  }

  claim after.approves(minute) == before.approves(minute)
  claim after.overruns_in(minute, later) == before.overruns_in(minute, now)
}
