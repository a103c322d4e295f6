// When a permit is approved.
import ./minutes { Minute, Period }

// The periods are the one first requested, and then each extension.
pub data Term { periods: List<Period>, closed_at: Minute? }
  where not periods.is_empty() and is_in_order(periods)

fn is_in_order(periods: [Period]) -> Bool {
  every i in 1..periods.size { periods[i - 1].ends_at <= periods[i].starts_at }
}

pub fn Term.starts_at(self) -> Minute { @periods[0].starts_at }
pub fn Term.ends_at(self) -> Minute { @periods[@periods.size - 1].ends_at }

// An overdue permit is still open. Only a person closes one.
pub type Status = open | overdue | closed

pub fn Term.status(self, now: Minute) -> Status {
  if @closed_at is not none { :closed } else if now >= @ends_at() { :overdue } else { :open }
}

pub type Refusal = closed | in_the_past | ends_too_soon

// Returns the period that a new permit asks for. With no start, it begins now.
pub fn first_period(start: Minute?, ends_at: Minute, now: Minute) -> Period {
  claim succeeds == (now <= (start else now) < ends_at)
  claim if succeeds {
    result.starts_at == (start else now) and result.ends_at == ends_at
  }

  starts_at = start else now
  if starts_at < now { fail Refusal.in_the_past }
  if ends_at <= starts_at { fail Refusal.ends_too_soon }
  Period { starts_at, ends_at }
}
