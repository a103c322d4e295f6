// Decides when an isolation can be released.
import json { Json }
import sql { Row }
import ./access { PermitId }
import ./minutes { Minute }

// An open permit that depends on an isolation, and its planned end.
pub data Hold is Json, Row { permit_id: PermitId, ends_at: Minute }

// `held` supposes that each permit is closed at its planned end. Once one has missed that, no time
// can be given.
pub type Outlook = free | held(until: Minute) | overdue

pub fn outlook(holds: [Hold], now: Minute) -> Outlook {
  // No amount of waiting frees an isolation.
  claim (result is :free) == holds.is_empty()
  claim (result is :overdue) == any hold in holds { hold.ends_at <= now }

  // The time is neither too early for any permit, nor later than it has to be.
  claim if result is :held(until) {
    until > now
      and (every hold in holds { hold.ends_at <= until })
      and any hold in holds { hold.ends_at == until }
  }

  last = holds.max_by(hold => hold.ends_at) else return :free
  if holds.any(hold => hold.ends_at <= now) { :overdue } else { :held(last.ends_at) }
}
