// Decides when a job has to wait for an incompatible one nearby that has overrun.
import sql { Row }
import ./access { AreaId, KindId, PermitId }
import ./clashes { Job }
import ./minute_sets { MinuteSet }
import ./minutes { Minute, Period, covers }
import ./terms { Term }

// One time that a rule was in force.
pub data Tenure is Row { added_at: Minute, deleted_at: Minute? }

spec fn is_in_force(rule: [Tenure], minute: Minute) -> Bool {
  any tenure in rule {
    tenure.added_at <= minute
      and not (tenure.deleted_at is some(deleted_at) and deleted_at <= minute)
  }
}

// Adding or deleting a rule changes nothing about an earlier minute.
pub proof fn past_is_settled(rule: [Tenure], added_at: Minute, minute: Minute, now: Minute) {
  require minute < now
  claim is_in_force(rule + [Tenure { added_at: now, deleted_at: none }], minute)
    == is_in_force(rule, minute)
  claim is_in_force(rule + [Tenure { added_at, deleted_at: now }], minute)
    == is_in_force(rule + [Tenure { added_at, deleted_at: none }], minute)
}

fn while_in_force(rule: [Tenure], window: Period) -> List<Period> {
  claim every minute: Minute {
    covers(result, minute) == (window.has(minute) and is_in_force(rule, minute))
  }

  rule.filter_map(tenure => window.part(tenure.added_at, tenure.deleted_at))
}

// The rules, past and present. Each pair has its lower id first.
pub data History {
  adjacent_areas: Map<(AreaId, AreaId), List<Tenure>>,
  incompatible_kinds: Map<(KindId, KindId), List<Tenure>>,
}

fn History.adjacency(self, a: Job, b: Job) -> [Tenure] {
  @adjacent_areas.get((min(a.area_id, b.area_id), max(a.area_id, b.area_id))) else []
}

fn History.incompatibility(self, a: Job, b: Job) -> [Tenure] {
  @incompatible_kinds.get((min(a.kind_id, b.kind_id), max(a.kind_id, b.kind_id))) else []
}

spec fn History.keeps_apart(self, a: Job, b: Job, minute: Minute) -> Bool {
  is_in_force(@incompatibility(a, b), minute)
    and (a.area_id == b.area_id or is_in_force(@adjacency(a, b), minute))
}

fn History.while_kept_apart(self, a: Job, b: Job, window: Period) -> List<Period> {
  claim every minute: Minute {
    covers(result, minute) == (window.has(minute) and @keeps_apart(a, b, minute))
  }

  incompatible = while_in_force(@incompatibility(a, b), window)
  if a.area_id == b.area_id { return incompatible }
  incompatible.flat_map(part => while_in_force(@adjacency(a, b), part))
}

pub data Neighbor { permit_id: PermitId, job: Job, term: Term }

spec fn Neighbor.holds_up(self, job: Job, rules: History, minute: Minute, now: Minute) -> Bool {
  rules.keeps_apart(job, @job, minute) and @term.overruns_in(minute, now)
}

fn Neighbor.overruns_near(
  self,
  job: Job,
  rules: History,
  window: Period,
  now: Minute,
) -> List<Period> {
  claim every minute: Minute {
    covers(result, minute) == (window.has(minute) and @holds_up(job, rules, minute, now))
  }

  parts = rules.while_kept_apart(job, @job, window)
  var found = List<Period>()
  for i, part in parts {
    invariant every minute: Minute {
      covers(found, minute) == (covers(parts[..i], minute) and @term.overruns_in(minute, now))
    }

    found += @term.overruns(part, now)
  }

  found
}

// A permit may be among its own neighbors. That's harmless, since it isn't approved as it overruns.
pub data Surroundings { rules: History, neighbors: List<Neighbor> }

spec fn Surroundings.hold_up(self, job: Job, minute: Minute, now: Minute) -> Bool {
  any neighbor in @neighbors { neighbor.holds_up(job, @rules, minute, now) }
}

fn Surroundings.overruns_near(self, job: Job, window: Period, now: Minute) -> List<Period> {
  claim every minute: Minute {
    covers(result, minute) == (window.has(minute) and @hold_up(job, minute, now))
  }

  @neighbors.flat_map(neighbor => neighbor.overruns_near(job, @rules, window, now))
}

fn is_current(rule: [Tenure]) -> Bool { rule.any(tenure => tenure.deleted_at is none) }

fn Surroundings.overdue_near(self, job: Job, now: Minute) -> List<PermitId> {
  claim result.is_sorted()
  claim every id: PermitId { result.has(id) == @keep_waiting(job, id, now) }

  @neighbors
    .filter_map(other => {
      is_near = job.area_id == other.job.area_id or is_current(@rules.adjacency(job, other.job))
      is_in_the_way = is_near and is_current(@rules.incompatibility(job, other.job))
      if is_in_the_way and other.term.status(now) is :overdue { other.permit_id } else { none }
    })
    .sorted()
}

// That permit is overdue, and rules that haven't been deleted keep it apart from the job.
spec fn Surroundings.keep_waiting(self, job: Job, id: PermitId, now: Minute) -> Bool {
  any other in @neighbors {
    other.permit_id == id
      and other.term.status(now) is :overdue
      and (any tenure in @rules.incompatibility(job, other.job) { tenure.deleted_at is none })
      and (job.area_id == other.job.area_id
        or any tenure in @rules.adjacency(job, other.job) { tenure.deleted_at is none })
  }
}

// When a job is held up by overruns, and which permits it's waiting for now.
pub data Delays { held_up: MinuteSet, waiting_for: List<PermitId> }

pub spec fn Surroundings.cause(
  self,
  delays: Delays,
  job: Job,
  window: Period,
  now: Minute,
) -> Bool {
  (every minute: Minute {
    covers(delays.held_up.periods, minute) == (window.has(minute) and @hold_up(job, minute, now))
  })
    and delays.waiting_for.is_sorted()
    and every id: PermitId { delays.waiting_for.has(id) == @keep_waiting(job, id, now) }
}

pub fn Surroundings.delays(self, job: Job, window: Period, now: Minute) -> Delays {
  claim @cause(result, job, window, now)

  Delays {
    held_up: MinuteSet(@overruns_near(job, window, now)),
    waiting_for: @overdue_near(job, now),
  }
}
