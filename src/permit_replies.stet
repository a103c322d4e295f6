// Permits as replies show them.
import format { Flat }
import json { Json }
import server/db { Tx }
import ./access { NamedAccount, PermitId }
import ./circumstances { Circumstances }
import ./isolations { Isolation }
import ./minutes { Minute, Period }
import ./offers { Offer }
import ./permit_rows { Permit }
import ./site { Area, WorkKind }
import ./suspensions { Suspension }
import ./terms { Status, Term }
import ./timelines { Prerequisites, Timeline }

pub data Summary {
  id: PermitId,
  status: Status,
  crew: NamedAccount,
  area: Area,
  kind: WorkKind,
  description: Text,
  isolations: List<Isolation>,
  starts_at: Minute,
  ends_at: Minute,
  periods: List<Period>,
  closed_at: Minute?,
  suspension: Suspension?,
  offer: Offer?,
}

pub Summary is Json { writes_null = true }

pub fn Summary.new(permit: Permit, now: Minute) -> Summary {
  claim result.status == permit.term.status(now)

  Summary {
    id: permit.id,
    status: permit.term.status(now),
    crew: permit.crew,
    area: permit.area,
    kind: permit.kind,
    description: permit.description,
    isolations: permit.isolations,
    starts_at: permit.term.starts_at(),
    ends_at: permit.term.ends_at(),
    periods: permit.term.periods,
    closed_at: permit.term.closed_at,
    suspension: permit.suspension,
    offer: permit.offer,
  }
}

// A permit, with the minutes of some window in which it's usable.
pub data Detail is Json {
  summary: Flat<Summary>,
  usable: Flat<Timeline>,
  waiting_for: List<PermitId>,
}

// The timeline follows from this permit's own term, isolations, kind of work and suspensions, the
// air tests of its own area, and the neighbors of its own job.
pub spec fn Detail.shows(self, permit: Permit, around: Circumstances) -> Bool {
  air_log = around.air_logs.get(permit.area.id) else return false
  delays = around.delays.get(permit.job()) else return false
  suspended = around.suspended.get(permit.id) else return false
  needs = Prerequisites {
    term: permit.term,
    suspended,
    isolations: permit.isolations,
    needs_air_test: permit.kind.needs_air_test,
    air_log,
    held_up: delays.held_up,
  }

  @summary.value.id == permit.id
    and @summary.value.status == permit.term.status(around.now)
    and needs.are_shown_by(@usable.value, around.window)
    and if @summary.value.status is :closed | :overdue {
      @waiting_for.is_empty()
    } else {
      @waiting_for == delays.waiting_for
    }
}

// The circumstances have to have been loaded for this permit.
pub fn Detail.new(permit: Permit, around: Circumstances) -> Detail {
  claim result.shows(permit, around)

  delays = around.delays[permit.job()]
  needs = Prerequisites {
    term: permit.term,
    suspended: around.suspended[permit.id],
    isolations: permit.isolations,
    needs_air_test: permit.kind.needs_air_test,
    air_log: around.air_logs[permit.area.id],
    held_up: delays.held_up,
  }

  Detail {
    summary: Flat(Summary(permit, around.now)),
    usable: Flat(needs.timeline(around.window)),
    waiting_for: if permit.term.status(around.now) is :open { delays.waiting_for } else { [] },
  }
}

pub fn find_detail(edit tx: Tx, id: PermitId, now: Minute) -> Detail {
  // The timeline covers the permit's whole term.
  claim if succeeds {
    any permit_rows.find returned permit {
      any circumstances.load returned around {
        result.shows(permit, around) and around.now == now and is_within(permit.term, around.window)
      }
    }
  }

  permit = permit_rows.find(edit tx, id)
  window = Period { starts_at: permit.term.starts_at(), ends_at: permit.term.ends_at() }
  Detail(permit, circumstances.load(edit tx, [permit], window, now))
}

spec fn is_within(term: Term, window: Period) -> Bool {
  every minute: Minute {
    if term.approves(minute) { window.has(minute) }
  }
}
