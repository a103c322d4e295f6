// Permits as replies show them.
import format { Flat }
import json { Json }
import server/db { Tx }
import ./access { PermitId, Person }
import ./air
import ./air_tests
import ./isolations { Isolation }
import ./minute_sets { MinuteSet }
import ./minutes { Minute, Period }
import ./neighbors
import ./offers { Offer }
import ./overruns { Delays }
import ./permit_rows { Permit }
import ./site { Area, WorkKind }
import ./suspensions { Suspension }
import ./terms { Status }
import ./timelines { Prerequisites, Timeline }

pub data Summary {
  id: PermitId,
  status: Status,
  crew: Person,
  area: Area,
  kind: WorkKind,
  description: Text,
  isolations: List<Isolation>,
  starts_at: Minute,
  ends_at: Minute,
  periods: List<Period>,
  closed_at: Minute?,
  suspension: Suspension?,
  offer: Offer?,
}

pub Summary is Json { writes_null = true }

pub fn Summary.new(permit: Permit, now: Minute) -> Summary {
  claim result.status == permit.term.status(now)

  is_open = permit.term.closed_at is none
  Summary {
    id: permit.id,
    status: permit.term.status(now),
    crew: permit.crew,
    area: permit.area,
    kind: permit.kind,
    description: permit.description,
    isolations: permit.isolations,
    starts_at: permit.term.starts_at(),
    ends_at: permit.term.ends_at(),
    periods: permit.term.periods,
    closed_at: permit.term.closed_at,
    suspension: if is_open { permit.suspension } else { none },
    offer: if is_open { permit.offer } else { none },
  }
}

// A permit, with the minutes of some window in which it's usable.
pub data Detail is Json {
  summary: Flat<Summary>,
  usable: Flat<Timeline>,
  waiting_for: List<PermitId>,
}

// The timeline follows from this permit's own term, isolations and kind of work.
pub spec fn Detail.shows(
  self,
  permit: Permit,
  air_log: air.Log,
  delays: Delays,
  suspended: MinuteSet,
  window: Period,
) -> Bool {
  (needs_air_test, held_up) = (permit.kind.needs_air_test, delays.held_up)
  needs = Prerequisites {
    term: permit.term,
    suspended,
    isolations: permit.isolations,
    needs_air_test,
    air_log,
    held_up,
  }

  @summary.value.id == permit.id
    and needs.are_shown_by(@usable.value, window)
    and if @summary.value.status is :closed | :overdue {
      @waiting_for.is_empty()
    } else {
      @waiting_for == delays.waiting_for
    }
}

pub fn Detail.new(
  permit: Permit,
  air_log: air.Log,
  delays: Delays,
  suspended: MinuteSet,
  window: Period,
  now: Minute,
) -> Detail {
  claim result.shows(permit, air_log, delays, suspended, window)
  claim result.summary.value.status == permit.term.status(now)

  (needs_air_test, held_up) = (permit.kind.needs_air_test, delays.held_up)
  needs = Prerequisites {
    term: permit.term,
    suspended,
    isolations: permit.isolations,
    needs_air_test,
    air_log,
    held_up,
  }

  Detail {
    summary: Flat(Summary(permit, now)),
    usable: Flat(needs.timeline(window)),
    waiting_for: if permit.term.status(now) is :open { delays.waiting_for } else { [] },
  }
}

pub fn find_detail(edit tx: Tx, id: PermitId, now: Minute) -> Detail {
  // The timeline covers the permit's whole term, and goes by the air tests of its own area, the
  // neighbors of its own job and its own suspensions.
  claim if succeeds {
    any permit_rows.find returned permit {
      any air_tests.load(_, area_id, window) returned air_log {
        area_id == permit.area.id
          and (every minute: Minute {
            if permit.term.approves(minute) { window.has(minute) }
          })
          and any neighbors.delays(_, _, during, as_of) returned by_job {
            during == window
              and as_of == now
              and by_job.get(permit.job()) is some(delays)
              and any suspensions.suspended_minutes(_, _, span) returned by_permit {
                span == window
                  and by_permit.get(permit.id) is some(suspended)
                  and result.shows(permit, air_log, delays, suspended, window)
              }
          }
      }
    }
  }

  permit = permit_rows.find(edit tx, id)
  window = Period { starts_at: permit.term.starts_at(), ends_at: permit.term.ends_at() }
  air_log = air_tests.load(edit tx, permit.area.id, window)
  delays = neighbors.delays(edit tx, [permit.job()], window, now)
  suspended = suspensions.suspended_minutes(edit tx, [permit.id], window)
  Detail(permit, air_log, delays[permit.job()], suspended[permit.id], window, now)
}
