// Reads permits, with all that they refer to.
import error
import format { Flat }
import json { Json }
import sql { Row }
import server/db { Tx }
import ./access { AreaId, KindId, PermitId, Person, PersonId }
import ./air
import ./air_tests
import ./clashes { Job, Slot }
import ./isolations { Isolation }
import ./minute_sets { MinuteSet }
import ./minutes { Minute, Period }
import ./neighbors
import ./offers { Offer }
import ./overruns { Delays }
import ./site { Area, WorkKind }
import ./suspensions { Suspension }
import ./terms { Status, Term }
import ./timelines { Prerequisites, Timeline }

pub data Permit {
  id: PermitId,
  crew: Person,
  area: Area,
  kind: WorkKind,
  description: Text,
  isolations: List<Isolation>,
  term: Term,
  suspension: Suspension?,
  offer: Offer?,
}

pub fn Permit.job(self) -> Job { Job { area_id: @area.id, kind_id: @kind.id } }

pub data PermitRow is Row {
  id: PermitId,
  crew_id: PersonId,  // The crew that requested it, which never changes.
  current_crew_id: PersonId,
  area_id: AreaId,
  kind_id: KindId,
  description: Text,
  closed_at: Minute?,
}

// A permit's crew is the last to accept it, or else the one that requested it.
pub fn all() -> sql.Rows<PermitRow> {
  """
    select *, coalesce(
      (select recorded_by from {access.permit_events()}
        where permit_id = permit.id and event = 'handed_over' order by permit_event.id desc limit 1),
      crew_id) as current_crew_id
    from {access.permits()}
    """
}

// The `case` is for speed. It skips that lookup for the permits that this crew never had.
pub fn of_crew(id: Int) -> sql.Rows<PermitRow> {
  """
    select * from {all()} permit where case
      when crew_id = {id} or id in (
        select distinct permit_id from {access.permit_events()}
        where event = 'handed_over' and recorded_by = {id})
      then current_crew_id = {id} else false end
    """
}

data PeriodRow is Row { permit_id: PermitId, period: Period }
data DependencyRow is Row { permit_id: PermitId, isolation: Isolation }

fn load_periods(edit tx: Tx, ids: [PermitId]) -> List<PeriodRow> {
  tx.all<PeriodRow>("""
    select * from {access.periods()} where permit_id = any({ids}) order by starts_at
    """)
}

fn load_dependencies(edit tx: Tx, ids: [PermitId]) -> List<DependencyRow> {
  tx.all<DependencyRow>("""
    select dependency.permit_id, isolation.*
    from {access.dependencies()} join {access.isolations()} on isolation.id = dependency.isolation_id
    where dependency.permit_id = any({ids}) order by isolation.id
    """)
}

pub fn find(edit tx: Tx, id: PermitId) -> Permit {
  found = error.found(tx.find<PermitRow>(all(), id))
  complete(edit tx, [found])[0]
}

// This sends seven statements, however many permits there are.
pub fn complete(edit tx: Tx, rows: [PermitRow]) -> List<Permit> {
  claim if succeeds {
    result.size == rows.size and every i, permit in result {
      permit.id == rows[i].id
        and permit.crew.id == rows[i].current_crew_id
        and permit.area.id == rows[i].area_id
        and permit.kind.id == rows[i].kind_id
        and permit.term.closed_at == rows[i].closed_at
    }
  }

  // Each has just the periods and the isolations that were found for it.
  claim if succeeds {
    any load_periods(_, asked) returned found {
      every permit in result {
        asked.has(permit.id)
          and permit.term.periods
            == found.filter(row => row.permit_id == permit.id).map(row => row.period)
      }
    }
  }

  claim if succeeds {
    any load_dependencies(_, asked) returned found {
      every permit in result {
        asked.has(permit.id)
          and permit.isolations
            == found.filter(row => row.permit_id == permit.id).map(row => row.isolation)
      }
    }
  }

  // So too with its suspension and its offer.
  claim if succeeds {
    any suspensions.load_unresumed(_, asked) returned found {
      every permit in result {
        asked.has(permit.id)
          and permit.suspension
            == found.filter(row => row.permit_id == permit.id).first()?.suspension
      }
    }
  }

  claim if succeeds {
    any offers.load(_, asked) returned found {
      every permit in result {
        asked.has(permit.id)
          and permit.offer == found.filter(row => row.permit_id == permit.id).first()?.offer
      }
    }
  }

  crews = tx.all<Person>(
    "select * from {access.people()} where id = any({rows.map(r => r.current_crew_id)})"
  ).group_by(crew => crew.id)
  areas = tx.all<Area>("select * from {access.areas()} where id = any({rows.map(r => r.area_id)})")
    .group_by(area => area.id)
  kinds = tx.all<WorkKind>(
    "select * from {access.work_kinds()} where id = any({rows.map(r => r.kind_id)})"
  ).group_by(kind => kind.id)

  ids = rows.map(permit => permit.id)
  periods = load_periods(edit tx, ids).group_by(period => period.permit_id)
  dependencies = load_dependencies(edit tx, ids).group_by(dependency => dependency.permit_id)
  unresumed = suspensions.load_unresumed(edit tx, ids).group_by(row => row.permit_id)
  offered = offers.load(edit tx, ids).group_by(row => row.permit_id)

  rows.map(permit => Permit {
    id: permit.id,
    crew: crews[permit.current_crew_id][0],
    area: areas[permit.area_id][0],
    kind: kinds[permit.kind_id][0],
    description: permit.description,
    isolations: (dependencies.get(permit.id) else []).map(dependency => dependency.isolation),
    term: Term {
      periods: periods[permit.id].map(each => each.period),
      closed_at: permit.closed_at,
    },
    suspension: unresumed.get(permit.id).map(own => own[0].suspension),
    offer: offered.get(permit.id).map(own => own[0].offer),
  })
}

// Returns the time that's approved from `since` on, which mustn't be in the past. A permit gives up
// the rest of its time when it's closed. Its periods are joined into one slot, since the only gap
// that they can have is an overrun, which has already gone by.
pub fn slots(since: Minute) -> sql.Rows<Slot> {
  """
    select permit_id, area_id, kind_id,
      greatest(min(starts_at), {since}) as starts_at, least(max(ends_at), closed_at) as ends_at
    from {access.periods()} join {access.permits()} on permit.id = period.permit_id
    where ends_at > {since} and (closed_at is null or closed_at > greatest(starts_at, {since}))
    group by permit_id, area_id, kind_id, closed_at
    """
}

// A permit as replies show it.
pub data Summary {
  id: PermitId,
  status: Status,
  crew: Person,
  area: Area,
  kind: WorkKind,
  description: Text,
  isolations: List<Isolation>,
  starts_at: Minute,
  ends_at: Minute,
  periods: List<Period>,
  closed_at: Minute?,
  suspension: Suspension?,
  offer: Offer?,
}

pub Summary is Json { writes_null = true }

pub fn Permit.summary(self, now: Minute) -> Summary {
  claim result.status == @term.status(now)

  is_open = @term.closed_at is none
  Summary {
    id: @id,
    status: @term.status(now),
    crew: @crew,
    area: @area,
    kind: @kind,
    description: @description,
    isolations: @isolations,
    starts_at: @term.starts_at(),
    ends_at: @term.ends_at(),
    periods: @term.periods,
    closed_at: @term.closed_at,
    suspension: if is_open { @suspension } else { none },
    offer: if is_open { @offer } else { none },
  }
}

// A permit, with the minutes of some window in which it's usable.
pub data Detail is Json {
  summary: Flat<Summary>,
  usable: Flat<Timeline>,
  waiting_for: List<PermitId>,
}

// The timeline follows from this permit's own term, isolations and kind of work.
pub spec fn Permit.is_shown_by(
  self,
  shown: Detail,
  air_log: air.Log,
  delays: Delays,
  suspended: MinuteSet,
  window: Period,
) -> Bool {
  (needs_air_test, held_up) = (@kind.needs_air_test, delays.held_up)
  needs = Prerequisites {
    term: @term,
    suspended,
    isolations: @isolations,
    needs_air_test,
    air_log,
    held_up,
  }

  shown.summary.value.id == @id
    and needs.are_shown_by(shown.usable.value, window)
    and if shown.summary.value.status is :closed | :overdue {
      shown.waiting_for.is_empty()
    } else {
      shown.waiting_for == delays.waiting_for
    }
}

pub fn Permit.detail(
  self,
  air_log: air.Log,
  delays: Delays,
  suspended: MinuteSet,
  window: Period,
  now: Minute,
) -> Detail {
  claim @is_shown_by(result, air_log, delays, suspended, window)
  claim result.summary.value.status == @term.status(now)

  (needs_air_test, held_up) = (@kind.needs_air_test, delays.held_up)
  needs = Prerequisites {
    term: @term,
    suspended,
    isolations: @isolations,
    needs_air_test,
    air_log,
    held_up,
  }

  Detail {
    summary: Flat(@summary(now)),
    usable: Flat(needs.timeline(window)),
    waiting_for: if @term.status(now) is :open { delays.waiting_for } else { [] },
  }
}

pub fn find_detail(edit tx: Tx, id: PermitId, now: Minute) -> Detail {
  // The timeline covers the permit's whole term, and goes by the air tests of its own area, the
  // neighbors of its own job and its own suspensions.
  claim if succeeds {
    any find returned permit {
      any air_tests.load(_, area_id, window) returned air_log {
        area_id == permit.area.id
          and (every minute: Minute {
            if permit.term.approves(minute) { window.has(minute) }
          })
          and any neighbors.delays(_, _, during, as_of) returned by_job {
            during == window
              and as_of == now
              and by_job.get(permit.job()) is some(delays)
              and any suspensions.suspended_minutes(_, _, span) returned by_permit {
                span == window
                  and by_permit.get(permit.id) is some(suspended)
                  and permit.is_shown_by(result, air_log, delays, suspended, window)
              }
          }
      }
    }
  }

  permit = find(edit tx, id)
  window = Period { starts_at: permit.term.starts_at(), ends_at: permit.term.ends_at() }
  air_log = air_tests.load(edit tx, permit.area.id, window)
  delays = neighbors.delays(edit tx, [permit.job()], window, now)
  suspended = suspensions.suspended_minutes(edit tx, [permit.id], window)
  permit.detail(air_log, delays[permit.job()], suspended[permit.id], window, now)
}
