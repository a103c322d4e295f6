// Reads permits, with all that they refer to.
import error
import sql { Row }
import server/db { Tx }
import ./access { AccountId, AreaId, KindId, NamedAccount, PermitId }
import ./clashes { Job }
import ./isolations { Isolation }
import ./minutes { Minute, Period }
import ./offers { Offer }
import ./site { Area, WorkKind }
import ./suspensions { Suspension }
import ./terms { Term }

// Closing a permit ends its suspension and its offer, though the rows for those are left.
pub data Permit {
  id: PermitId,
  crew: NamedAccount,
  area: Area,
  kind: WorkKind,
  description: Text,
  isolations: List<Isolation>,
  term: Term,
  suspension: Suspension?,
  offer: Offer?,
} where term.closed_at is none or (suspension is none and offer is none)

pub fn Permit.job(self) -> Job { Job { area_id: @area.id, kind_id: @kind.id } }

pub fn Permit.closed(take self, at: Minute) -> Permit {
  Permit { ..self, term: Term { ..@term, closed_at: at }, suspension: none, offer: none }
}

pub data PermitRow is Row {
  id: PermitId,
  crew_id: AccountId,  // The crew that requested it, which never changes.
  current_crew_id: AccountId,
  area_id: AreaId,
  kind_id: KindId,
  description: Text,
  closed_at: Minute?,
}

// A permit's crew is the last to accept it, or else the one that requested it.
pub fn all() -> sql.Rows<PermitRow> {
  """
    select *, coalesce(
      (select recorded_by from {access.permit_events()}
        where permit_id = permit.id and event = 'handed_over' order by permit_event.id desc limit 1),
      crew_id) as current_crew_id
    from {access.permits()}
    """
}

// The `case` is for speed. It skips that lookup for the permits that this crew never had.
pub fn of_crew(id: AccountId) -> sql.Rows<PermitRow> {
  """
    select * from {all()} permit where case
      when crew_id = {id} or id in (
        select distinct permit_id from {access.permit_events()}
        where event = 'handed_over' and recorded_by = {id})
      then current_crew_id = {id} else false end
    """
}

data PeriodRow is Row { permit_id: PermitId, period: Period }
data DependencyRow is Row { permit_id: PermitId, isolation: Isolation }

fn load_periods(edit tx: Tx, ids: [PermitId]) -> List<PeriodRow> {
  tx.all<PeriodRow>("""
    select * from {access.periods()} where permit_id = any({ids}) order by starts_at
    """)
}

fn load_dependencies(edit tx: Tx, ids: [PermitId]) -> List<DependencyRow> {
  tx.all<DependencyRow>("""
    select dependency.permit_id, isolation.*
    from {access.dependencies()} join {access.isolations()} on isolation.id = dependency.isolation_id
    where dependency.permit_id = any({ids}) order by isolation.id
    """)
}

pub fn find_row(edit tx: Tx, id: PermitId) -> PermitRow {
  error.found(tx.find<PermitRow>(all(), id))
}

pub fn find(edit tx: Tx, id: PermitId) -> Permit {
  found = find_row(edit tx, id)
  complete(edit tx, [found])[0]
}

// This sends seven statements, however many permits there are.
pub fn complete(edit tx: Tx, rows: [PermitRow]) -> List<Permit> {
  claim if succeeds {
    result.size == rows.size and every i, permit in result {
      permit.id == rows[i].id
        and permit.crew.id == rows[i].current_crew_id
        and permit.area.id == rows[i].area_id
        and permit.kind.id == rows[i].kind_id
        and permit.term.closed_at == rows[i].closed_at
    }
  }

  // Each has just the periods and the isolations that were found for it.
  claim if succeeds {
    any load_periods(_, asked) returned found {
      every permit in result {
        asked.has(permit.id)
          and permit.term.periods
            == found.filter(row => row.permit_id == permit.id).map(row => row.period)
      }
    }
  }

  claim if succeeds {
    any load_dependencies(_, asked) returned found {
      every permit in result {
        asked.has(permit.id)
          and permit.isolations
            == found.filter(row => row.permit_id == permit.id).map(row => row.isolation)
      }
    }
  }

  // So too with its suspension and its offer, unless it's closed.
  claim if succeeds {
    any suspensions.load_current(_, asked) returned found {
      every permit in result {
        asked.has(permit.id)
          and if permit.term.closed_at is none {
            permit.suspension == found.filter(row => row.permit_id == permit.id).first()?.suspension
          }
      }
    }
  }

  claim if succeeds {
    any offers.load(_, asked) returned found {
      every permit in result {
        asked.has(permit.id)
          and if permit.term.closed_at is none {
            permit.offer == found.filter(row => row.permit_id == permit.id).first()?.offer
          }
      }
    }
  }

  crews = tx.all<NamedAccount>(
    "select * from {access.named_accounts()} where id = any({rows.map(r => r.current_crew_id)})"
  ).group_by(crew => crew.id)
  areas = tx.all<Area>("select * from {access.areas()} where id = any({rows.map(r => r.area_id)})")
    .group_by(area => area.id)
  kinds = tx.all<WorkKind>(
    "select * from {access.work_kinds()} where id = any({rows.map(r => r.kind_id)})"
  ).group_by(kind => kind.id)

  ids = rows.map(permit => permit.id)
  periods = load_periods(edit tx, ids).group_by(period => period.permit_id)
  dependencies = load_dependencies(edit tx, ids).group_by(dependency => dependency.permit_id)
  suspended = suspensions.load_current(edit tx, ids).group_by(row => row.permit_id)
  offered = offers.load(edit tx, ids).group_by(row => row.permit_id)

  rows.map(permit => {
    is_open = permit.closed_at is none
    Permit {
      id: permit.id,
      crew: crews[permit.current_crew_id][0],
      area: areas[permit.area_id][0],
      kind: kinds[permit.kind_id][0],
      description: permit.description,
      isolations: (dependencies.get(permit.id) else []).map(dependency => dependency.isolation),
      term: Term {
        periods: periods[permit.id].map(each => each.period),
        closed_at: permit.closed_at,
      },
      suspension: if is_open {
        suspended.get(permit.id).map(own => own[0].suspension)
      } else {
        none
      },
      offer: if is_open { offered.get(permit.id).map(own => own[0].offer) } else { none },
    }
  })
}
