// Finds the overruns that some jobs have to wait for.
import sql { Row }
import server/db { Tx }
import ./access { AreaId, KindId, PermitId }
import ./clashes { Job }
import ./minutes { Minute, Period }
import ./overruns { Delays, History, Neighbor, Surroundings, Tenure }
import ./terms { Term }

// This sends three statements, however many jobs there are.
pub fn delays(edit tx: Tx, jobs: [Job], window: Period, now: Minute) -> Map<Job, Delays> {
  claim if succeeds {
    any load(_, asked, during, as_of) returned around {
      asked == jobs
        and during == window
        and as_of == now
        and every job, found in result { asked.has(job) and around.cause(found, job, window, now) }
    }
  }

  around = load(edit tx, jobs, window, now)
  var by_job = Map<Job, Delays>()
  for job in jobs {
    if not by_job.has(job) { by_job[job] = around.delays(job, window, now) }
  }

  by_job
}

fn load(edit tx: Tx, jobs: [Job], window: Period, now: Minute) -> Surroundings {
  (areas, kinds) = (Set.of(jobs.map(job => job.area_id)), Set.of(jobs.map(job => job.kind_id)))
  rules = load_rules(edit tx, areas, kinds, window)
  nearby = areas.union(partners(rules.adjacent_areas.keys(), areas))
  incompatible = partners(rules.incompatible_kinds.keys(), kinds)
  Surroundings { rules, neighbors: load_late(edit tx, nearby, incompatible, window, now) }
}

fn partners<T: Key + Plain>(pairs: [(T, T)], ids: Set<T>) -> Set<T> {
  var found = Set<T>()
  for (low, high) in pairs {
    if ids.has(low) { found.add(high) }
    if ids.has(high) { found.add(low) }
  }

  found
}

data AdjacencyRow is Row { low_id: AreaId, high_id: AreaId, tenure: Tenure }
data IncompatibilityRow is Row { low_id: KindId, high_id: KindId, tenure: Tenure }

// A rule that a migration dated, or that was added by hand, may have any time as its `added_at`. So
// that's read as a minute of the window.
fn load_rules(edit tx: Tx, areas: Set<AreaId>, kinds: Set<KindId>, window: Period) -> History {
  Period { starts_at, ends_at } = window
  adjacencies = tx.all<AdjacencyRow>("""
    select low_id, high_id, deleted_at,
      date_trunc('minute', least(greatest(added_at, {starts_at}), {ends_at})) as added_at
    from (
      select low_id, high_id, added_at, null as deleted_at from {access.adjacent_areas()}
      union all select * from {access.former_adjacent_areas()} where deleted_at > {starts_at}) rule
    where low_id = any({areas}) or high_id = any({areas})
    """)
  incompatibilities = tx.all<IncompatibilityRow>("""
    select low_id, high_id, deleted_at,
      date_trunc('minute', least(greatest(added_at, {starts_at}), {ends_at})) as added_at
    from (
      select low_id, high_id, added_at, null as deleted_at from {access.incompatible_kinds()}
      union all select * from {access.former_incompatible_kinds()} where deleted_at > {starts_at}) rule
    where low_id = any({kinds}) or high_id = any({kinds})
    """)

  var rules = History { adjacent_areas: Map(), incompatible_kinds: Map() }
  for rule in adjacencies {
    rules.adjacent_areas.get_or_insert((rule.low_id, rule.high_id), []).push(rule.tenure)
  }

  for rule in incompatibilities {
    rules.incompatible_kinds.get_or_insert((rule.low_id, rule.high_id), []).push(rule.tenure)
  }

  rules
}

data PeriodRow is Row { permit_id: PermitId, job: Job, closed_at: Minute?, period: Period }

// Returns the permits that may overrun in the window. Each had a period run out before it was
// closed or extended. Its term here goes back only to the last period begun by the window's start.
// Periods are read for one permit at a time, since a join among them can get a very slow plan.
fn load_late(
  edit tx: Tx,
  areas: Set<AreaId>,
  kinds: Set<KindId>,
  window: Period,
  now: Minute,
) -> List<Neighbor> {
  rows = tx.all<PeriodRow>("""
    select permit_id, area_id, kind_id, closed_at, starts_at, ends_at
    from {access.permits()}, lateral (
      select *, bool_or(
        ends_at <= {now} and ends_at < least(next_starts_at, permit.closed_at, {window.ends_at})
      ) over () as is_late
      from (
        select permit_id, starts_at, ends_at,
          lead(starts_at) over (order by starts_at) as next_starts_at
        from {access.periods()} where period.permit_id = permit.id) own
      where next_starts_at is null or next_starts_at > {window.starts_at}) recent
    where area_id = any({areas}) and kind_id = any({kinds}) and is_late
      and (closed_at is null or closed_at > {window.starts_at})
    order by permit_id, starts_at
    """)

  rows.chunks_by(row => row.permit_id).map(own => Neighbor {
    permit_id: own[0].permit_id,
    job: own[0].job,
    term: Term { periods: own.map(row => row.period), closed_at: own[0].closed_at },
  })
}
