// The routes for isolations. One is planned, so that permits can name it, then secured, and at last
// released.
import error
import format { Flat }
import json { Json }
import sql { Row }
import unicode
import server/db { Page, Tx }
import server/http { Created, SignedIn }
import server/row_ids
import server/verbs { Verbs }
import ./access { AccountId, IsolationId, Technician }
import ./holds { Hold }
import ./inputs { Name, NoBody, Paging, is_tag_taken }
import ./minutes { Minute }
import ./refusals

pub fn add_routes(edit router: http.Router<AccountId>) {
  router.query("GET /isolations", list)
  router.query("GET /isolations/:id", show)
  router.change("POST /isolations", plan)
  router.change("POST /isolations/:id/secure", secure)
  router.change("POST /isolations/:id/release", release)
}

pub data Isolation is Row {
  id: IsolationId,
  equipment: Text,
  secured_at: Minute?,
  secured_by: AccountId?,
  released_at: Minute?,
  released_by: AccountId?,
}

pub Isolation is Json { writes_null = true }

// No account is deleted, so repeating an Idempotency-Key needn't look for these.
pub Isolation is row_ids.Searchable {
  skip secured_by
  skip released_by
}

fn find(edit tx: Tx, id: IsolationId) -> Isolation {
  error.found(tx.find<Isolation>(access.isolations(), id))
}

fn Isolation.check_unreleased(self) {
  if @released_at is not none {
    fail error.conflict("Isolation {@id} has been released.", code: "isolation_released")
  }
}

fn find_unreleased(edit tx: Tx, id: IsolationId) -> Isolation {
  isolation = find(edit tx, id)
  isolation.check_unreleased()
  isolation
}

// Fails unless a new permit may depend on each of these.
pub fn check_available(edit tx: Tx, ids: Set<IsolationId>) {
  found = tx.all<Isolation>("select * from {access.isolations()} where id = any({ids}) order by id")
  error.check(found.size == ids.size, "One of those isolations is unknown.")
  for isolation in found { isolation.check_unreleased() }
}

data HoldRow is Row { isolation_id: IsolationId, hold: Hold }

// An isolation that nothing holds has no entry.
fn load_holds(edit tx: Tx, ids: [IsolationId]) -> Map<IsolationId, List<Hold>> {
  rows = tx.all<HoldRow>("""
    select dependency.isolation_id, permit.id as permit_id, max(period.ends_at) as ends_at
    from {access.dependencies()}
    join {access.permits()} on permit.id = dependency.permit_id
    join {access.periods()} on period.permit_id = permit.id
    where dependency.isolation_id = any({ids}) and permit.closed_at is null
    group by dependency.isolation_id, permit.id order by permit.id
    """)

  var found = Map<IsolationId, List<Hold>>()
  for each in rows { found.get_or_insert(each.isolation_id, []).push(each.hold) }
  found
}

pub type Release = free | held | overdue | released

// An isolation, with what stands in the way of releasing it.
pub data Report {
  isolation: Flat<Isolation>,
  release: Release,
  earliest_release_at: Minute?,
  held_by: List<Hold>,
}

pub Report is Json { writes_null = true }

// The report's `release` and `earliest_release_at` follow from the rest of it.
pub spec fn Report.is_right(self, now: Minute) -> Bool {
  is_released = @isolation.value.released_at is not none
  is_overdue = any hold in @held_by { hold.ends_at <= now }
  match @release {
    :released => @held_by.is_empty() and is_released and @earliest_release_at is none
    :free => @held_by.is_empty() and not is_released and @earliest_release_at == some(now)
    :overdue => is_overdue and @earliest_release_at is none
    :held => not is_overdue
      and @earliest_release_at is some(earliest)
      and (every hold in @held_by { hold.ends_at <= earliest })
      and any hold in @held_by { hold.ends_at == earliest }
  }
}

fn Isolation.report(self, held_by: [Hold], now: Minute) -> Report {
  claim result.isolation.value == self and result.held_by == held_by and result.is_right(now)

  // Nobody is told that equipment can be turned on while a job still needs it off.
  claim every hold in held_by {
    result.release is not :free | :released
      and not (result.earliest_release_at is some(earliest) and earliest < max(hold.ends_at, now))
  }

  (state, earliest_release_at): (Release, Minute?) = match holds.outlook(held_by, now) {
    :free if @released_at is not none => (:released, none)
    :free => (:free, now)
    :held(until) => (:held, until)
    :overdue => (:overdue, none)
  }

  Report { isolation: Flat(self), release: state, earliest_release_at, held_by }
}

pub fn reports(edit tx: Tx, isolations: [Isolation], now: Minute) -> List<Report> {
  claim if succeeds {
    result.size == isolations.size and every i, report in result {
      report.isolation.value == isolations[i] and report.is_right(now)
    }
  }

  // Each is shown with all of its own holds.
  claim if succeeds {
    any load_holds(_, ids) returned held {
      every i, isolation in isolations {
        ids.has(isolation.id) and result[i].held_by == (held.get(isolation.id) else [])
      }
    }
  }

  held = load_holds(edit tx, isolations.map(isolation => isolation.id))
  isolations.map(isolation => isolation.report(held.get(isolation.id) else [], now))
}

data Filter is http.Query { released: Bool? = none }

fn list(_: SignedIn<AccountId>, edit tx: Tx, filter: Filter, paging: Paging) -> Page<Report> {
  var rows = access.isolations()
  if filter.released is some(wanted) { rows = rows.where("(released_at is not null) = {wanted}") }
  page = tx.page<Isolation>(rows, "id", paging.page())
  now = minutes.now(edit tx)
  Page { items: reports(edit tx, page.items, now), next: page.next }
}

fn show(_: SignedIn<AccountId>, edit tx: Tx, id: IsolationId) -> Report {
  isolation = find(edit tx, id)
  now = minutes.now(edit tx)
  reports(edit tx, [isolation], now)[0]
}

data NewIsolation is Json { equipment: Name }

// Jobs have to share a valve's one isolation. If it had two, releasing either would open the valve
// on the jobs that named the other.
fn plan(technician: Technician, edit tx: Tx, new: NewIsolation) -> Created<Isolation> {
  refusal = error.conflict("That equipment has an isolation.", code: "name_taken")
  isolated = tx.all<Text>("select equipment from {access.isolations()} where released_at is null")
  if is_tag_taken(new.equipment, isolated) { fail refusal }
  added = tx.execute_one<Isolation>("""
    insert into {access.isolations_for(technician)} (equipment, equipment_key)
    values ({new.equipment}, {unicode.name_key(new.equipment)})
    on conflict do nothing returning *
    """)

  Created(added else fail refusal)
}

fn secure(technician: Technician, edit tx: Tx, id: IsolationId, _body: NoBody) -> Isolation {
  planned = find_unreleased(edit tx, id)
  if planned.secured_at is not none {
    fail error.conflict("That isolation is already secured.", code: "already_secured")
  }

  secured = Isolation { ..planned, secured_at: minutes.now(edit tx), secured_by: technician.id }
  save(technician, edit tx, planned, secured)
  secured
}

// This also drops an isolation that was planned and never secured.
fn release(technician: Technician, edit tx: Tx, id: IsolationId, _body: NoBody) -> Isolation {
  now = minutes.now(edit tx)
  isolation = find_unreleased(edit tx, id)
  report = reports(edit tx, [isolation], now)[0]
  if report.release is not :free {
    refusal = error.conflict("Open permits depend on that isolation.", code: "isolation_held")
    fail refusals.because_of(report.held_by.map(hold => hold.permit_id), refusal)
  }

  released = Isolation { ..isolation, released_at: now, released_by: technician.id }
  save(technician, edit tx, isolation, released)
  released
}

fn save(technician: Technician, edit tx: Tx, before: Isolation, after: Isolation) {
  tx.save(access.isolations_for(technician), before, after)
}
