// The routes for permits.
import error
import json { Json }
import sql
import server/db { Page, Tx }
import server/http { Created, SignedIn }
import server/row
import server/verbs { Verbs }
import ./access { AccountId, AreaId, Crew, InCharge, IsolationId, KindId, Periods, PermitId }
import ./approvals
import ./clashes { Job, Slot }
import ./inputs { Description, NoBody, Paging }
import ./minutes { Minute, Period }
import ./permit_replies { Detail, Summary }
import ./permit_rows { Permit, PermitRow }
import ./site { Area, WorkKind }
import ./suspensions
import ./terms
import ./isolations
import ./rules
import ./refusals

pub fn add_routes(edit router: http.Router<AccountId>) {
  router.query("GET /permits", list)
  router.query("GET /permits/:id", show)
  router.change("POST /permits", request)
  router.change("POST /permits/:id/extend", extend)
  router.change("POST /permits/:id/close", close)
}

const max_open_permits_per_crew = 500
const max_extensions = 100

data Filter is http.Query {
  closed: Bool? = none,
  crew_id: AccountId? = none,
  area_id: AreaId? = none,
  offered_to: AccountId? = none,
}

fn list(_: SignedIn<AccountId>, edit tx: Tx, filter: Filter, paging: Paging) -> Page<Summary> {
  var rows = if filter.crew_id is some(id) { permit_rows.of_crew(id) } else { permit_rows.all() }
  if filter.closed is some(wanted) { rows = rows.where("(closed_at is not null) = {wanted}") }
  if filter.area_id is some(id) { rows = rows.where("area_id = {id}") }
  if filter.offered_to is some(id) {
    rows = rows.where("""
      closed_at is null
        and id in (select offer.permit_id from {access.offers()} where offer.crew_id = {id})
      """)
  }

  page = tx.page<PermitRow>(rows, "id", paging.page())
  now = minutes.now(edit tx)
  items = permit_rows.complete(edit tx, page.items).map(permit => Summary(permit, now))
  Page { items, next: page.next }
}

fn show(_: SignedIn<AccountId>, edit tx: Tx, id: PermitId) -> Detail {
  now = minutes.now(edit tx)
  permit_replies.find_detail(edit tx, id, now)
}

type IsolationIds = List<IsolationId> where it.size <= 100

// `isolation_ids` has no default, so a crew that needs none has to say so.
data NewPermit is Json {
  area_id: AreaId,
  kind_id: KindId,
  description: Description,
  isolation_ids: IsolationIds,
  starts_at: Minute?,
  ends_at: Minute,
}

fn request(crew: Crew, edit tx: Tx, new: NewPermit) -> Created<Detail> {
  // No crew gets around a suspension by asking again.
  claim if succeeds {
    any suspensions.load_permits_stopping(_, job) returned suspended {
      job.area_id == new.area_id and job.kind_id == new.kind_id and suspended.is_empty()
    }
  }

  now = minutes.now(edit tx)
  period = terms.first_period(new.starts_at, new.ends_at, now) catch e { fail refusal(e) }
  area = error.check_field("area_id", tx.find<Area>(access.areas(), new.area_id), "is unknown")
  kind =
    error.check_field("kind_id", tx.find<WorkKind>(access.work_kinds(), new.kind_id), "is unknown")
  isolation_ids = Set.of(new.isolation_ids)
  isolations.check_available(edit tx, isolation_ids)
  check_quota(edit tx, crew)

  id = row.required(tx.execute_one<PermitId>("""
    insert into {access.permits_for(crew)} (crew_id, area_id, kind_id, description)
    values ({crew.id}, {area.id}, {kind.id}, {new.description}) returning id
    """))
  tx.execute("""
    insert into {access.dependencies_for(crew)} (permit_id, isolation_id)
    select {id}, unnest({isolation_ids}::bigint[])
    """)

  job = Job { area_id: new.area_id, kind_id: new.kind_id }
  approve(edit tx, access.periods_for(crew), Slot { permit_id: id, job, period }, crew.id, now)

  // Any other refusal comes first, so this one rolls the permit back.
  suspended = suspensions.load_permits_stopping(edit tx, job)
  if not suspended.is_empty() {
    reason = error.conflict("That kind of work is suspended in that area.", code: "work_suspended")
    fail refusals.because_of(suspended, reason)
  }

  Created(permit_replies.find_detail(edit tx, id, now))
}

data Extension is Json { ends_at: Minute }

// An open permit's isolations can't have been released, so they need no check.
fn extend(in_charge: InCharge, edit tx: Tx, new: Extension) -> Detail {
  // What's checked and saved is this permit's own job, for minutes that it doesn't have yet.
  claim before save_period(_, _, wanted, _, _) {
    any permit_rows.find(_, id) returned permit {
      id == in_charge.permit_id
        and wanted.permit_id == permit.id
        and wanted.job == Job { area_id: permit.area.id, kind_id: permit.kind.id }
        and wanted.period.ends_at == new.ends_at
        and every period in permit.term.periods { period.ends_at <= wanted.period.starts_at }
    }
  }

  now = minutes.now(edit tx)
  permit = permit_rows.find(edit tx, in_charge.permit_id)
  period = permit.term.extension(new.ends_at, now) catch e { fail refusal(e) }
  if permit.term.periods.size > max_extensions {
    fail error.conflict("A permit can have {max_extensions} extensions.", code: "quota")
  }

  wanted = Slot { permit_id: permit.id, job: permit.job(), period }
  approve(edit tx, access.periods_of(in_charge), wanted, in_charge.id, now)
  permit_replies.find_detail(edit tx, permit.id, now)
}

// All of a permit's time is approved here.
fn approve(
  edit tx: Tx,
  periods: sql.Writable<Periods, sql.Everyone>,
  wanted: Slot,
  requested_by: AccountId,
  now: Minute,
) {
  approved = approvals.load(edit tx, wanted.period)
  obstacles = rules.load(edit tx).obstacles(wanted, approved)
  if not obstacles.is_empty() {
    reason = error.conflict("Incompatible work is approved nearby at that time.", code: "clash")
    fail refusals.because_of(obstacles.keys().sorted(), reason)
  }

  save_period(edit tx, periods, wanted, requested_by, now)
}

fn save_period(
  edit tx: Tx,
  periods: sql.Writable<Periods, sql.Everyone>,
  wanted: Slot,
  requested_by: AccountId,
  now: Minute,
) {
  Period { starts_at, ends_at } = wanted.period
  tx.execute("""
    insert into {periods} (permit_id, starts_at, ends_at, approved_at, requested_by)
    values ({wanted.permit_id}, {starts_at}, {ends_at}, {now}, {requested_by})
    """)
}

pub fn check_quota(edit tx: Tx, crew: Crew) {
  count = row.required(tx.one<Int>("""
    select count(*) from {permit_rows.of_crew(crew.id)} permit where closed_at is null
    """))

  if count >= max_open_permits_per_crew {
    fail error.conflict("A crew can have {max_open_permits_per_crew} open permits.", code: "quota")
  }
}

// This also withdraws a permit that hasn't begun.
fn close(in_charge: InCharge, edit tx: Tx, _body: NoBody) -> Summary {
  // A crew can't free the isolations of a job that's been stopped unfinished.
  claim if succeeds and not in_charge.is_supervisor {
    any find_open(_, id) returned permit {
      id == in_charge.permit_id and permit.term.closed_at is none and permit.suspension is none
    }
  }

  now = minutes.now(edit tx)
  permit = find_open(edit tx, in_charge.permit_id)
  if permit.suspension is not none and not in_charge.is_supervisor {
    fail error.conflict("Only a supervisor can close a suspended permit.", code: "permit_suspended")
  }

  tx.execute(
    "update {access.permit_of(in_charge)} set closed_at = {now}, closed_by = {in_charge.id}"
  )
  Summary(permit.closed(now), now)
}

// An overdue permit is still open.
pub fn check_open(closed_at: Minute?) {
  if closed_at is not none { fail refusal(:closed) }
}

// A closed permit is refused before the rest of it is read.
pub fn find_open(edit tx: Tx, id: PermitId) -> Permit {
  claim if succeeds {
    any permit_rows.complete returned permits { permits.has(result) }
  }

  found = permit_rows.find_row(edit tx, id)
  check_open(found.closed_at)
  permit_rows.complete(edit tx, [found])[0]
}

fn refusal(reason: terms.Refusal) -> error.Error {
  match reason {
    :closed => error.conflict("That permit is closed.", code: "permit_closed")
    :in_the_past => error.bad_request("A permit can't begin in the past.", code: "in_the_past")
    :ends_too_soon => error.bad_request("That end adds no time.", code: "ends_too_soon")
  }
}
