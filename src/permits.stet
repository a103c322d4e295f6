// The routes for permits.
import error
import json { Json }
import server/db { Tx }
import server/http { Created, SignedIn }
import server/row
import server/verbs { Verbs }
import ./access { AreaId, Crew, IsolationId, KindId, PermitId }
import ./minutes { Minute }
import ./permit_rows { Summary }
import ./site { Area, WorkKind }
import ./terms
import ./isolations

pub fn add_routes(edit router: http.Router<Text>) {
  router.query("GET /permits/:id", show)
  router.change("POST /permits", request)
}

const max_open_permits_per_crew = 500

fn show(_: SignedIn<Text>, edit tx: Tx, id: PermitId) -> Summary {
  permit_rows.find(edit tx, id).summary(minutes.now())
}

type Description = Text where 1 <= it.char_count() <= 1_000
type IsolationIds = List<IsolationId> where it.size <= 100

// `isolation_ids` has no default, so a crew that needs none has to say so.
data NewPermit is Json {
  area_id: AreaId,
  kind_id: KindId,
  description: Description,
  isolation_ids: IsolationIds,
  starts_at: Minute?,
  ends_at: Minute,
}

fn request(crew: Crew, edit tx: Tx, new: NewPermit) -> Created<Summary> {
  now = minutes.now()
  period = terms.first_period(new.starts_at, new.ends_at, now) catch e { fail refusal(e) }
  area = error.check_field("area_id", tx.find<Area>(access.areas(), new.area_id), "is unknown")
  kind =
    error.check_field("kind_id", tx.find<WorkKind>(access.work_kinds(), new.kind_id), "is unknown")
  isolation_ids = Set.of(new.isolation_ids)
  isolations.check_available(edit tx, isolation_ids)
  check_quota(edit tx, crew)

  id = row.required(tx.execute_one<PermitId>("""
    insert into {access.permits_for(crew)} (crew_id, area_id, kind_id, description)
    values ({crew.id}, {area.id}, {kind.id}, {new.description}) returning id
    """))
  tx.execute("""
    insert into {access.dependencies_for(crew)} (permit_id, isolation_id)
    select {id}, unnest({isolation_ids}::bigint[])
    """)
  tx.execute("""
    insert into {access.periods_for(crew)} (permit_id, starts_at, ends_at, approved_at, requested_by)
    values ({id}, {period.starts_at}, {period.ends_at}, {now}, {crew.id})
    """)

  Created(permit_rows.find(edit tx, id).summary(now))
}

fn check_quota(edit tx: Tx, crew: Crew) {
  count = row.required(tx.one<Int>("""
    select count(*) from {access.permits()} where crew_id = {crew.id} and closed_at is null
    """))

  if count >= max_open_permits_per_crew {
    fail error.conflict("A crew can have {max_open_permits_per_crew} open permits.", code: "quota")
  }
}

fn refusal(reason: terms.Refusal) -> error.Error {
  match reason {
    :in_the_past => error.bad_request("A permit can't begin in the past.", code: "in_the_past")
    :ends_too_soon => error.bad_request("That end adds no time.", code: "ends_too_soon")
  }
}
