// The routes for air tests. A test is never changed. A newer one takes its place.
import error
import json { Json }
import sql { Row }
import server/db { Page, Tx }
import server/http { Created, SignedIn }
import server/row
import server/verbs { Verbs }
import ./access { AirTestId, AreaId, Technician }
import ./air { Reading }
import ./inputs { Paging }
import ./minutes { Minute, Period }
import ./site { Area }

pub fn add_routes(edit router: http.Router<Text>) {
  router.query("GET /areas/:id/air-tests", list)
  router.change("POST /areas/:id/air-tests", record)
}

// Returns the tests that bear on a window, which are the newest that counts at its start, and any
// taken from then until its end.
pub fn load(edit tx: Tx, area_id: AreaId, window: Period) -> air.Log {
  air.Log(tx.all<Reading>("""
    select taken_at, expires_at, recorded_at, null as voided_at, null as replaced_at
    from {access.air_tests()}
    where area_id = {area_id} and taken_at < {window.ends_at} and taken_at >= (
      select coalesce(max(taken_at), '-infinity') from {access.air_tests()} earlier
      where earlier.area_id = {area_id} and earlier.taken_at <= {window.starts_at}
        and (not earlier.passed or earlier.recorded_at <= {window.starts_at}))
    """))
}

data AirTest is Row {
  id: AirTestId,
  area_id: AreaId,
  taken_at: Minute,
  passed: Bool,
  expires_at: Minute?,
  recorded_at: Minute,
  recorded_by: Int,
}

AirTest is Json { writes_null = true }

fn list(_: SignedIn<Text>, edit tx: Tx, id: AreaId, paging: Paging) -> Page<AirTest> {
  area = error.found(tx.find<Area>(access.areas(), id))
  rows = access.air_tests().where("area_id = {area.id}")
  tx.page<AirTest>(rows, "taken_at desc, id desc", paging.page())
}

data NewAirTest is Json { passed: Bool, taken_at: Minute?, expires_at: Minute? }

fn record(technician: Technician, edit tx: Tx, id: AreaId, new: NewAirTest) -> Created<AirTest> {
  area = error.found(tx.find<Area>(access.areas(), id))
  now = minutes.now(edit tx)
  taken_at = new.taken_at else now
  error.check(taken_at <= now, "A test can't be recorded before it's taken.")
  if new.passed {
    error.check(
      new.expires_at is some(expiry) and expiry > taken_at,
      "A test that passed has to expire, and later than it was taken.",
    )
  } else {
    error.check(new.expires_at is none, "A test that failed stands until the next, with no expiry.")
  }

  Created(row.required(tx.execute_one<AirTest>("""
    insert into {access.air_tests_for(technician)}
      (area_id, taken_at, passed, expires_at, recorded_at, recorded_by)
    values ({area.id}, {taken_at}, {new.passed}, {new.expires_at}, {now}, {technician.id})
    returning *
    """)))
}
