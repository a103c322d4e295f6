// The routes for air tests. A test is never changed. A newer one takes its place, or it's voided.
import error
import json { Json }
import sql { Row }
import server/db { Page, Tx }
import server/http { Created, SignedIn }
import server/row
import server/verbs { Verbs }
import ./access { AirTestId, AirTests, AreaId, PersonId, Technician }
import ./air { Reading }
import ./inputs { Description, Paging }
import ./minutes { Minute, Period }
import ./site { Area }

pub fn add_routes(edit router: http.Router<Text>) {
  router.query("GET /areas/:id/air-tests", list)
  router.change("POST /areas/:id/air-tests", record)
  router.change("POST /air-tests/:id/void", void)
}

data AirTestRow is Row {
  id: AirTestId,
  area_id: AreaId,
  passed: Bool,
  reading: Reading,
  recorded_by: Int,
  note: Text?,
  voided_by: PersonId?,
}

fn all() -> sql.Rows<AirTestRow> {
  """
    select * from {access.air_tests()}
      left join {access.voidings()} on voiding.air_test_id = air_test.id
    """
}

fn unvoided() -> sql.Rows<AirTests> {
  access.air_tests()
    .where("not exists (select 1 from {access.voidings()} where voiding.air_test_id = air_test.id)")
}

// Returns the tests that bear on a window, which are the newest that counts at its start, and any
// taken from then until its end. One that was voided by its start can't have cost any of it.
pub fn load(edit tx: Tx, area_id: AreaId, window: Period) -> air.Log {
  air.Log(tx.all<Reading>("""
    select taken_at, expires_at, recorded_at, voided_at, replaced_at from {all()} test
    where area_id = {area_id} and taken_at < {window.ends_at} and taken_at >= coalesce(
      (select taken_at from {unvoided()}
        where air_test.area_id = {area_id} and air_test.taken_at <= {window.starts_at}
          and (not air_test.passed or air_test.recorded_at <= {window.starts_at})
        order by air_test.taken_at desc limit 1),
      '-infinity')
      and (voided_at is null or voided_at > {window.starts_at})
    """))
}

data Voiding is Json { note: Text, at: Minute, by: PersonId }

data AirTest {
  id: AirTestId,
  area_id: AreaId,
  taken_at: Minute,
  passed: Bool,
  expires_at: Minute?,
  recorded_at: Minute,
  recorded_by: Int,
  voided: Voiding?,
}

AirTest is Json { writes_null = true }

fn AirTestRow.voiding(self) -> Voiding? {
  Voiding { note: try @note, at: try @reading.voided_at, by: try @voided_by }
}

fn AirTestRow.shown(self) -> AirTest {
  AirTest {
    id: @id,
    area_id: @area_id,
    taken_at: @reading.taken_at,
    passed: @passed,
    expires_at: @reading.expires_at,
    recorded_at: @reading.recorded_at,
    recorded_by: @recorded_by,
    voided: @voiding(),
  }
}

fn find(edit tx: Tx, id: AirTestId) -> AirTestRow { error.found(tx.find<AirTestRow>(all(), id)) }

fn list(_: SignedIn<Text>, edit tx: Tx, id: AreaId, paging: Paging) -> Page<AirTest> {
  area = error.found(tx.find<Area>(access.areas(), id))
  rows = all().where("area_id = {area.id}")
  page = tx.page<AirTestRow>(rows, "taken_at desc, id desc", paging.page())
  Page { items: page.items.map(found => found.shown()), next: page.next }
}

data NewAirTest is Json { passed: Bool, taken_at: Minute?, expires_at: Minute? }

const minutes_per_day = 24 * 60

// Refuses dates so far out that they must have been mistyped.
fn check_no_slip(taken_at: Minute, new: NewAirTest, now: Minute) {
  if Int(now) - Int(taken_at) >= minutes_per_day {
    fail error.with_field(error.bad_request("must be less than 24 hours ago"), "taken_at")
  }

  if new.passed
      and new.expires_at is some(expiry)
      and Int(expiry) - Int(taken_at) > minutes_per_day {
    fail error.with_field(error.bad_request("must be within 24 hours of the test"), "expires_at")
  }
}

fn record(technician: Technician, edit tx: Tx, id: AreaId, new: NewAirTest) -> Created<AirTest> {
  area = error.found(tx.find<Area>(access.areas(), id))
  now = minutes.now(edit tx)
  taken_at = new.taken_at else now
  check_no_slip(taken_at, new, now)
  error.check(taken_at <= now, "A test can't be recorded before it's taken.")
  if new.passed {
    error.check(
      new.expires_at is some(expiry) and expiry > taken_at,
      "A test that passed has to expire, and later than it was taken.",
    )
  } else {
    error.check(new.expires_at is none, "A test that failed stands until the next, with no expiry.")
  }

  reading = Reading { taken_at, expires_at: new.expires_at, recorded_at: now }
  added = save(edit tx, technician, area.id, reading)
  Created(find(edit tx, added).shown())
}

fn save(edit tx: Tx, technician: Technician, area_id: AreaId, reading: Reading) -> AirTestId {
  Reading { taken_at, expires_at, recorded_at, .. } = reading
  passed = expires_at is not none
  row.required(tx.execute_one<AirTestId>("""
    insert into {access.air_tests_for(technician)}
      (area_id, taken_at, passed, expires_at, recorded_at, recorded_by)
    values ({area_id}, {taken_at}, {passed}, {expires_at}, {recorded_at}, {technician.id})
    returning id
    """))
}

data NewVoiding is Json { note: Description }

fn void(technician: Technician, edit tx: Tx, id: AirTestId, new: NewVoiding) -> AirTest {
  now = minutes.now(edit tx)
  mistake = find(edit tx, id)
  if mistake.reading.voided_at is not none {
    fail error.conflict("That test is already voided.", code: "already_voided")
  }

  save_voiding(edit tx, technician, mistake, new.note, now)
  find(edit tx, id).shown()
}

// The newer tests may be voided later, so this keeps the minute in which the first of them counted.
fn save_voiding(edit tx: Tx, technician: Technician, mistake: AirTestRow, note: Str, now: Minute) {
  tx.execute("""
    insert into {access.voidings_by(technician)}
      (air_test_id, note, voided_at, voided_by, replaced_at)
    values ({mistake.id}, {note}, {now}, {technician.id}, (
      select min(case when passed then recorded_at else taken_at end) from {unvoided()}
      where area_id = {mistake.area_id} and taken_at > {mistake.reading.taken_at}))
    """)
}
