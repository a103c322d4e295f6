// The routes for air tests. A test is never changed. A newer one takes its place, or it's voided.
import error
import json { Json }
import sql { Row }
import server/db { Page, Tx }
import server/http { Created, SignedIn }
import server/row
import server/row_ids
import server/verbs { Verbs }
import ./access { AccountId, AirTestId, AirTests, AreaId, Technician }
import ./air { Reading }
import ./inputs { Description, Paging }
import ./minutes { Minute, Period, minutes_per_day }
import ./site { Area }

pub fn add_routes(edit router: http.Router<AccountId>) {
  router.query("GET /areas/:id/air-tests", list)
  router.change("POST /areas/:id/air-tests", record)
  router.change("POST /air-tests/:id/void", void)
}

data Voiding is Json { note: Text, at: Minute, by: AccountId }

// An air test as replies show it. Timelines go by an `air.Reading`, which has only its times.
data AirTest {
  id: AirTestId,
  area_id: AreaId,
  taken_at: Minute,
  passed: Bool,
  expires_at: Minute?,
  recorded_at: Minute,
  recorded_by: AccountId,
  voided: Voiding? = none,
}

AirTest is Json { writes_null = true }
AirTest is Row { skip voided }
AirTest is row_ids.Searchable

// A row can't have an optional record, so these are all null unless the test is voided.
data VoidingColumns is Row { note: Text?, voided_at: Minute?, voided_by: AccountId? }

fn VoidingColumns.voiding(self) -> Voiding? {
  Voiding { note: try @note, at: try @voided_at, by: try @voided_by }
}

data AirTestRow is Row { air_test: AirTest, joined: VoidingColumns }

fn AirTestRow.shown(self) -> AirTest { AirTest { ..@air_test, voided: @joined.voiding() } }

fn all() -> sql.Rows<AirTestRow> {
  """
    select * from {access.air_tests()}
      left join {access.voidings()} on voiding.air_test_id = air_test.id
    """
}

fn unvoided() -> sql.Rows<AirTests> {
  access.air_tests()
    .where("not exists (select 1 from {access.voidings()} where voiding.air_test_id = air_test.id)")
}

// Returns the tests that bear on a window, which are the newest that counts at its start, and any
// taken from then until its end. One that was voided by its start can't have cost any of it.
pub fn load(edit tx: Tx, area_id: AreaId, window: Period) -> air.Log {
  air.Log(tx.all<Reading>("""
    select taken_at, expires_at, recorded_at, voided_at, replaced_at
    from {access.air_tests()} test left join {access.voidings()} on voiding.air_test_id = test.id
    where area_id = {area_id} and taken_at < {window.ends_at} and taken_at >= coalesce(
      (select taken_at from {unvoided()}
        where air_test.area_id = {area_id} and air_test.taken_at <= {window.starts_at}
          and (not air_test.passed or air_test.recorded_at <= {window.starts_at})
        order by air_test.taken_at desc limit 1),
      '-infinity')
      and (voided_at is null or voided_at > {window.starts_at})
    """))
}

fn find(edit tx: Tx, id: AirTestId) -> AirTest {
  error.found(tx.find<AirTestRow>(all(), id)).shown()
}

fn list(_: SignedIn<AccountId>, edit tx: Tx, id: AreaId, paging: Paging) -> Page<AirTest> {
  area = error.found(tx.find<Area>(access.areas(), id))
  rows = all().where("area_id = {area.id}")
  page = tx.page<AirTestRow>(rows, "taken_at desc, id desc", paging.page())
  Page { items: page.items.map(found => found.shown()), next: page.next }
}

data NewAirTest is Json { passed: Bool, taken_at: Minute?, expires_at: Minute? }

type Refusal = too_old | lasts_too_long | not_yet_taken | pass_needs_expiry | failure_has_expiry

// Fails with the first thing that's wrong. The limits of a day catch a mistyped date.
fn NewAirTest.reading(self, now: Minute) -> Reading {
  taken_at = @taken_at else now
  lasts = @expires_at.map(expiry => Int(expiry) - Int(taken_at))
  if Int(now) - Int(taken_at) >= minutes_per_day { fail Refusal.too_old }
  if @passed and lasts is some(length) and length > minutes_per_day { fail Refusal.lasts_too_long }
  if taken_at > now { fail Refusal.not_yet_taken }
  if @passed and not (lasts is some(length) and length > 0) { fail Refusal.pass_needs_expiry }
  if not @passed and lasts is not none { fail Refusal.failure_has_expiry }
  Reading { taken_at, expires_at: @expires_at, recorded_at: now }
}

fn refusal(reason: Refusal) -> error.Error {
  match reason {
    :too_old => error.with_field(error.bad_request("must be less than 24 hours ago"), "taken_at")
    :lasts_too_long =>
      error.with_field(error.bad_request("must be within 24 hours of the test"), "expires_at")
    :not_yet_taken => error.bad_request("A test can't be recorded before it's taken.")
    :pass_needs_expiry =>
      error.bad_request("A test that passed has to expire, and later than it was taken.")
    :failure_has_expiry =>
      error.bad_request("A test that failed stands until the next, with no expiry.")
  }
}

fn record(technician: Technician, edit tx: Tx, id: AreaId, new: NewAirTest) -> Created<AirTest> {
  area = error.found(tx.find<Area>(access.areas(), id))
  now = minutes.now(edit tx)
  reading = new.reading(now) catch e { fail refusal(e) }
  added = save(edit tx, technician, area.id, reading)
  Created(find(edit tx, added))
}

fn save(edit tx: Tx, technician: Technician, area_id: AreaId, reading: Reading) -> AirTestId {
  Reading { taken_at, expires_at, recorded_at, .. } = reading
  passed = expires_at is not none
  row.required(tx.execute_one<AirTestId>("""
    insert into {access.air_tests_for(technician)}
      (area_id, taken_at, passed, expires_at, recorded_at, recorded_by)
    values ({area_id}, {taken_at}, {passed}, {expires_at}, {recorded_at}, {technician.id})
    returning id
    """))
}

data NewVoiding is Json { note: Description }

fn void(technician: Technician, edit tx: Tx, id: AirTestId, new: NewVoiding) -> AirTest {
  now = minutes.now(edit tx)
  mistake = find(edit tx, id)
  if mistake.voided is not none {
    fail error.conflict("That test is already voided.", code: "already_voided")
  }

  save_voiding(edit tx, technician, mistake, new.note, now)
  find(edit tx, id)
}

// The newer tests may be voided later, so this keeps the minute in which the first of them counted.
fn save_voiding(edit tx: Tx, technician: Technician, mistake: AirTest, note: Str, now: Minute) {
  tx.execute("""
    insert into {access.voidings_by(technician)}
      (air_test_id, note, voided_at, voided_by, replaced_at)
    values ({mistake.id}, {note}, {now}, {technician.id}, (
      select min(case when passed then recorded_at else taken_at end) from {unvoided()}
      where area_id = {mistake.area_id} and taken_at > {mistake.taken_at}))
    """)
}
