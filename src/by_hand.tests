// Helpers that write straight to a scene's database, for rows that no route would add, or that
// would take too long to ask for.
import sql
import server/db
import server/test_db

pub fn send(statement: sql.Statement) {
  with db.Pool = db.new_pool(), db.Db = test_db.of_scene() {
    db.transaction(tx => tx.execute(statement))
  }
}

// Suspends permit 1.
pub fn store_event(recorded_at: Str) {
  send("""
    insert into permit_event (permit_id, event, recorded_by, note, recorded_at)
    values (1, 'suspended', 1, 'Alarm', {recorded_at}::text::timestamptz)
    """)
}

// Each is approved from 10:00 to 12:00, and has no isolations.
pub fn store_permits(count: Int, crew: Int, kind: Int, area: Int, description: Str = "x") {
  send("""
    with added as (
      insert into permit (crew_id, area_id, kind_id, description)
      select {crew}, {area}, {kind}, {description}
      from generate_series(1, {count}::int) returning id)
    insert into period (permit_id, starts_at, ends_at, approved_at, requested_by)
    select id, '2027-03-01 10:00Z', '2027-03-01 12:00Z', '2027-03-01 09:00Z', {crew} from added
    """)
}
