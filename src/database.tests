// These send the database writes that no route should, to see that it refuses them by itself.
import keys { KeyChecks }
import sql
import server/scenarios
import server/test_db
import ./main { with_server }
import ./scenes { Staff, ask, new_isolation, painting, set_up_platform, test_keys, wellbay }

with scenarios
with Keys, KeyChecks = test_keys()

fn is_refused_by(rule: Str, statement: sql.Statement) -> Bool {
  with db.Pool = db.new_pool(), db.Db = test_db.of_scene() {
    db.transaction(tx => tx.execute(statement)) catch e { return "{e.detail()}".contains(rule) }
  }

  false
}

test "the database refuses to release an isolation that's held" {
  with_server(() => {
    Staff { ann, tess, .. } = set_up_platform()
    _ = ask(ann, painting, wellbay, "09:00", "10:00", [new_isolation(tess, "V-101")])
    expect is_refused_by(
      "held_isolation_is_not_released",
      "update isolation set released_at = now(), released_by = 1",
    )
  })
}
