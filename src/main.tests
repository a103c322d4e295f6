import server/db { Schema }
import server/scenarios { anonymous }
import server/test_db
import ./scenes { new_account, admin, test_keys }

with scenarios
with Keys, KeyChecks = test_keys()

pub fn with_server(scene: fn()) { test_db.run(main, database.Migrations.steps, scene) }

test "only supervisors hand out tokens, and a new token ends the last one" {
  with_server(() => {
    ann = new_account("ann", "crew")
    expect ann.get("/areas").status() == 200 and anonymous().get("/areas").status() == 401
    expect ann.post("/accounts/2/token", "").status() == 403
    expect admin().post("/accounts/2/token", "").status() == 201
    expect ann.get("/areas").status() == 401
  })
}

test "only supervisors list the accounts" {
  with_server(() => {
    expect new_account("ann", "crew").get("/accounts").status() == 403
    expect admin().get("/accounts").json_at("items")
      == `[{"id":1,"name":"admin","role":"supervisor"},{"id":2,"name":"ann","role":"crew"}]`
  })
}
