import sql
import server/db { Schema }
import server/scenarios { anonymous }
import server/test_db
import ./scenes { admin, ask, ask_to_void, at, new_account, new_kind, test_keys, usable_minutes }

with scenarios
with Keys, KeyChecks = test_keys()

pub fn with_server(scene: fn()) { test_db.run(main, database.Migrations.steps, scene) }

test "only supervisors hand out tokens, and a new token ends the last one" {
  with_server(() => {
    ann = new_account("ann", "crew")
    expect ann.get("/areas").status() == 200 and anonymous().get("/areas").status() == 401
    expect ann.post("/accounts/2/token", "").status() == 403
    expect admin().post("/accounts/2/token", "").status() == 201
    expect ann.get("/areas").status() == 401
  })
}

test "an account is known by its id, and not by its name" {
  with_server(() => {
    _ = new_account("ann", "crew")
    twin = admin().post("/accounts", `{"name":"ann","role":"crew"}`)
    expect twin.status() == 201 and twin.int_at("id") == 3
    for id in ["0", "-1", "99", "x"] {
      expect admin().post("/accounts/{id}/token", "").status() == 404
    }
  })
}

test "only supervisors list the accounts" {
  with_server(() => {
    expect new_account("ann", "crew").get("/accounts").status() == 403
    expect admin().get("/accounts").json_at("items")
      == `[{"id":1,"name":"admin","role":"supervisor"},{"id":2,"name":"ann","role":"crew"}]`
  })
}

test "an air test from before there was voiding isn't voided, and can be" {
  older = database.Migrations.steps[..55]  // These end just before create_voiding.
  inserts: [Sql] = [
    "insert into area (name, name_key) values ('Wellbay', 'wellbay')",
    """
      insert into air_test (area_id, taken_at, passed, recorded_at, recorded_by)
      values (1, '2020-01-01 09:00Z', false, '2020-01-01 09:00Z', 1)
      """,
  ]

  test_db.run(main, older, inserts: inserts, () => {
    tess = new_account("tess", "technician")
    expect tess.get("/areas/1/air-tests").json_at("items.0.voided") == "null"
    expect ask_to_void(tess, 1).text_at("voided.at") == at("09:00")
  })
}

test "a pass that was stored with a year's life still counts, and can be voided" {
  inserts: [Sql] = [
    "insert into area (name, name_key) values ('Wellbay', 'wellbay')",
    """
      insert into air_test (area_id, taken_at, passed, expires_at, recorded_at, recorded_by)
      values (1, '2027-01-01 09:00Z', true, '2028-01-01 09:00Z', '2027-02-01 09:00Z', 1)
      """,
  ]

  test_db.run(main, database.Migrations.steps, inserts: inserts, () => {
    (ann, tess) = (new_account("ann", "crew"), new_account("tess", "technician"))
    _ = ask(ann, new_kind("Welding", needs_air_test: true), 1, "09:00", "17:00")
    expect usable_minutes(1) == 480
    expect ask_to_void(tess, 1).status() == 200 and usable_minutes(1) == 0
  })
}
