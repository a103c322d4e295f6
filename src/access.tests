// These find each route by themselves, including any that are added later.
import keys { KeyChecks }
import server/access_test { Customer }
import server/request_search
import server/scenarios
import server/test_db
import ./main { with_server }
import ./scenes {
  admin, ask, ask_to_accept, ask_to_extend, ask_to_suspend, ask_to_void, at, new_account, new_area,
  new_isolation, new_kind, offer_to, painting, set_up_platform, test_air, test_keys, wellbay,
}

with scenarios
with Keys, KeyChecks = test_keys()

// Makes someone in each role and a second crew, and sends a working request to the routes that need
// an example.
fn set_up_team(name: Str) -> Customer {
  supervisor = new_account("{name} supervisor", "supervisor")
  technician = new_account("{name} technician", "technician")
  crew = new_account("{name} crew", "crew")
  other_crew = new_account("{name} other crew", "crew")

  (area, next_area) = (new_area("{name} deck"), new_area("{name} stores"))
  kind = new_kind("{name} welding", needs_air_test: true)
  for rule in ["adjacent-areas/{area}/{next_area}", "incompatible-kinds/{kind}/{kind}"] {
    _ = supervisor.put("/rules/{rule}", "")
    _ = supervisor.delete("/rules/{rule}")
    _ = supervisor.put("/rules/{rule}", "")
  }

  valve = new_isolation(technician, "{name} valve")
  _ = technician.post("/isolations/{valve}/secure", "")
  _ = new_isolation(technician, "{name} breaker")
  test_air(technician, area, "08:00", none)
  test_air(technician, area, "09:00", "11:00")
  mistake = technician.post("/areas/{area}/air-tests", `{"passed":false}`).int_at("id")
  _ = ask_to_void(technician, mistake, "{name} wrong area")

  permit = ask(crew, kind, area, "10:00", "12:00", [valve])
  _ = ask_to_extend(crew, permit.int_at("id"), "13:00")
  crew_id = permit.int_at("crew.id")

  cold_work = new_kind("{name} painting", needs_air_test: false)
  job = ask(other_crew, cold_work, area, "10:00", "12:00").int_at("id")
  _ = offer_to(crew_id, other_crew, job, "{name} sanded")
  _ = ask_to_accept(crew, job)
  _ = ask_to_suspend(technician, job, "{name} alarm")
  _ = supervisor.post("/permits/{job}/resume", "")

  // This crew sends none of the test's own requests, so it never takes up the offer.
  relief = json.object().put("name", "{name} relief").put("role", "crew").finish()
  relief_id = supervisor.post("/accounts", relief).int_at("id")
  _ = offer_to(relief_id, crew, job, "{name} primer on")
  _ = crew.delete("/permits/{job}/offer")
  _ = offer_to(relief_id, crew, job, "{name} primer dry")

  _ = crew.get("/handover?at={at("12:00")}")
  for list in ["/isolations", "/areas/{area}/air-tests", "/permits/{job}/history"] {
    _ = crew.get("{list}?after={crew.get("{list}?limit=1").text_at("next")}")
  }

  crews = [crew, other_crew]
  Customer {
    people: [supervisor, technician, crew, other_crew],
    never_changes: [
      (crews + [supervisor], "select * from isolation"),
      (crews + [supervisor], "select * from air_test"),
      (crews + [supervisor], "select * from voiding"),
      (crews + [technician], "select id, name, role, token_hash::text from account"),
      (crews + [technician], "select * from area"),
      (crews + [technician], "select * from work_kind"),
      (crews + [technician], "select * from adjacent_areas"),
      (crews + [technician], "select * from incompatible_kinds"),
      (
        [other_crew, technician],
        "select * from permit join period on permit_id = id where crew_id = {crew_id}",
      ),
      ([other_crew], "select * from permit_event where permit_id = {job}"),
      ([other_crew, technician], "select * from offer where permit_id = {job}"),
      (crews + [technician], "select * from permit_event where event = 'resumed'"),
    ],
  }
}

test "no route lets one role do another's job, or one crew change another's permit" {
  set_time_limit(5m)
  access_test.run(with_server, set_up_team, [:shared("/*")], read_rows: test_db.rows)
}

test "each record says who made it" {
  with_server(() => {
    // The admin's account is 1, Ann's is 2 and Tess's is 4.
    scenes.Staff { ann, tess, .. } = set_up_platform()
    for _ in 0..2 { _ = ask(ann, painting, wellbay, "10:00", "12:00") }
    _ = ask_to_extend(admin(), 2, "13:00")
    _ = ann.post("/permits/1/close", "")
    _ = admin().post("/permits/2/close", "")
    expect test_db.rows("select requested_by from period order by starts_at")
      == [["2"], ["2"], ["1"]]
    expect test_db.rows("select closed_by from permit order by id") == [["2"], ["1"]]

    path = "/isolations/{new_isolation(tess, "V-101")}"
    for action in ["secure", "release"] { _ = tess.post("{path}/{action}", "") }
    expect ann.get(path).int_at("secured_by") == 4 and ann.get(path).int_at("released_by") == 4

    test_air(tess, wellbay, "08:00", none)
    air = ann.get("/areas/{wellbay}/air-tests")
    expect air.int_at("items.0.recorded_by") == 4
    expect air.text_at("items.0.recorded_at") == at("09:00")
  })
}

test "no run of requests gets a 500, or reaches one of the database's own refusals" (
  seed: request_search.Seed,
) {
  set_time_limit(5m)
  request_search.run(with_server, seed, set_up_team, requests: 250)
}
