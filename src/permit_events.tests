import keys { KeyChecks }
import server/scenarios { anonymous }
import ./by_hand { store_event }
import ./main { with_server }
import ./scenes { Staff, ask, at, painting, set_up_platform, test_keys, wellbay }

with scenarios
with Keys, KeyChecks = test_keys()

test "anyone who's signed in can page through a permit's own history, in the order of its events" {
  with_server(() => {
    Staff { ann, bo, tess } = set_up_platform()
    for _ in 0..2 { _ = ask(ann, painting, wellbay, "09:00", "12:00") }

    // The clock may be set back.
    for time in ["09:30", "09:29"] { store_event(at(time)) }
    first = bo.get("/permits/1/history?limit=1")
    expect first.json_at("items")
      == `[{"event":"suspended","at":"2027-03-01T09:30:00Z","by":1,"note":"Alarm","from_crew_id":null}]`
    second = tess.get("/permits/1/history?limit=1&after={first.text_at("next")}")
    expect second.text_at("items.0.at") == at("09:29")

    expect ann.get("/permits/2/history").json_at("items") == "[]"
    expect ann.get("/permits/3/history").status() == 404
    expect anonymous().get("/permits/1/history").status() == 401
  })
}
