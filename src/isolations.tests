import keys { KeyChecks }
import tasks
import server/scenarios { move_clock }
import ./main { with_server }
import ./scenes {
  Staff, admin, ask, at, is_conflict, new_account, new_isolation, painting, set_up_platform,
  test_keys, wellbay,
}

with scenarios
with Keys, KeyChecks = test_keys()

test "an isolation is planned, secured once, and released once" {
  with_server(() => {
    tess = new_account("tess", "technician")
    path = "/isolations/{new_isolation(tess, "V-101")}"
    expect tess.get(path).json_at("secured_at") == "null"

    expect tess.post("{path}/secure", "").text_at("secured_at") == at("09:00")
    move_clock(1h)
    expect is_conflict(tess.post("{path}/secure", ""), "already_secured")
    expect admin().post("{path}/release", "").status() == 403
    expect tess.post("{path}/release", "").text_at("released_at") == at("10:00")
    for action in ["secure", "release"] {
      expect is_conflict(tess.post("{path}/{action}", ""), "isolation_released")
    }

    expect tess.get(path).text_at("secured_at") == at("09:00")
  })
}

test "equipment has one isolation at a time" {
  with_server(() => {
    tess = new_account("tess", "technician")
    first = new_isolation(tess, "V-101")
    expect is_conflict(tess.post("/isolations", `{"equipment":"v-101 "}`), "name_taken")

    expect tess.post("/isolations/{first}/release", "").status() == 200
    second = new_isolation(tess, "V-101")
    expect tess.get("/isolations").int_at("items.size") == 2
    expect tess.get("/isolations?released=false").int_at("items.0.id") == second
    expect tess.get("/isolations?released=true").int_at("items.size") == 1
  })
}

test "a shared isolation is held until its last permit is closed, however late that is" {
  with_server(() => {
    Staff { ann, bo, tess } = set_up_platform()
    valve = new_isolation(tess, "V-101")
    path = "/isolations/{valve}"
    expect tess.get(path).text_at("earliest_release_at") == at("09:00")

    _ = ask(ann, painting, wellbay, "13:00", "15:00", [valve])
    _ = ask(bo, painting, wellbay, "09:00", "11:00", [valve])
    _ = ask(bo, painting, wellbay, "09:00", "20:00")
    expect tess.get(path).text_at("release") == "held"
    expect tess.get("/isolations").text_at("items.0.earliest_release_at") == at("15:00")
    refused = tess.post("{path}/release", "")
    expect is_conflict(refused, "isolation_held") and refused.json_at("permit_ids") == "[1,2]"

    _ = ann.post("/permits/1/close", "")
    expect tess.get(path).text_at("earliest_release_at") == at("11:00")

    move_clock(2h)
    late = tess.get(path)
    expect late.text_at("release") == "overdue" and late.json_at("earliest_release_at") == "null"
    expect tess.post("{path}/release", "").json_at("permit_ids") == "[2]"

    _ = bo.post("/permits/2/close", "")
    expect tess.get(path).text_at("release") == "free"
    expect tess.post("{path}/release", "").status() == 200
    expect tess.get(path).text_at("release") == "released"
  })
}

test "when a release races a request, only one of them succeeds" {
  with_server(() => {
    Staff { ann, tess, .. } = set_up_platform()
    valve = new_isolation(tess, "V-101")
    first = each(0, 1)
    statuses = tasks.map_index(2, i => {
      if i == first { return tess.post("/isolations/{valve}/release", "").status() }
      ask(ann, painting, wellbay, "10:00", "12:00", [valve]).status()
    })

    expect statuses.sorted() is [200 | 201, 409]
  })
}
