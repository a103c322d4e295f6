import keys { KeyChecks }
import server/scenarios { move_clock }
import ./main { with_server }
import ./scenes { admin, at, is_conflict, new_account, new_isolation, test_keys }

with scenarios
with Keys, KeyChecks = test_keys()

test "an isolation is planned, secured once, and released once" {
  with_server(() => {
    tess = new_account("tess", "technician")
    path = "/isolations/{new_isolation(tess, "V-101")}"
    expect tess.get(path).json_at("secured_at") == "null"

    expect tess.post("{path}/secure", "").text_at("secured_at") == at("09:00")
    move_clock(1h)
    expect is_conflict(tess.post("{path}/secure", ""), "already_secured")
    expect admin().post("{path}/release", "").status() == 403
    expect tess.post("{path}/release", "").text_at("released_at") == at("10:00")
    for action in ["secure", "release"] {
      expect is_conflict(tess.post("{path}/{action}", ""), "isolation_released")
    }

    expect tess.get(path).text_at("secured_at") == at("09:00")
  })
}

test "equipment has one isolation at a time" {
  with_server(() => {
    tess = new_account("tess", "technician")
    first = new_isolation(tess, "V-101")
    expect is_conflict(tess.post("/isolations", `{"equipment":"v-101 "}`), "name_taken")

    expect tess.post("/isolations/{first}/release", "").status() == 200
    second = new_isolation(tess, "V-101")
    expect tess.get("/isolations").int_at("items.size") == 2
    expect tess.get("/isolations?released=false").int_at("items.0.id") == second
    expect tess.get("/isolations?released=true").int_at("items.size") == 1
  })
}
