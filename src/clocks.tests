// These run a second copy of the server, on a machine whose clock is wrong.
import keys { KeyChecks }
import server/scenarios { TestClient, host, move_clock }
import server/test_db
import ./main { with_server }
import ./scenes {
  Staff, ask, at, new_isolation, painting, set_up_platform, test_air, test_keys, welding, wellbay,
}

with scenarios
with Keys, KeyChecks = test_keys()

fn start_other_copy(clock_error: Duration) {
  host("other").move_clock(clock_error)
  url = test_db.url.replace("127.0.0.1", "server")  // That's the scene's first machine.
  host("other").start_service("HOST=0.0.0.0 HOSTS=other PORT=8090 DATABASE_URL={url}")
}

fn via_other_copy(client: TestClient) -> TestClient { client.with_host("other") }

test "a failed air test stops work, even if a copy with a slower clock records it" {
  with_server(() => {
    Staff { ann, tess, .. } = set_up_platform()
    start_other_copy(clock_error: -10s)
    test_air(tess, wellbay, "09:00", "12:00")
    expect ask(ann, welding, wellbay, "09:00", "12:00").int_at("usable_minutes") == 180

    expect via_other_copy(tess).post("/areas/{wellbay}/air-tests", `{"passed":false}`).status()
      == 201
    expect ann.get("/permits/1").int_at("usable_minutes") == 0
  })
}

test "a copy with a slower clock doesn't date a release before the last permit was closed" {
  with_server(() => {
    Staff { ann, tess, .. } = set_up_platform()
    _ = tess.post("/isolations/{new_isolation(tess, "V-101")}/secure", "")
    _ = ask(ann, painting, wellbay, "09:00", "12:00", [1])
    move_clock(1h)
    start_other_copy(clock_error: -10s)

    expect ann.post("/permits/1/close", "").text_at("closed_at") == at("10:00")
    expect via_other_copy(tess).post("/isolations/1/release", "").text_at("released_at")
      == at("10:00")
    expect ann.get("/permits/1").int_at("usable_minutes") == 60
  })
}
