import json
import keys { KeyChecks }
import server/scenarios { move_clock }
import ./main { with_server }
import ./scenes {
  Staff, admin, ask, at, deck, new_account, new_area, set_up_platform, test_air, test_keys,
  timeline_of, usable_minutes, welding,
}

with scenarios
with Keys, KeyChecks = test_keys()

test "a technician records air tests, and the newest is listed first" {
  with_server(() => {
    (tess, path) = (new_account("tess", "technician"), "/areas/{new_area("Wellbay")}/air-tests")
    failed = tess.post(path, `{"passed":false}`)
    expect failed.status() == 201 and failed.text_at("taken_at") == at("09:00")

    earlier =
      `{"passed":true,"taken_at":"2027-03-01T09:30:00+01:00","expires_at":"2027-03-01T12:00:00Z"}`
    expect tess.post(path, earlier).text_at("taken_at") == at("08:30")
    expect admin().post(path, earlier).status() == 403
    expect tess.post("/areas/9/air-tests", earlier).status() == 404

    first = admin().get("{path}?limit=1")
    expect first.json_at("items.0.passed") == "false"
    second = admin().get("{path}?after={first.text_at("next")}")
    expect second.text_at("items.0.expires_at") == at("12:00")
  })
}

test "an air test that makes no sense is refused" {
  with_server(() => {
    (tess, path) = (new_account("tess", "technician"), "/areas/{new_area("Wellbay")}/air-tests")
    for body in [
      json.object().put("passed", true).finish(),
      json.object().put("expires_at", at("12:00")).finish(),
      json.object().put("passed", true).put("expires_at", at("09:00")).finish(),
      json.object().put("passed", false).put("expires_at", at("12:00")).finish(),
      json.object().put("passed", false).put("taken_at", at("09:01")).finish(),
    ] {
      expect tess.post(path, body).status() == 400
    }

    expect tess.get(path).int_at("items.size") == 0
  })
}

test "a late pass doesn't make earlier work look sound, but a late failure counts against it" {
  with_server(() => {
    Staff { ann, tess, .. } = set_up_platform()
    for _ in 0..2 { _ = ask(ann, welding, deck, "09:00", "12:00") }
    move_clock(45m)
    _ = ann.post("/permits/2/close", "")

    move_clock(15m)
    test_air(tess, deck, "09:00", "11:00")
    expect timeline_of(1) == "09:00 air_untested, 10:00 usable, 11:00 air_test_expired"
    expect usable_minutes(2) == 0

    move_clock(30m)
    test_air(tess, deck, "10:15", none)
    expect usable_minutes(1) == 15

    move_clock(10m)
    test_air(tess, deck, "10:10", "12:00")
    expect timeline_of(1) == "09:00 air_untested, 10:00 usable, 10:15 air_test_failed"

    move_clock(10m)
    test_air(tess, deck, "10:20", "12:00")
    expect timeline_of(1) == "09:00 air_untested, 10:00 usable, 10:15 air_test_failed, 10:50 usable"
    expect usable_minutes(1) == 85
  })
}

test "a pass from before a permit began doesn't hide an older test until it's recorded" {
  with_server(() => {
    Staff { ann, tess, .. } = set_up_platform()
    _ = ask(ann, welding, deck, "09:00", "12:00")
    before = each("air_untested", "air_test_failed")
    if before == "air_test_failed" { test_air(tess, deck, "08:00", none) }

    move_clock(1h)
    test_air(tess, deck, "08:30", "12:00")
    expect timeline_of(1) == "09:00 {before}, 10:00 usable"
  })
}
