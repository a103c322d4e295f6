import json
import keys { KeyChecks }
import tasks
import server/scenarios { move_clock }
import ./main { with_server }
import ./scenes {
  Staff, admin, ask, ask_to_resume, ask_to_suspend, ask_to_void, at, deck, history_of, is_bad_field,
  is_conflict, move_to, new_account, new_area, send_air_test, set_up_day_shift, set_up_platform,
  test_air, test_keys, timeline_of, usable_minutes, welding, wellbay,
}

with scenarios
with Keys, KeyChecks = test_keys()

test "a technician records air tests, and the newest is listed first" {
  with_server(() => {
    (tess, path) = (new_account("tess", "technician"), "/areas/{new_area("Wellbay")}/air-tests")
    failed = tess.post(path, `{"passed":false}`)
    expect failed.status() == 201 and failed.text_at("taken_at") == at("09:00")
    expect failed.json_at("voided") == "null"

    earlier =
      `{"passed":true,"taken_at":"2027-03-01T09:30:00+01:00","expires_at":"2027-03-01T12:00:00Z"}`
    expect tess.post(path, earlier).text_at("taken_at") == at("08:30")
    expect admin().post(path, earlier).status() == 403
    expect tess.post("/areas/9/air-tests", earlier).status() == 404

    first = admin().get("{path}?limit=1")
    expect first.json_at("items.0.passed") == "false"
    second = admin().get("{path}?after={first.text_at("next")}")
    expect second.text_at("items.0.expires_at") == at("12:00")
  })
}

test "an air test that makes no sense is refused" {
  with_server(() => {
    (tess, path) = (new_account("tess", "technician"), "/areas/{new_area("Wellbay")}/air-tests")
    for body in [
      json.object().put("passed", true).finish(),
      json.object().put("expires_at", at("12:00")).finish(),
      json.object().put("passed", true).put("expires_at", at("09:00")).finish(),
      json.object().put("passed", false).put("expires_at", at("12:00")).finish(),
      json.object().put("passed", false).put("taken_at", at("09:01")).finish(),
    ] {
      expect tess.post(path, body).status() == 400
    }

    expect tess.get(path).int_at("items.size") == 0
  })
}

test "a test that was taken 24 hours ago or more is refused" {
  with_server(() => {
    tess = set_up_day_shift().tess
    move_to("09:30")
    for taken_at in ["1970-01-01T00:00:00Z", "2026-03-01T09:30:00Z", "2027-02-28T09:30:00Z"] {
      expect is_bad_field(send_air_test(tess, wellbay, taken_at, none), "taken_at")
      expect is_bad_field(
        send_air_test(tess, wellbay, taken_at, "2027-03-01T16:00:00Z"),
        "taken_at",
      )
    }

    expect tess.get("/areas/{wellbay}/air-tests").int_at("items.size") == 1
    expect send_air_test(tess, wellbay, "2027-02-28T09:31:00Z", none).status() == 201
  })
}

test "a pass that lasts more than 24 hours is refused" {
  with_server(() => {
    tess = set_up_day_shift().tess
    move_to("09:30")
    for expires_at in ["2027-03-02T09:01:00Z", "2028-03-01T09:00:00Z", "9999-12-31T23:59:00Z"] {
      expect is_bad_field(
        send_air_test(tess, deck, "2027-03-01T09:00:00Z", expires_at),
        "expires_at",
      )
    }

    expect is_bad_field(send_air_test(tess, deck, none, "2027-03-02T09:31:00Z"), "expires_at")
    expect tess.get("/areas/{deck}/air-tests").int_at("items.size") == 0
    expect send_air_test(tess, deck, "2027-03-01T09:00:00Z", "2027-03-02T09:00:00Z").status() == 201
    expect send_air_test(tess, deck, none, "2027-03-02T09:30:00Z").status() == 201
  })
}

test "of several faults in a test, its age is named first, and then a pass's length" {
  with_server(() => {
    (tess, path) = (set_up_day_shift().tess, "/areas/{wellbay}/air-tests")
    (two_days_ago, in_two_days) = ("2027-02-27T09:00:00Z", "2027-03-03T09:00:00Z")
    old = json.object().put("taken_at", two_days_ago)
    early = json.object().put("passed", true).put("taken_at", at("10:00"))
    cases: List<(Text, Text?)> = [
      (old.put("passed", true).finish(), "taken_at"),
      (old.put("passed", false).put("expires_at", at("12:00")).finish(), "taken_at"),
      (early.put("expires_at", in_two_days).finish(), "expires_at"),
      (early.put("expires_at", at("11:00")).finish(), none),
      (json.object().put("passed", false).put("expires_at", in_two_days).finish(), none),
    ]

    for (body, field) in cases {
      refused = tess.post(path, body)
      expect refused.status() == 400 and json.parse(refused.body).at("field").opt_text() == field
    }

    expect tess.post("/areas/99/air-tests", old.put("passed", false).finish()).status() == 404
  })
}

test "a late pass doesn't make earlier work look sound, but a late failure counts against it" {
  with_server(() => {
    Staff { ann, tess, .. } = set_up_platform()
    for _ in 0..2 { _ = ask(ann, welding, deck, "09:00", "12:00") }
    move_clock(45m)
    _ = ann.post("/permits/2/close", "")

    move_clock(15m)
    test_air(tess, deck, "09:00", "11:00")
    expect timeline_of(1) == "09:00 air_untested, 10:00 usable, 11:00 air_test_expired"
    expect usable_minutes(2) == 0

    move_clock(30m)
    test_air(tess, deck, "10:15", none)
    expect usable_minutes(1) == 15

    move_clock(10m)
    test_air(tess, deck, "10:10", "12:00")
    expect timeline_of(1) == "09:00 air_untested, 10:00 usable, 10:15 air_test_failed"

    move_clock(10m)
    test_air(tess, deck, "10:20", "12:00")
    expect timeline_of(1) == "09:00 air_untested, 10:00 usable, 10:15 air_test_failed, 10:50 usable"
    expect usable_minutes(1) == 85
  })
}

test "a pass from before a permit began doesn't hide an older test until it's recorded" {
  with_server(() => {
    Staff { ann, tess, .. } = set_up_platform()
    _ = ask(ann, welding, deck, "09:00", "12:00")
    before = each("air_untested", "air_test_failed")
    if before == "air_test_failed" { test_air(tess, deck, "08:00", none) }

    move_clock(1h)
    test_air(tess, deck, "08:30", "12:00")
    expect timeline_of(1) == "09:00 {before}, 10:00 usable"
  })
}

// ## Voiding

// Permits 1 and 2 are then welding in the wellbay and on the deck. Test 1 is the wellbay's.
fn set_up_two_welds() -> Staff {
  staff = set_up_platform()
  test_air(staff.tess, wellbay, "09:00", "12:00")
  for area in [wellbay, deck] { _ = ask(staff.ann, welding, area, "09:00", "17:00") }
  staff
}

test "any technician can void a pass, which stays in its list but no longer counts" {
  with_server(() => {
    (tess, theo) = (set_up_two_welds().tess, new_account("theo", "technician"))
    move_to("10:00")
    test_air(tess, deck, "10:00", "16:00")
    expect usable_minutes(2) == 360
    before = tess.get("/areas/{deck}/air-tests").json_at("items.0")

    move_to("10:20")
    voided = ask_to_void(theo, 2)
    after = before.replace("null", `{"note":"Wrong area","at":"2027-03-01T10:20:00Z","by":5}`)
    expect voided.status() == 200 and voided.body == after and after != before
    expect tess.get("/areas/{deck}/air-tests").json_at("items") == "[{after}]"
    expect usable_minutes(2) == 0 and timeline_of(2) == "09:00 air_untested"
    expect usable_minutes(1) == 180
    expect tess.get("/areas/{wellbay}/air-tests").json_at("items.0.voided") == "null"
  })
}

test "once a pass is voided, the one before it decides" {
  with_server(() => {
    tess = set_up_two_welds().tess
    move_to("10:00")
    test_air(tess, wellbay, "10:00", "23:00")
    expect usable_minutes(1) == 480

    move_to("11:00")
    _ = ask_to_void(tess, 2)
    expect timeline_of(1) == "09:00 usable, 12:00 air_test_expired"
    (own, list) = (tess.get("/permits/1"), tess.get("/handover?at={at("11:00")}"))
    for i in 0..2 {
      expect list.json_at("permits.0.timeline.{i + 1}") == own.json_at("timeline.{i}")
    }

    move_to("11:30")
    test_air(tess, wellbay, "11:30", "15:00")
    expect usable_minutes(1) == 360
    expect tess.get("/areas/{wellbay}/air-tests").int_at("items.1.id") == 2
  })
}

test "a failure stands again once the pass after it is voided" {
  with_server(() => {
    tess = set_up_two_welds().tess
    move_to("10:00")
    test_air(tess, wellbay, "10:00", none)
    move_to("10:30")
    test_air(tess, wellbay, "10:30", "16:00")
    expect usable_minutes(1) == 390

    move_to("10:40")
    _ = ask_to_void(tess, 3)
    expect usable_minutes(1) == 60 and timeline_of(1) == "09:00 usable, 10:00 air_test_failed"
  })
}

test "a failure that's voided in its own minute costs nothing" {
  with_server(() => {
    tess = set_up_two_welds().tess
    move_to("10:00")
    test_air(tess, wellbay, "10:00", none)
    expect usable_minutes(1) == 60
    _ = ask_to_void(tess, 2)
    expect usable_minutes(1) == 180
  })
}

test "voiding gives back no minute that has gone by unusable" {
  with_server(() => {
    tess = set_up_two_welds().tess
    move_to(each("10:00", "10:20"))
    test_air(tess, wellbay, "10:00", none)
    move_to("10:20")
    _ = ask_to_void(tess, 2)

    move_to("11:00")
    test_air(tess, wellbay, "11:00", "11:10")
    move_to("11:30")
    _ = ask_to_void(tess, 3)
    expect usable_minutes(1) == 140
    expect timeline_of(1)
      == "09:00 usable, 10:00 air_test_failed, 10:20 usable, 11:10 air_test_expired, "
        + "11:30 usable, 12:00 air_test_expired"
  })
}

test "a voided failure only costs the time after its retest if that was voided first" {
  with_server(() => {
    tess = set_up_two_welds().tess
    move_to("10:30")
    test_air(tess, wellbay, "10:00", none)
    test_air(tess, wellbay, "10:25", "16:00")
    test_air(tess, deck, "10:10", none)

    move_to("10:40")
    (first, second, usable_at) = each((2, 3, "10:30"), (3, 2, "10:40"))
    for id in [first, second] { _ = ask_to_void(tess, id) }
    expect timeline_of(1)
      == "09:00 usable, 10:00 air_test_failed, {usable_at} usable, 12:00 air_test_expired"
  })
}

test "a voided pass is no retest, but voiding one doesn't undo a resumption" {
  with_server(() => {
    tess = set_up_two_welds().tess
    move_to("10:00")
    _ = ask_to_suspend(tess, 1)
    move_to("10:10")
    test_air(tess, wellbay, "10:10", "16:00")
    move_to("10:15")
    _ = ask_to_void(tess, 2)
    move_to("10:20")
    expect is_conflict(ask_to_resume(1), "retest_needed")

    move_to("10:30")
    test_air(tess, wellbay, "10:30", "16:00")
    expect ask_to_resume(1).status() == 200
    move_to("10:40")
    _ = ask_to_void(tess, 3)
    expect tess.get("/permits/1").json_at("suspension") == "null" and usable_minutes(1) == 150
    expect history_of(1) == "10:00 suspended, 10:30 resumed"
  })
}

test "only a technician voids a test, and has to say why" {
  with_server(() => {
    Staff { ann, tess, .. } = set_up_two_welds()
    is_voided = each(false, true)
    if is_voided { _ = ask_to_void(tess, 1) }
    before = tess.get("/areas/{wellbay}/air-tests").body

    for other in [ann, admin()] {
      for note in ["Misread", "   "] { expect ask_to_void(other, 1, note).status() == 403 }
    }

    expect ask_to_void(tess, 99).status() == 404 and ask_to_void(tess, 99, "").status() == 400
    expect is_bad_field(tess.post("/air-tests/1/void", `{}`), "note")
    for note in ["", "   ", "\u{200b}", "x".repeat(1_001)] {
      expect is_bad_field(ask_to_void(tess, 1, note), "note")
    }

    expect tess.get("/areas/{wellbay}/air-tests").body == before
    expect usable_minutes(1) == if is_voided { 0 } else { 180 }
  })
}

test "when two technicians void a test at once, just one succeeds" {
  with_server(() => {
    technicians = [set_up_two_welds().tess, new_account("theo", "technician")]
    replies = tasks.map([0, 1], i => ask_to_void(technicians[i], 1, "Reason {i}"))
    winner = if replies[0].status() == 200 { 0 } else { 1 }
    expect replies[winner].status() == 200 and is_conflict(replies[1 - winner], "already_voided")

    list = admin().get("/areas/{wellbay}/air-tests")
    expect list.text_at("items.0.voided.note") == "Reason {winner}"
    expect list.int_at("items.0.voided.by") == scenes.tess_id + winner
  })
}

test "whatever fails, a retried voiding succeeds, and is the only one" {
  set_time_limit(2m)
  with_server(() => {
    tess = new_account("tess", "technician")
    test_air(tess, new_area("Wellbay"), "09:00", "12:00")
    retrying = tess.with_header("idempotency-key", "a")
    _ = simulate(() => ask_to_void(retrying, 1))

    voided = ask_to_void(retrying, 1)
    expect voided.status() == 200 and is_conflict(ask_to_void(tess, 1, "Again"), "already_voided")
    expect tess.get("/areas/{wellbay}/air-tests").json_at("items") == "[{voided.body}]"
  })
}
