import keys { KeyChecks }
import tasks
import server/scenarios { Reply }
import ./main { with_server }
import ./scenes {
  Staff, admin, ann_id, ask, ask_to_accept, ask_to_extend, ask_to_resume, ask_to_suspend, at, bo_id,
  deck, history_of, is_bad_field, is_conflict, lifting, move_to, new_isolation, offer_to, painting,
  set_up_day_shift, set_up_welding, test_air, test_keys, timeline_of, usable_minutes, welding,
  wellbay,
}

with scenarios
with Keys, KeyChecks = test_keys()

test "a suspended permit isn't usable, but still holds its isolations and its time" {
  with_server(() => {
    Staff { ann, bo, tess } = set_up_welding()
    move_to("10:00")
    expect ask_to_suspend(bo, 1).status() == 403
    suspended = ask_to_suspend(tess, 1)
    expect suspended.status() == 200 and suspended.text_at("status") == "open"
    expect suspended.int_at("usable_minutes") == 60
    expect timeline_of(1) == "09:00 usable, 10:00 suspended"

    shown = `{"note":"Gas alarm","at":"2027-03-01T10:00:00Z","by":4}`
    expect suspended.json_at("suspension") == shown
    expect bo.get("/permits").json_at("items.0.suspension") == shown
    expect bo.get("/handover").json_at("permits.0.suspension") == shown

    expect is_conflict(ann.post("/permits/1/close", ""), "permit_suspended")
    for other in [ann, tess] { expect other.post("/permits/1/resume", "").status() == 403 }
    expect is_conflict(tess.post("/isolations/1/release", ""), "isolation_held")
    expect tess.get("/isolations/1").text_at("earliest_release_at") == at("20:00")
    expect is_conflict(ask(bo, painting, deck, "11:00", "12:00"), "clash")
    expect history_of(1) == "10:00 suspended"
  })
}

test "a permit can be suspended before it begins or when it's overdue, until it's closed" {
  with_server(() => {
    ann = set_up_welding().ann
    _ = ask(ann, welding, wellbay, "22:00", "23:00")
    move_to("21:00")
    expect ask_to_suspend(ann, 1).text_at("status") == "overdue" and usable_minutes(1) == 660
    expect ask_to_suspend(admin(), 2).status() == 200 and timeline_of(2) == "22:00 suspended"

    expect admin().post("/permits/1/close", "").json_at("suspension") == "null"
    expect is_conflict(ask_to_suspend(ann, 1), "permit_closed")
    expect is_conflict(ann.post("/permits/1/close", ""), "permit_closed")
    expect is_conflict(ask_to_resume(1), "permit_closed")
    expect ask_to_suspend(admin(), 3).status() == 404 and ask_to_resume(3).status() == 404
  })
}

test "a suspension has to say why" {
  with_server(() => {
    ann = set_up_welding().ann
    expect is_bad_field(ann.post("/permits/1/suspend", `{}`), "note")
    for note in ["", "   ", "\u{200b}", "x".repeat(1_001)] {
      expect is_bad_field(ask_to_suspend(ann, 1, note), "note")
    }

    expect history_of(1) == "" and ann.get("/permits/1").json_at("suspension") == "null"
  })
}

test "when a permit is suspended twice and closed by its crew at once, it keeps both or neither" {
  with_server(() => {
    Staff { ann, tess, .. } = set_up_welding()
    statuses = tasks.map([0, 1, 2], i => match i {
      0 => ask_to_suspend(tess, 1).status()
      1 => ask_to_suspend(admin(), 1).status()
      else => ann.post("/permits/1/close", "").status()
    })

    is_closed = statuses[2] == 200
    expect statuses == if is_closed { [409, 409, 200] } else { [200, 200, 409] }
    expect history_of(1) == if is_closed { "" } else { "09:00 suspended, 09:00 suspended" }
  })
}

test "welding is resumed only once the air has passed a later test" {
  with_server(() => {
    tess = set_up_welding().tess
    move_to("10:00")
    _ = ask_to_suspend(tess, 1)
    test_air(tess, wellbay, "10:00", "23:00")
    move_to("10:10")
    expect is_conflict(ask_to_resume(1), "retest_needed")
    move_to("10:20")
    test_air(tess, wellbay, "10:20", none)
    expect is_conflict(ask_to_resume(1), "retest_needed")
    move_to("10:30")
    test_air(tess, wellbay, "10:30", "19:00")

    move_to("10:45")
    resumed = ask_to_resume(1)
    expect resumed.status() == 200 and resumed.int_at("usable_minutes") == 555
    expect resumed.json_at("suspension") == "null"
    expect timeline_of(1) == "09:00 usable, 10:00 suspended, 10:45 usable, 19:00 air_test_expired"
    expect is_conflict(ask_to_resume(1), "not_suspended")
    expect history_of(1) == "10:00 suspended, 10:45 resumed"
    expect tess.get("/permits/1/history").json_at("items.1")
      == `{"event":"resumed","at":"2027-03-01T10:45:00Z","by":1,"note":null,"from_crew_id":null}`
  })
}

test "a retest has to be of this area, taken after this suspension, and still good" {
  with_server(() => {
    tess = set_up_welding().tess
    move_to("10:00")
    _ = ask_to_suspend(tess, 1)
    move_to("10:01")
    test_air(tess, wellbay, "10:00", "23:00")
    test_air(tess, deck, "10:01", "23:00")
    expect is_conflict(ask_to_resume(1), "retest_needed")
    test_air(tess, wellbay, "10:01", "23:00")
    expect ask_to_resume(1).status() == 200

    _ = ask_to_suspend(tess, 1)
    expect is_conflict(ask_to_resume(1), "retest_needed")

    // The air is judged now, though that's outside the permit's term.
    move_to("21:00")
    test_air(tess, wellbay, "19:00", "21:00")
    expect is_conflict(ask_to_resume(1), "retest_needed")
    test_air(tess, wellbay, "20:59", none)
    test_air(tess, wellbay, "20:59", "23:00")
    expect is_conflict(ask_to_resume(1), "retest_needed")
    test_air(tess, wellbay, "21:00", "21:01")
    expect ask_to_resume(1).text_at("status") == "overdue"
  })
}

test "a suspended permit still overruns, and extending it doesn't resume it" {
  with_server(() => {
    Staff { ann, bo, .. } = set_up_welding()
    _ = ask(ann, painting, deck, "20:00", "21:00")
    _ = ask(bo, welding, wellbay, "22:00", "23:00")
    move_to("20:00")
    _ = ann.post("/permits/1/close", "")
    move_to("20:30")
    _ = ask_to_suspend(ann, 2)

    move_to("21:10")
    expect ann.get("/permits/2").text_at("status") == "overdue"
    expect usable_minutes(3) == 0 and bo.get("/permits/3").json_at("waiting_for") == "[2]"
    _ = ask_to_extend(ann, 2, "22:00")
    expect timeline_of(2) == "20:00 usable, 20:30 suspended, 21:00 not_approved, 21:10 suspended"
    expect usable_minutes(3) == 60

    move_to("21:20")
    expect ask_to_resume(2).int_at("usable_minutes") == 70
    move_to("21:30")
    _ = ask_to_suspend(ann, 2)
    expect ask_to_resume(2).int_at("usable_minutes") == 70
    expect history_of(2) == "20:30 suspended, 21:20 resumed, 21:30 suspended, 21:30 resumed"
  })
}

test "a second reason to stop is kept, and needs its own retest" {
  with_server(() => {
    Staff { ann, tess, .. } = set_up_day_shift()
    move_to("10:00")
    _ = ask_to_suspend(ann, 1, "Wind")
    move_to("10:10")
    test_air(tess, wellbay, "10:10", "16:00")
    move_to("10:20")
    again = ask_to_suspend(tess, 1, "Gas")
    expect again.status() == 200
    expect again.json_at("suspension") == `{"note":"Gas","at":"2027-03-01T10:20:00Z","by":4}`
    move_to("10:30")
    expect is_conflict(ask_to_resume(1), "retest_needed")

    move_to("10:40")
    test_air(tess, wellbay, "10:40", "16:00")
    expect ask_to_resume(1).int_at("usable_minutes") == 380
    expect timeline_of(1) == "09:00 usable, 10:00 suspended, 10:40 usable, 16:00 air_test_expired"
    expect history_of(1) == "10:00 suspended, 10:20 suspended, 10:40 resumed"
    history = ann.get("/permits/1/history")
    expect history.text_at("items.0.note") == "Wind" and history.text_at("items.1.note") == "Gas"
    expect is_conflict(ask_to_resume(1), "not_suspended")
  })
}

// ## Asking again

fn is_stopped_by(reply: Reply, permit_ids: Str) -> Bool {
  is_conflict(reply, "work_suspended") and reply.json_at("permit_ids") == permit_ids
}

test "no crew gets a new permit for suspended work, at any time, until it's resumed" {
  with_server(() => {
    Staff { ann, bo, tess } = set_up_day_shift()
    move_to("10:00")
    _ = ask_to_suspend(tess, 1)
    for crew in [ann, bo] {
      expect is_stopped_by(ask(crew, welding, wellbay, "10:00", "17:00"), "[1]")
    }

    tomorrow = """
      \{"area_id": {wellbay}, "kind_id": {welding}, "description": "x", "isolation_ids": [],
        "starts_at": "2027-03-02T09:00:00Z", "ends_at": "2027-03-02T17:00:00Z"}
      """
    expect is_stopped_by(ann.post("/permits", tomorrow), "[1]")
    expect ann.get("/permits").int_at("items.size") == 1
    expect ask(ann, lifting, wellbay, "10:00", "17:00").status() == 201
    expect ask(ann, welding, deck, "10:00", "17:00").status() == 201

    move_to("10:10")
    test_air(tess, wellbay, "10:10", "16:00")
    expect is_stopped_by(ask(ann, welding, wellbay, "10:10", "17:00"), "[1]")
    expect ask_to_resume(1).status() == 200
    asked = ask(ann, welding, wellbay, "10:10", "17:00")
    expect asked.status() == 201 and asked.int_at("usable_minutes") == 350
  })
}

test "approved work goes on beside a suspension, and a refusal names each open one" {
  with_server(() => {
    Staff { ann, bo, tess } = set_up_day_shift()
    _ = ask(bo, welding, wellbay, "09:00", "12:00")
    move_to("10:00")
    _ = ask_to_suspend(tess, 1)
    expect usable_minutes(2) == 180
      and ask_to_extend(bo, 2, "13:00").int_at("usable_minutes") == 240
    move_to("10:30")
    _ = ask_to_suspend(tess, 2)

    move_to("18:00")
    expect is_stopped_by(ask(ann, welding, wellbay, "18:00", "19:00"), "[1,2]")
    _ = admin().post("/permits/1/close", "")
    expect is_stopped_by(ask(ann, welding, wellbay, "18:00", "19:00"), "[2]")
    _ = admin().post("/permits/2/close", "")
    expect ask(ann, welding, wellbay, "18:00", "19:00").status() == 201
  })
}

test "any other reason to refuse a request comes before a suspension" {
  with_server(() => {
    Staff { ann, bo, tess } = set_up_day_shift()
    _ = ask(bo, painting, deck, "17:00", "18:00")
    _ = tess.post("/isolations/{new_isolation(tess, "V-101")}/release", "")
    _ = ask_to_suspend(tess, 1)

    expect ask(ann, welding, wellbay, "08:59", "17:00").text_at("code") == "in_the_past"
    expect is_conflict(ask(ann, welding, wellbay, "09:00", "17:00", [1]), "isolation_released")
    expect is_conflict(ask(ann, welding, wellbay, "09:00", "17:01"), "clash")
    expect is_stopped_by(ask(ann, welding, wellbay, "09:00", "17:00"), "[1]")
  })
}

test "a handover neither ends a suspension nor begins one" {
  with_server(() => {
    Staff { ann, bo, tess } = set_up_day_shift()
    move_to("10:00")
    _ = ask_to_suspend(tess, 1)
    move_to("10:10")
    test_air(tess, wellbay, "10:10", "16:00")
    move_to("10:20")
    _ = offer_to(bo_id, ann, 1)
    expect ask_to_accept(bo, 1).text_at("suspension.at") == at("10:00")
    expect is_stopped_by(ask(ann, welding, wellbay, "10:20", "17:00"), "[1]")

    move_to("10:30")
    expect ask_to_resume(1).int_at("usable_minutes") == 390
    move_to("10:40")
    _ = offer_to(ann_id, bo, 1)
    returned = ask_to_accept(ann, 1)
    expect returned.int_at("usable_minutes") == 390 and returned.json_at("suspension") == "null"
    expect history_of(1) == "10:00 suspended, 10:20 handed_over, 10:30 resumed, 10:40 handed_over"
  })
}
