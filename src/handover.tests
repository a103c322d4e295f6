import keys { KeyChecks }
import server/scenarios { kill, move_clock, start }
import ./main { with_server }
import ./scenes {
  Staff, admin, ask, ask_to_extend, ask_to_resume, ask_to_suspend, ask_to_void, at, deck, move_to,
  new_isolation, painting, set_up_day_shift, set_up_platform, stores, test_air, test_keys,
  timeline_in, timeline_of, usable_minutes, welding, wellbay,
}

with scenarios
with Keys, KeyChecks = test_keys()

fn standings(query: Str = "") -> Text {
  list = json.parse(admin().get("/handover{query}").body)
  list.at("permits")
    .items()
    .map(entry => "{entry.at("id").int()} {entry.at("standing").text()}")
    .join(", ")
}

test "the incoming shift is told of every open permit that begins before it ends" {
  with_server(() => {
    ann = set_up_platform().ann
    for (from, to) in [
      ("09:00", "10:00"),
      ("09:00", "18:00"),
      ("17:59", "18:01"),
      ("18:00", "20:00"),
      ("09:00", "20:00"),
    ] {
      _ = ask(ann, painting, stores, from, to)
    }

    _ = ann.post("/permits/5/close", "")
    move_clock(1h)
    expect admin().get("/handover").json_at("shift")
      == `{"starts_at":"2027-03-01T18:00:00Z","ends_at":"2027-03-02T06:00:00Z"}`
    expect standings() == "1 overdue, 2 due, 3 carried_over, 4 starting"
    expect standings("?at={at("10:00")}") == "1 overdue, 2 starting, 3 starting"
    expect admin().get("/handover?at={at("05:59")}").text_at("code") == "in_the_past"
    expect admin().get("/handover?at=9999-12-31T23:59:00Z").status() == 400

    move_clock(30 * 24h)
    expect standings() == "1 overdue, 2 overdue, 3 overdue, 4 overdue"
  })
}

test "a permit that's extended across the change is carried over, with its isolation" {
  with_server(() => {
    Staff { ann, tess, .. } = set_up_platform()
    (valve, spare) = (new_isolation(tess, "V-101"), new_isolation(tess, "V-102"))
    _ = tess.post("/isolations/{valve}/secure", "")
    _ = tess.post("/isolations/{spare}/release", "")
    test_air(tess, wellbay, "09:00", "19:30")
    _ = ask(ann, welding, wellbay, "09:00", "17:00", [valve])
    expect standings() == "1 due"

    _ = ask_to_extend(ann, 1, "22:00")
    list = tess.get("/handover")
    expect list.text_at("permits.0.standing") == "carried_over"
    expect list.int_at("permits.0.usable_minutes") == 90
    expect list.text_at("permits.0.timeline.1.state") == "air_test_expired"
    expect list.int_at("isolations.size") == 1
    expect list.text_at("isolations.0.earliest_release_at") == at("22:00")
  })
}

test "each permit goes by its own air, neighbors and suspensions, alone or on the list" {
  with_server(() => {
    Staff { ann, tess, .. } = set_up_day_shift()
    _ = ask(ann, painting, deck, "17:00", "18:00")
    for area in [deck, wellbay] { _ = ask(ann, welding, area, "18:00", "23:00") }
    move_to("17:00")
    _ = ann.post("/permits/1/close", "")
    move_to("18:00")
    test_air(tess, deck, "18:00", "22:00")
    move_to("18:30")
    _ = ann.post("/permits/2/close", "")
    move_to("19:00")
    test_air(tess, deck, "19:00", none)
    move_to("19:10")
    _ = ask_to_void(tess, 3)
    move_to("20:00")
    _ = ask_to_suspend(tess, 3)
    move_to("20:10")
    test_air(tess, deck, "20:10", "22:00")
    move_to("20:20")
    _ = ask_to_resume(3)

    on_deck = "18:00 neighbor_overdue, 18:30 usable, 19:00 air_test_failed, 19:10 usable, "
      + "20:00 suspended, 20:20 usable, 22:00 air_test_expired"
    expect usable_minutes(3) == 180 and timeline_of(3) == on_deck
    expect usable_minutes(4) == 0 and timeline_of(4) == "18:00 air_test_expired"

    list = tess.get("/handover?at={at("20:20")}")
    listed = json.parse(list.body)
    expect listed.at("permits").items().map(shown => (shown.at("id").int(), timeline_in(shown)))
      == [(3, "{on_deck}, 23:00 not_approved"), (4, "18:00 air_test_expired, 23:00 not_approved")]
    for last in ["permits.0.timeline.7", "permits.1.timeline.1"] {
      expect list.text_at("{last}.ends_at") == "2027-03-02T06:00:00Z"
    }
  })
}

test "the operator sets when the shifts change" {
  with_server(() => {
    kill()
    start(["SHIFT_CHANGES=07:00,15:00,23:00"])
    expect admin().get("/handover").json_at("shift")
      == `{"starts_at":"2027-03-01T15:00:00Z","ends_at":"2027-03-01T23:00:00Z"}`
  })
}
