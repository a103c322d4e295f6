import keys { KeyChecks }
import tasks
import server/scenarios { move_clock }
import ./by_hand { store_permits }
import ./main { with_server }
import ./scenes {
  Staff, admin, ann_id, ask, ask_to_extend, at, deck, is_bad_field, is_conflict, new_isolation,
  painting, set_up_day_shift, set_up_platform, stores, test_air, test_keys, welding, wellbay,
}

with scenarios
with Keys, KeyChecks = test_keys()

test "a crew gets a permit, which is overdue from its planned end" {
  with_server(() => {
    Staff { ann, bo, tess } = set_up_platform()
    valve = new_isolation(tess, "V-101")
    expect ask(ann, painting, wellbay, "10:00", "12:00", [valve, valve]).status() == 201

    permit = bo.get("/permits/1")
    expect permit.text_at("crew.name") == "ann" and permit.text_at("area.name") == "Wellbay"
    expect permit.text_at("kind.name") == "Painting" and permit.int_at("isolations.size") == 1
    expect permit.text_at("starts_at") == at("10:00") and permit.text_at("ends_at") == at("12:00")

    move_clock(179m)
    expect bo.get("/permits/1").text_at("status") == "open"
    move_clock(1m)
    expect bo.get("/permits/1").text_at("status") == "overdue"
  })
}

test "a permit with no start begins now" {
  with_server(() => {
    body = `{"area_id":1,"kind_id":2,"description":"x","isolation_ids":[],"ends_at":"9999-12-31T23:59:00Z"}`
    expect set_up_platform().ann.post("/permits", body).text_at("starts_at") == at("09:00")
  })
}

test "a request that can't be met saves nothing" {
  with_server(() => {
    Staff { ann, tess, .. } = set_up_platform()
    expect ask(ann, painting, wellbay, "08:59", "12:00").text_at("code") == "in_the_past"
    expect ask(ann, painting, wellbay, "12:00", "12:00").text_at("code") == "ends_too_soon"
    expect is_bad_field(ask(ann, 9, wellbay, "10:00", "12:00"), "kind_id")
    expect is_bad_field(ask(ann, painting, 9, "10:00", "12:00"), "area_id")
    expect ask(ann, painting, wellbay, "10:00", "12:00", [9]).status() == 400
    expect ask(tess, painting, wellbay, "10:00", "12:00").status() == 403

    valve = new_isolation(tess, "V-101")
    expect tess.post("/isolations/{valve}/release", "").status() == 200
    expect is_conflict(ask(ann, painting, wellbay, "10:00", "12:00", [valve]), "isolation_released")
    expect ann.get("/permits/1").status() == 404
  })
}

test "a request is refused for its times, area, kind and isolations in turn, and then a clash" {
  with_server(() => {
    Staff { ann, tess, .. } = set_up_day_shift()
    _ = tess.post("/isolations/{new_isolation(tess, "V-101")}/release", "")
    past = ask(ann, 99, 99, "08:59", "17:00", [99])
    expect past.status() == 400 and past.text_at("code") == "in_the_past"
    expect is_bad_field(ask(ann, 99, 99, "09:00", "17:00", [99]), "area_id")
    expect is_bad_field(ask(ann, 99, wellbay, "09:00", "17:00", [99]), "kind_id")
    expect ask(ann, painting, wellbay, "09:00", "17:00", [1, 99]).status() == 400
    expect is_conflict(ask(ann, painting, wellbay, "09:00", "17:00", [1]), "isolation_released")
    expect is_conflict(ask(ann, painting, wellbay, "09:00", "17:00"), "clash")

    too_many = ask(ann, painting, wellbay, "09:00", "17:00", List.filled(101, 1))
    expect is_bad_field(too_many, "isolation_ids")
  })
}

test "a request has to say what the job is" {
  with_server(() => {
    ann = set_up_platform().ann
    for blank in ["", "   ", "\u{200b}"] {
      expect is_bad_field(
        ask(ann, painting, wellbay, "10:00", "12:00", description: blank),
        "description",
      )
    }

    expect ann.get("/permits").int_at("items.size") == 0
    expect ask(ann, painting, wellbay, "10:00", "12:00", description: "Fit flange 2").status()
      == 201
  })
}

test "a permit that was stored with a blank description is still shown, extended and closed" {
  with_server(() => {
    ann = set_up_platform().ann
    store_permits(1, ann_id, painting, wellbay, description: "   ")
    expect ann.get("/permits/1").text_at("description") == "   "
    expect ann.get("/permits").text_at("items.0.description") == "   "
    expect ann.get("/handover").text_at("permits.0.description") == "   "
    expect ask_to_extend(ann, 1, "13:00").status() == 200
    expect ann.post("/permits/1/close", "").status() == 200
  })
}

test "only its crew or a supervisor closes a permit, and only once" {
  with_server(() => {
    Staff { ann, bo, tess } = set_up_platform()
    for _ in 0..2 { _ = ask(ann, painting, wellbay, "09:00", "12:00") }
    for other in [bo, tess] { expect other.post("/permits/1/close", "").status() == 403 }
    expect ann.post("/permits/9/close", "").status() == 404

    expect ann.post("/permits/1/close", "").text_at("status") == "closed"
    expect ann.get("/permits/2").text_at("status") == "open"
    move_clock(1h)
    expect is_conflict(ann.post("/permits/1/close", ""), "permit_closed")
    expect ann.get("/permits/1").text_at("closed_at") == at("09:00")
    expect admin().post("/permits/2/close", "").text_at("closed_at") == at("10:00")
  })
}

test "permits are listed by crew, by area and by whether they're closed" {
  with_server(() => {
    Staff { ann, bo, tess } = set_up_platform()
    _ = ask(ann, painting, wellbay, "09:00", "12:00")
    _ = ask(ann, painting, deck, "09:00", "12:00")
    bo_id = ask(bo, painting, deck, "09:00", "12:00").int_at("crew.id")
    _ = ann.post("/permits/1/close", "")

    for (query, expected) in [
      ("", "1 2 3"),
      ("closed=true", "1"),
      ("closed=false", "2 3"),
      ("area_id={deck}", "2 3"),
      ("crew_id={bo_id}", "3"),
      ("after={tess.get("/permits?limit=1").text_at("next")}", "2 3"),
    ] {
      page = json.parse(tess.get("/permits?{query}").body)
      expect page.at("items").items().map(item => "{item.at("id").int()}").join(" ") == expected
    }
  })
}

test "any number can be given as a crew's id in a list's filter, but nothing else" {
  with_server(() => {
    ann = set_up_day_shift().ann
    for parameter in ["crew_id", "offered_to"] {
      for id in [0, -1, 99] {
        page = ann.get("/permits?{parameter}={id}")
        expect page.status() == 200 and page.int_at("items.size") == 0
      }

      expect is_bad_field(ann.get("/permits?{parameter}=x"), parameter)
    }
  })
}

test "incompatible work is refused nearby for as long as a permit is approved" {
  with_server(() => {
    Staff { ann, bo, .. } = set_up_platform()
    expect ask(ann, welding, wellbay, "10:00", "12:00").status() == 201
    expect ask(ann, welding, deck, "11:00", "12:00").status() == 201

    refused = ask(bo, painting, deck, "11:59", "13:00")
    expect is_conflict(refused, "clash") and refused.json_at("permit_ids") == "[1,2]"
    expect ask(bo, painting, wellbay, "09:00", "10:01").json_at("permit_ids") == "[1]"
    expect ask(bo, painting, stores, "09:00", "13:00").json_at("permit_ids") == "[2]"
    expect bo.get("/permits").int_at("items.size") == 2

    expect ask(bo, painting, wellbay, "09:00", "10:00").status() == 201
    expect ask(bo, painting, wellbay, "12:00", "13:00").status() == 201
    expect ask(bo, painting, stores, "10:00", "11:00").status() == 201

    move_clock(90m)
    for id in [1, 2] { _ = ann.post("/permits/{id}/close", "") }
    expect ask(bo, painting, deck, "10:30", "12:00").status() == 201

    // The clock may be set back.
    move_clock(-1m)
    expect ask(bo, painting, deck, "10:29", "12:00").json_at("permit_ids") == "[1]"
  })
}

test "when incompatible jobs are requested at once, only one is approved" {
  with_server(() => {
    Staff { ann, bo, .. } = set_up_platform()
    statuses = tasks.map([(ann, welding, wellbay), (bo, painting, deck)], ((crew, kind, area)) => {
      ask(crew, kind, area, "10:00", "12:00").status()
    })

    expect statuses.sorted() == [201, 409]
  })
}

test "whatever fails, a retried request makes one permit, which holds its isolation" {
  set_time_limit(2m)
  with_server(() => {
    Staff { ann, tess, .. } = set_up_platform()
    valve = new_isolation(tess, "V-101")
    crew = ann.with_header("idempotency-key", "flange")
    _ = simulate(() => ask(crew, welding, wellbay, "10:00", "12:00", [valve]))

    id = ask(crew, welding, wellbay, "10:00", "12:00", [valve]).int_at("id")
    expect ann.get("/permits").int_at("items.size") == 1
    expect tess.post("/isolations/{valve}/release", "").json_at("permit_ids") == "[{id}]"
  })
}

test "an extension is checked like a request, and then keeps others away" {
  with_server(() => {
    Staff { ann, bo, .. } = set_up_platform()
    _ = admin().put("/rules/incompatible-kinds/1/1", "")  // A permit mustn't clash with itself.
    _ = ask(ann, welding, wellbay, "10:00", "17:00")
    _ = ask(bo, painting, deck, "20:00", "22:00")

    expect ask_to_extend(ann, 1, "20:01").json_at("permit_ids") == "[2]"
    expect ask_to_extend(ann, 1, "17:00").text_at("code") == "ends_too_soon"
    expect ask_to_extend(bo, 1, "19:00").status() == 403
    expect ask_to_extend(ann, 1, "19:00").text_at("periods.1.starts_at") == at("17:00")
    expect ask_to_extend(admin(), 1, "20:00").text_at("ends_at") == at("20:00")
    expect ask(bo, painting, deck, "18:00", "19:30").json_at("permit_ids") == "[1]"

    _ = bo.post("/permits/2/close", "")
    expect is_conflict(ask_to_extend(bo, 2, "23:00"), "permit_closed")
  })
}

test "when its crew and a supervisor extend a permit at once, the time is only added once" {
  with_server(() => {
    ann = set_up_platform().ann
    _ = ask(ann, painting, wellbay, "10:00", "12:00")
    statuses = tasks.map([ann, admin()], client => ask_to_extend(client, 1, "14:00").status())
    expect statuses.sorted() == [200, 400] and ann.get("/permits/1").int_at("periods.size") == 2
  })
}

test "extending an overdue permit doesn't approve the time that it overran" {
  with_server(() => {
    Staff { ann, bo, .. } = set_up_platform()
    _ = ask(ann, welding, wellbay, "09:00", "10:00")
    _ = ask(bo, painting, deck, "10:00", "11:00")

    move_clock(2h)
    expect ask_to_extend(ann, 1, "11:00").text_at("code") == "ends_too_soon"
    extended = ask_to_extend(ann, 1, "13:00")
    expect extended.text_at("status") == "open"
    expect extended.text_at("periods.1.starts_at") == at("11:00")
  })
}

test "a permit becomes usable as its prerequisites are recorded, and stops as they lapse" {
  with_server(() => {
    Staff { ann, tess, .. } = set_up_platform()
    valve = new_isolation(tess, "V-101")
    test_air(tess, wellbay, "07:00", "20:00")
    test_air(tess, wellbay, "08:00", "11:00")
    test_air(tess, deck, "09:00", none)
    asked = ask(ann, welding, wellbay, "09:30", "13:00", [valve])
    expect asked.int_at("usable_minutes") == 0
    expect asked.text_at("timeline.0.state") == "not_isolated"

    move_clock(1h)
    _ = tess.post("/isolations/{valve}/secure", "")
    permit = ann.get("/permits/1")
    expect permit.int_at("usable_minutes") == 60
    expect permit.json_at("timeline.1")
      == `{"starts_at":"2027-03-01T10:00:00Z","ends_at":"2027-03-01T11:00:00Z","state":"usable"}`
    expect permit.text_at("timeline.2.state") == "air_test_expired"

    move_clock(2h)
    test_air(tess, wellbay, "11:30", "15:00")
    expect ask_to_extend(ann, 1, "16:00").int_at("usable_minutes") == 60 + 180
    test_air(tess, wellbay, "12:00", none)
    expect ann.get("/permits/1").int_at("usable_minutes") == 60

    _ = ann.post("/permits/1/close", "")
    _ = tess.post("/isolations/{valve}/release", "")
    expect ann.get("/permits/1").int_at("usable_minutes") == 60
  })
}
