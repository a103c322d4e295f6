import keys { KeyChecks }
import tasks
import server/scenarios
import ./by_hand { store_permits }
import ./main { with_server }
import ./scenes {
  Staff, admin, admin_id, ann_id, ask, ask_to_accept, ask_to_extend, ask_to_suspend, at, bo_id,
  history_of, is_bad_field, is_conflict, move_to, new_account, offer_to, painting, set_up_day_shift,
  set_up_welding, stores, tess_id, test_keys, timeline_of, usable_minutes,
}

with scenarios
with Keys, KeyChecks = test_keys()

const relief_id = 5

fn listed(query: Str) -> List<Int> {
  page = json.parse(admin().get("/permits?{query}").body)
  page.at("items").items().map(item => item.at("id").int())
}

test "an offer has to name another crew, and say how the job stands" {
  with_server(() => {
    Staff { ann, bo, tess } = set_up_welding()
    caller = each(ann, admin())
    for id in [ann_id, tess_id, admin_id, 99] {
      expect is_bad_field(offer_to(id, caller, 1), "crew_id")
    }

    for body in [`{"note":"x"}`, `{"note":"x","crew_id":null}`, `{"note":"x","crew_id":"bo"}`] {
      expect is_bad_field(ann.post("/permits/1/offer", body), "crew_id")
    }

    expect is_bad_field(offer_to(bo_id, ann, 1, "   "), "note")
    for other in [bo, tess] { expect offer_to(bo_id, other, 1).status() == 403 }
    expect ann.get("/permits/1").json_at("offer") == "null"
  })
}

test "an offer is shown and listed until it's replaced or withdrawn, or the permit is closed" {
  with_server(() => {
    Staff { ann, bo, tess } = set_up_welding()
    _ = new_account("relief", "crew")
    _ = ask(ann, painting, stores, "09:00", "12:00")
    for permit in [1, 2] { expect offer_to(bo_id, ann, permit).status() == 200 }
    expect listed("offered_to={bo_id}") == [1, 2]
    expect listed("offered_to={bo_id}&crew_id={ann_id}&area_id={stores}") == [2]

    move_to("10:00")
    expect offer_to(relief_id, admin(), 1, "Cap to do").json_at("offer")
      == `{"note":"Cap to do","at":"2027-03-01T10:00:00Z","by":1,"crew":{"id":5,"name":"relief"}}`
    expect listed("offered_to={bo_id}") == [2] and listed("offered_to={relief_id}") == [1]

    for other in [bo, tess] { expect other.delete("/permits/2/offer").status() == 403 }
    expect ann.delete("/permits/1/offer").json_at("offer") == "null"
    expect is_conflict(admin().delete("/permits/1/offer"), "not_offered")
    expect listed("offered_to={bo_id}") == [2] and listed("offered_to={relief_id}") == []

    expect ann.post("/permits/2/close", "").json_at("offer") == "null"
    expect listed("offered_to={bo_id}") == []
    expect is_conflict(offer_to(bo_id, ann, 2), "permit_closed")
    expect is_conflict(ann.delete("/permits/2/offer"), "permit_closed")
    expect history_of(1) == "" and history_of(2) == ""
  })
}

test "a permit stays with its crew until the next one signs for it" {
  with_server(() => {
    Staff { ann, bo, .. } = set_up_welding()
    relief = new_account("relief", "crew")
    move_to("17:30")
    _ = offer_to(bo_id, ann, 1)
    list = bo.get("/handover")
    expect list.int_at("permits.0.crew.id") == ann_id
    expect list.text_at("permits.0.standing") == "carried_over"
    expect list.json_at("permits.0.offer")
      == `{"note":"Root pass done","at":"2027-03-01T17:30:00Z","by":2,"crew":{"id":3,"name":"bo"}}`
    expect listed("offered_to={bo_id}") == [1] and listed("offered_to={relief_id}") == []
    expect ask_to_extend(bo, 1, "21:00").status() == 403
    for other in [relief, ann] { expect is_conflict(ask_to_accept(other, 1), "not_offered") }

    move_to("17:50")
    accepted = ask_to_accept(bo, 1)
    expect accepted.status() == 200 and accepted.text_at("crew.name") == "bo"
    expect accepted.json_at("offer") == "null" and accepted.int_at("usable_minutes") == 660
    expect listed("crew_id={bo_id}") == [1] and listed("crew_id={ann_id}") == []
    expect ask_to_extend(ann, 1, "21:00").status() == 403
    expect ann.post("/permits/1/close", "").status() == 403
    expect ask_to_suspend(ann, 1).status() == 403 and offer_to(relief_id, ann, 1).status() == 403
    expect ask_to_extend(bo, 1, "21:00").int_at("usable_minutes") == 720
    expect ann.get("/permits/1/history").json_at("items")
      == `[{"event":"handed_over","at":"2027-03-01T17:50:00Z","by":3,"note":"Root pass done","from_crew_id":2}]`

    expect is_bad_field(offer_to(bo_id, bo, 1), "crew_id")
    _ = offer_to(ann_id, bo, 1)
    expect ask_to_accept(ann, 1).int_at("crew.id") == ann_id
    expect listed("crew_id={bo_id}") == [] and listed("crew_id={ann_id}") == [1]
  })
}

test "an offer can't be accepted once it's replaced or withdrawn, or the permit is closed" {
  with_server(() => {
    Staff { ann, bo, .. } = set_up_welding()
    relief = new_account("relief", "crew")
    for id in [bo_id, relief_id] { _ = offer_to(id, ann, 1) }
    expect is_conflict(ask_to_accept(bo, 1), "not_offered")
    _ = ann.delete("/permits/1/offer")
    expect is_conflict(ask_to_accept(relief, 1), "not_offered")

    _ = offer_to(bo_id, ann, 1)
    _ = ann.post("/permits/1/close", "")
    expect bo.get("/permits/1").json_at("offer") == "null" and listed("offered_to={bo_id}") == []
    expect is_conflict(ask_to_accept(bo, 1), "permit_closed") and history_of(1) == ""
    expect ask_to_accept(bo, 2).status() == 404
  })
}

test "a suspended permit is handed over as it is, and a supervisor can close it" {
  with_server(() => {
    Staff { ann, bo, tess } = set_up_welding()
    move_to("17:00")
    suspension = ask_to_suspend(ann, 1).json_at("suspension")
    _ = offer_to(bo_id, admin(), 1)
    for other in [admin(), tess] { expect ask_to_accept(other, 1).status() == 403 }

    move_to("18:00")
    _ = ask_to_accept(bo, 1)
    list = bo.get("/handover?at={at("18:00")}")
    expect list.int_at("permits.0.crew.id") == bo_id
    expect list.json_at("permits.0.timeline.0")
      == `{"starts_at":"2027-03-01T18:00:00Z","ends_at":"2027-03-01T20:00:00Z","state":"suspended"}`
    expect list.json_at("permits.0.suspension") == suspension
    expect list.int_at("permits.0.suspension.by") == ann_id

    move_to("18:30")
    expect admin().post("/permits/1/close", "").json_at("suspension") == "null"
    expect usable_minutes(1) == 480
    expect timeline_of(1) == "09:00 usable, 17:00 suspended, 18:30 closed"
    expect history_of(1) == "17:00 suspended, 18:00 handed_over"
    expect tess.post("/isolations/1/release", "").status() == 200
  })
}

test "a closed permit has no suspension or offer, and a wrong crew is refused before it is" {
  with_server(() => {
    ann = set_up_day_shift().ann
    _ = ask_to_suspend(ann, 1)
    _ = offer_to(bo_id, ann, 1)
    for shown in [admin().post("/permits/1/close", ""), ann.get("/permits/1")] {
      expect shown.json_at("suspension") == "null" and shown.json_at("offer") == "null"
    }

    expect is_bad_field(offer_to(tess_id, ann, 1), "crew_id")
    expect is_conflict(offer_to(bo_id, ann, 1), "permit_closed")
  })
}

test "a permit counts against the quota of the crew that has it now" {
  with_server(() => {
    Staff { ann, bo, .. } = set_up_welding()
    relief = new_account("relief", "crew")
    store_permits(500, bo_id, painting, stores)
    _ = offer_to(bo_id, ann, 1)
    expect is_conflict(ask_to_accept(bo, 1), "quota") and history_of(1) == ""

    _ = offer_to(relief_id, bo, 2)
    expect ask_to_accept(relief, 2).status() == 200 and ask_to_accept(bo, 1).status() == 200
    expect is_conflict(ask(bo, painting, stores, "10:00", "12:00"), "quota")
  })
}

test "when a crew with room for one permit accepts two and requests one at once, it gets just one" {
  with_server(() => {
    Staff { ann, bo, .. } = set_up_welding()
    _ = ask(ann, painting, stores, "10:00", "12:00")
    for permit in [1, 2] { _ = offer_to(bo_id, ann, permit) }
    store_permits(499, bo_id, painting, stores)
    replies = tasks.map([1, 2, 3], i => {
      if i < 3 { ask_to_accept(bo, i) } else { ask(bo, painting, stores, "10:00", "12:00") }
    })

    expect replies.count(reply => reply.status() < 300) == 1
    expect replies.count(reply => is_conflict(reply, "quota")) == 2
  })
}

test "when an offer is accepted and withdrawn at once, just one succeeds" {
  with_server(() => {
    Staff { ann, bo, .. } = set_up_welding()
    _ = offer_to(bo_id, ann, 1)
    place = each(0, 1)
    replies = tasks.map([0, 1], i => {
      if i == place { ask_to_accept(bo, 1) } else { ann.delete("/permits/1/offer") }
    })

    (accepted, withdrawn) = (replies[place], replies[1 - place])
    outcome = (accepted.status(), withdrawn.status(), ann.get("/permits/1").int_at("crew.id"))
    expect outcome == (200, 403, bo_id)
      or (outcome == (409, 200, ann_id) and is_conflict(accepted, "not_offered"))
  })
}

test "whatever fails, a retried acceptance hands the permit over once" {
  set_time_limit(2m)
  with_server(() => {
    Staff { ann, bo, .. } = set_up_welding()
    (giver, taker) =
      (ann.with_header("idempotency-key", "a"), bo.with_header("idempotency-key", "b"))
    _ = offer_to(bo_id, giver, 1)
    _ = simulate(() => ask_to_accept(taker, 1))

    expect ask_to_accept(taker, 1).int_at("crew.id") == bo_id
    expect is_conflict(offer_to(bo_id, giver, 1), "already_done")
    expect history_of(1).count("handed_over") == 1 and listed("offered_to={bo_id}") == []
  })
}
