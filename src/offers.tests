import keys { KeyChecks }
import server/scenarios
import ./main { with_server }
import ./scenes {
  Staff, admin, admin_id, ann_id, ask, bo_id, history_of, is_conflict, move_to, new_account,
  offer_to, painting, set_up_welding, stores, tess_id, test_keys,
}

with scenarios
with Keys, KeyChecks = test_keys()

const relief_id = 5

fn listed(query: Str) -> List<Int> {
  page = json.parse(admin().get("/permits?{query}").body)
  page.at("items").items().map(item => item.at("id").int())
}

test "an offer has to name another crew, and say how the job stands" {
  with_server(() => {
    Staff { ann, bo, tess } = set_up_welding()
    caller = each(ann, admin())
    for id in [ann_id, tess_id, admin_id, 99] {
      refused = offer_to(id, caller, 1)
      expect refused.status() == 400 and refused.text_at("field") == "crew_id"
    }

    for body in [`{"note":"x"}`, `{"note":"x","crew_id":null}`, `{"note":"x","crew_id":"bo"}`] {
      refused = ann.post("/permits/1/offer", body)
      expect refused.status() == 400 and refused.text_at("field") == "crew_id"
    }

    blank = offer_to(bo_id, ann, 1, "   ")
    expect blank.status() == 400 and blank.text_at("field") == "note"
    for other in [bo, tess] { expect offer_to(bo_id, other, 1).status() == 403 }
    expect ann.get("/permits/1").json_at("offer") == "null"
  })
}

test "an offer is shown and listed until it's replaced or withdrawn, or the permit is closed" {
  with_server(() => {
    Staff { ann, bo, tess } = set_up_welding()
    _ = new_account("relief", "crew")
    _ = ask(ann, painting, stores, "09:00", "12:00")
    for permit in [1, 2] { expect offer_to(bo_id, ann, permit).status() == 200 }
    expect listed("offered_to={bo_id}") == [1, 2]
    expect listed("offered_to={bo_id}&crew_id={ann_id}&area_id={stores}") == [2]

    move_to("10:00")
    expect offer_to(relief_id, admin(), 1, "Cap to do").json_at("offer")
      == `{"note":"Cap to do","at":"2027-03-01T10:00:00Z","by":1,"crew":{"id":5,"name":"relief"}}`
    expect listed("offered_to={bo_id}") == [2] and listed("offered_to={relief_id}") == [1]

    for other in [bo, tess] { expect other.delete("/permits/2/offer").status() == 403 }
    expect ann.delete("/permits/1/offer").json_at("offer") == "null"
    expect is_conflict(admin().delete("/permits/1/offer"), "not_offered")
    expect listed("offered_to={bo_id}") == [2] and listed("offered_to={relief_id}") == []

    expect ann.post("/permits/2/close", "").json_at("offer") == "null"
    expect listed("offered_to={bo_id}") == []
    expect is_conflict(offer_to(bo_id, ann, 2), "permit_closed")
    expect is_conflict(ann.delete("/permits/2/offer"), "permit_closed")
    expect history_of(1) == "" and history_of(2) == ""
  })
}
