import keys { KeyChecks }
import tasks
import server/scenarios
import ./main { with_server }
import ./scenes {
  Staff, admin, ask, ask_for_more, ask_to_suspend, at, deck, history_of, is_conflict, move_to,
  painting, set_up_welding, test_keys, timeline_of, usable_minutes, welding, wellbay,
}

with scenarios
with Keys, KeyChecks = test_keys()

test "a suspended permit isn't usable, but still holds its isolations and its time" {
  with_server(() => {
    Staff { ann, bo, tess } = set_up_welding()
    move_to("10:00")
    expect ask_to_suspend(bo, 1).status() == 403
    suspended = ask_to_suspend(tess, 1)
    expect suspended.status() == 200 and suspended.text_at("status") == "open"
    expect suspended.int_at("usable_minutes") == 60
    expect timeline_of(1) == "09:00 usable, 10:00 suspended"

    shown = `{"note":"Gas alarm","at":"2027-03-01T10:00:00Z","by":4}`
    expect suspended.json_at("suspension") == shown
    expect bo.get("/permits").json_at("items.0.suspension") == shown
    expect bo.get("/handover").json_at("permits.0.suspension") == shown

    expect is_conflict(ask_to_suspend(ann, 1), "permit_suspended")
    expect is_conflict(ann.post("/permits/1/close", ""), "permit_suspended")
    expect is_conflict(tess.post("/isolations/1/release", ""), "isolation_held")
    expect tess.get("/isolations/1").text_at("earliest_release_at") == at("20:00")
    expect is_conflict(ask(bo, painting, deck, "11:00", "12:00"), "clash")
    expect history_of(1) == "10:00 suspended"

    // It stops just that permit.
    expect ask(ann, welding, wellbay, "11:00", "12:00", [1]).int_at("usable_minutes") == 60
  })
}

test "a permit can be suspended before it begins or when it's overdue, until it's closed" {
  with_server(() => {
    ann = set_up_welding().ann
    _ = ask(ann, welding, wellbay, "22:00", "23:00")
    move_to("21:00")
    expect ask_to_suspend(ann, 1).text_at("status") == "overdue" and usable_minutes(1) == 660
    expect ask_to_suspend(admin(), 2).status() == 200 and timeline_of(2) == "22:00 suspended"

    expect admin().post("/permits/1/close", "").json_at("suspension") == "null"
    expect is_conflict(ask_to_suspend(ann, 1), "permit_closed")
    expect is_conflict(ann.post("/permits/1/close", ""), "permit_closed")
    expect ask_to_suspend(admin(), 3).status() == 404
  })
}

test "a suspension has to say why" {
  with_server(() => {
    ann = set_up_welding().ann
    expect ann.post("/permits/1/suspend", `{}`).text_at("field") == "note"
    for note in ["", "   ", "\u{200b}", "x".repeat(1_001)] {
      refused = ask_to_suspend(ann, 1, note)
      expect refused.status() == 400 and refused.text_at("field") == "note"
    }

    expect history_of(1) == "" and ann.get("/permits/1").json_at("suspension") == "null"
  })
}

test "when a permit is suspended twice and closed by its crew at once, just one succeeds" {
  with_server(() => {
    Staff { ann, tess, .. } = set_up_welding()
    statuses = tasks.map([0, 1, 2], i => match i {
      0 => ask_to_suspend(tess, 1).status()
      1 => ask_to_suspend(admin(), 1).status()
      else => ann.post("/permits/1/close", "").status()
    })

    expect statuses.sorted() == [200, 409, 409]
    expect history_of(1) == if statuses[2] == 200 { "" } else { "09:00 suspended" }
  })
}
