import keys { KeyChecks }
import tasks
import server/scenarios { move_clock }
import ./main { with_server }
import ./scenes {
  admin, ask, deck, is_conflict, lifting, new_area, new_kind, painting, set_up_platform, stores,
  test_keys, welding, wellbay,
}

with scenarios
with Keys, KeyChecks = test_keys()

test "a pair is one rule, in either order" {
  with_server(() => {
    for name in ["a", "b"] { _ = (new_area(name), new_kind(name, needs_air_test: false)) }
    for pair in ["adjacent-areas/2/1", "adjacent-areas/1/2", "incompatible-kinds/2/1"] {
      expect admin().put("/rules/{pair}", "").status() == 204
    }

    expect admin().put("/rules/incompatible-kinds/2/2", "").status() == 204
    expect admin().put("/rules/adjacent-areas/2/2", "").status() == 400
    expect admin().get("/rules").body
      == `{"adjacent_areas":[[1,2]],"incompatible_kinds":[[1,2],[2,2]]}`

    for rule in ["/rules/adjacent-areas", "/rules/incompatible-kinds"] {
      expect admin().put("{rule}/1/9", "").status() == 404
      expect admin().delete("{rule}/2/1").status() == 204
      expect admin().delete("{rule}/2/1").status() == 404
    }

    expect admin().get("/rules").body == `{"adjacent_areas":[],"incompatible_kinds":[[2,2]]}`
  })
}

test "a new rule is refused while approved permits would break it" {
  with_server(() => {
    ann = set_up_platform().ann
    (kind, area, rule) = each(
      (painting, stores, "/rules/adjacent-areas/3/1"),
      (welding, deck, "/rules/incompatible-kinds/1/1"),
      (lifting, deck, "/rules/incompatible-kinds/3/1"),
    )
    _ = ask(ann, welding, wellbay, "09:00", "12:00")
    _ = ask(ann, kind, area, "09:00", "11:00")

    before = admin().get("/rules").body
    refused = admin().put(rule, "")
    expect is_conflict(refused, "clash") and refused.json_at("permit_ids") == "[1,2]"
    expect admin().get("/rules").body == before

    // What has already happened doesn't count against it.
    move_clock(1h)
    if each(true, false) { _ = admin().post("/permits/2/close", "") } else { move_clock(1h) }
    expect admin().put(rule, "").status() == 204
    expect is_conflict(ask(ann, kind, area, "11:00", "12:00"), "clash")
  })
}

test "a refused rule names one clash at a time, and no bystander" {
  with_server(() => {
    ann = set_up_platform().ann
    _ = ask(ann, welding, wellbay, "09:00", "10:00")
    for (from, to) in [("10:00", "11:00"), ("11:00", "12:00")] {
      _ = ask(ann, welding, wellbay, from, to)
      _ = ask(ann, painting, stores, from, to)
    }

    rule = "/rules/adjacent-areas/1/3"
    expect admin().put(rule, "").json_at("permit_ids") == "[2,3]"
    _ = admin().post("/permits/2/close", "")
    expect admin().put(rule, "").json_at("permit_ids") == "[4,5]"
    _ = admin().post("/permits/5/close", "")
    expect admin().put(rule, "").status() == 204
  })
}

test "a closed permit's time is free for a new rule, even if the clock is set back" {
  with_server(() => {
    ann = set_up_platform().ann
    _ = ask(ann, welding, wellbay, "09:00", "12:00")
    _ = ask(ann, painting, stores, "10:00", "12:00")
    move_clock(1h)
    _ = ann.post("/permits/1/close", "")
    move_clock(-1m)
    expect admin().put("/rules/adjacent-areas/1/3", "").status() == 204
  })
}

test "when a new rule races a request that it forbids, only one of them succeeds" {
  with_server(() => {
    ann = set_up_platform().ann
    _ = ask(ann, welding, wellbay, "10:00", "12:00")
    first = each(0, 1)
    statuses = tasks.map_index(2, i => {
      if i == first { return admin().put("/rules/adjacent-areas/1/3", "").status() }
      ask(ann, painting, stores, "10:00", "12:00").status()
    })

    expect statuses.sorted() is [201 | 204, 409]
  })
}

test "when two rules race that only make a clash together, only one of them is added" {
  with_server(() => {
    ann = set_up_platform().ann
    for area in [wellbay, stores] { _ = ask(ann, welding, area, "10:00", "12:00") }
    statuses = tasks.map(["adjacent-areas/1/3", "incompatible-kinds/1/1"], rule => {
      admin().put("/rules/{rule}", "").status()
    })

    expect statuses.sorted() == [204, 409]
  })
}
