import keys { KeyChecks }
import tasks
import server/scenarios { move_clock }
import ./by_hand { send }
import ./main { with_server }
import ./scenes {
  Staff, admin, ask, ask_to_extend, at, deck, is_conflict, painting, set_up_platform, stores,
  test_air, test_keys, timeline_of, usable_minutes, welding, wellbay,
}

with scenarios
with Keys, KeyChecks = test_keys()

// Permit 1 is painting on the deck until 10:00, and then permit 2 is welding next door.
fn set_up_jobs(welding_ends: Str = "13:00") -> Staff {
  staff = set_up_platform()
  test_air(staff.tess, wellbay, "09:00", "18:00")
  expect ask(staff.ann, painting, deck, "09:00", "10:00").status() == 201
  expect ask(staff.bo, welding, wellbay, "10:00", welding_ends).status() == 201
  staff
}

fn waiting_for(permit: Int) -> Text { admin().get("/permits/{permit}").json_at("waiting_for") }

test "work isn't usable from when an incompatible neighbor is overdue until that's closed" {
  with_server(() => {
    ann = set_up_jobs().ann
    move_clock(59m)
    expect usable_minutes(2) == 180 and waiting_for(2) == "[]"

    move_clock(1m)
    expect usable_minutes(2) == 0 and timeline_of(2) == "10:00 neighbor_overdue"
    expect waiting_for(2) == "[1]"
    list = ann.get("/handover?at={at("10:00")}")
    expect list.json_at("permits.1.waiting_for") == "[1]"
    expect list.int_at("permits.1.usable_minutes") == 0
    expect list.text_at("permits.1.timeline.1.state") == "neighbor_overdue"

    move_clock(30m)
    _ = ann.post("/permits/1/close", "")
    expect usable_minutes(2) == 150 and timeline_of(2) == "10:00 neighbor_overdue, 10:30 usable"
    expect waiting_for(2) == "[]"
  })
}

test "an overrun stops no request, and is the last reason that's given" {
  with_server(() => {
    Staff { ann, bo, tess } = set_up_jobs()
    move_clock(90m)
    asked = ask(bo, welding, wellbay, "14:00", "15:00")
    expect asked.status() == 201 and asked.int_at("usable_minutes") == 0
    expect asked.json_at("waiting_for") == "[1]"
    expect ask_to_extend(bo, 3, "16:00").json_at("waiting_for") == "[1]"

    refused = ask_to_extend(ann, 1, "11:00")
    expect is_conflict(refused, "clash") and refused.json_at("permit_ids") == "[2]"

    test_air(tess, wellbay, "10:30", none)
    expect timeline_of(2) == "10:00 neighbor_overdue, 10:30 air_test_failed"
    expect waiting_for(2) == "[1]"

    _ = bo.post("/permits/2/close", "")
    expect waiting_for(2) == "[]"
  })
}

test "a late extension ends an overrun, but its gap stays one" {
  with_server(() => {
    Staff { ann, bo, .. } = set_up_jobs(welding_ends: "10:20")
    _ = ask(bo, welding, wellbay, "11:00", "12:00")
    move_clock(90m)
    expect usable_minutes(3) == 0 and waiting_for(3) == "[1]"
    expect waiting_for(2) == "[]"  // It's overdue itself.

    expect ask_to_extend(ann, 1, "11:00").status() == 200
    expect usable_minutes(3) == 60 and timeline_of(2) == "10:00 neighbor_overdue"
    expect waiting_for(2) == "[]" and waiting_for(3) == "[]" and waiting_for(1) == "[2]"

    _ = ann.post("/permits/1/close", "")
    expect timeline_of(2) == "10:00 neighbor_overdue"
  })
}

test "changing a rule doesn't change earlier minutes" {
  with_server(() => {
    _ = set_up_jobs()
    rule = each("/rules/adjacent-areas/1/2", "/rules/incompatible-kinds/1/2")
    move_clock(90m + 40s)
    expect admin().delete(rule).status() == 204
    expect timeline_of(2) == "10:00 neighbor_overdue, 10:30 usable" and usable_minutes(2) == 150
    expect waiting_for(2) == "[]"

    // The second time, the rule is already there.
    for _ in 0..2 {
      move_clock(30m)
      expect admin().put(rule, "").status() == 204
      expect timeline_of(2) == "10:00 neighbor_overdue, 10:30 usable, 11:00 neighbor_overdue"
      expect waiting_for(2) == "[1]"
    }
  })
}

test "a rule that's added by hand counts from the start of its minute" {
  with_server(() => {
    _ = set_up_jobs()
    send("delete from adjacent_areas")
    send("delete from incompatible_kinds")
    move_clock(90m + 40s)
    send("insert into adjacent_areas values (1, 2)")
    send("insert into incompatible_kinds values (1, 2, '-infinity')")
    expect timeline_of(2) == "10:00 usable, 10:30 neighbor_overdue"
  })
}

test "an overrun holds up its own area, but not compatible work or a neighbor's neighbor" {
  with_server(() => {
    ann = set_up_platform().ann
    _ = ask(ann, welding, wellbay, "09:00", "10:00")
    _ = ask(ann, painting, stores, "09:00", "10:00")
    for area in [wellbay, stores] { _ = ask(ann, painting, area, "10:00", "11:00") }
    move_clock(1h)
    expect usable_minutes(3) == 0 and usable_minutes(4) == 60
  })
}

test "when several people end an overrun at once, no reply shows its past as usable" {
  with_server(() => {
    ann = set_up_jobs().ann
    move_clock(90m)
    first = each(0..4)
    _ = tasks.map_index(4, i => {
      match (first + i) % 4 {
        0 => expect ann.post("/permits/1/close", "").status() == 200
        1 => expect admin().delete("/rules/adjacent-areas/1/2").status() == 204
        2 => expect admin().delete("/rules/incompatible-kinds/1/2").status() == 204
        else => for _ in 0..3 { expect timeline_of(2).starts_with("10:00 neighbor_overdue") }
      }
    })

    expect timeline_of(2) == "10:00 neighbor_overdue, 10:30 usable"
  })
}
