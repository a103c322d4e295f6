// Helpers for tests that run the real server beside an empty database, on a simulated network and
// clock.
import json
import keys { FakeKeys }
import time
import server/scenarios { Reply, TestClient, as_user, move_clock }

const admin_token: Str = "the admin's token for tests"

// The test database accepts any client, so its password is empty.
pub fn test_keys() -> FakeKeys {
  FakeKeys.with_keys([("DATABASE_URL", "".bytes), ("ADMIN_TOKEN", admin_token.bytes)])
}

fn with_token(name: Str, token: Str) -> TestClient {
  as_user(name).with_header("authorization", "Bearer {token}")
}

pub fn admin() -> TestClient { with_token("admin", admin_token) }

pub fn new_account(name: Str, role: Str) -> TestClient {
  body = json.object().text("name", name).text("role", role).finish()
  id = admin().post("/accounts", body).int_at("id")
  with_token(name, admin().post("/accounts/{id}/token", "").text_at("token"))
}

pub fn new_area(name: Str) -> Int {
  admin().post("/areas", json.object().text("name", name).finish()).int_at("id")
}

pub fn new_kind(name: Str, needs_air_test: Bool) -> Int {
  body = json.object().text("name", name).put("needs_air_test", needs_air_test).finish()
  admin().post("/work-kinds", body).int_at("id")
}

pub fn new_isolation(technician: TestClient, equipment: Str) -> Int {
  technician.post("/isolations", json.object().text("equipment", equipment).finish()).int_at("id")
}

pub fn is_conflict(reply: Reply, code: Str) -> Bool {
  reply.status() == 409 and reply.text_at("code") == code
}

pub fn is_bad_field(reply: Reply, field: Str) -> Bool {
  reply.status() == 400 and reply.text_at("field") == field
}

// A time on the day that every scene begins, which it does at 09:00.
pub fn at(clock: Str) -> Text { "2027-03-01T{clock}:00Z" }

pub fn move_to(clock: Str) {
  wanted = time.parse(at(clock)) else panic("that isn't a time of day")
  move_clock(wanted + 1s - Clock.now())
}

// The wellbay is next to the deck, and the deck to the stores. Welding needs an air test, and is
// incompatible with painting. Lifting needs none, and may go on beside anything.
pub const wellbay = 1
pub const deck = 2
pub const stores = 3
pub const welding = 1
pub const painting = 2
pub const lifting = 3

// Ann and Bo are crews, and Tess is a technician.
pub data Staff { ann: TestClient, bo: TestClient, tess: TestClient }

pub const admin_id = 1
pub const ann_id = 2
pub const bo_id = 3
pub const tess_id = 4

pub fn set_up_platform() -> Staff {
  for name in ["Wellbay", "Deck", "Stores"] { _ = new_area(name) }
  _ = new_kind("Welding", needs_air_test: true)
  _ = new_kind("Painting", needs_air_test: false)
  expect new_kind("Lifting", needs_air_test: false) == lifting
  for rule in ["adjacent-areas/1/2", "adjacent-areas/2/3", "incompatible-kinds/1/2"] {
    expect admin().put("/rules/{rule}", "").status() == 204
  }

  Staff {
    ann: new_account("ann", "crew"),
    bo: new_account("bo", "crew"),
    tess: new_account("tess", "technician"),
  }
}

pub fn ask(
  crew: TestClient,
  kind: Int,
  area: Int,
  from: Str,
  to: Str,
  needs: [Int] = [],
  description: Str = "Repair the flange",
) -> Reply {
  body = json.object()
    .put("area_id", area)
    .put("kind_id", kind)
    .put("description", description)
    .put("isolation_ids", needs)
    .put("starts_at", at(from))
    .put("ends_at", at(to))

  crew.post("/permits", body.finish())
}

pub fn ask_to_extend(client: TestClient, permit: Int, to: Str) -> Reply {
  client.post("/permits/{permit}/extend", json.object().put("ends_at", at(to)).finish())
}

// Permit 1 is then Ann's welding in the wellbay, on isolation 1. It's usable from 09:00 to 20:00.
pub fn set_up_welding() -> Staff {
  staff = set_up_platform()
  test_air(staff.tess, wellbay, "09:00", "23:00")
  _ = staff.tess.post("/isolations/{new_isolation(staff.tess, "V-101")}/secure", "")
  expect ask(staff.ann, welding, wellbay, "09:00", "20:00", [1]).int_at("usable_minutes") == 660
  staff
}

// Permit 1 is then Ann's welding in the wellbay until 17:00, with no isolations. It's usable until
// its air test expires, at 16:00.
pub fn set_up_day_shift() -> Staff {
  staff = set_up_platform()
  test_air(staff.tess, wellbay, "09:00", "16:00")
  expect ask(staff.ann, welding, wellbay, "09:00", "17:00").int_at("usable_minutes") == 420
  staff
}

pub fn ask_to_suspend(client: TestClient, permit: Int, note: Str = "Gas alarm") -> Reply {
  client.post("/permits/{permit}/suspend", json.object().put("note", note).finish())
}

pub fn ask_to_resume(permit: Int) -> Reply { admin().post("/permits/{permit}/resume", "") }

pub fn offer_to(
  crew_id: Int,
  client: TestClient,
  permit: Int,
  note: Str = "Root pass done",
) -> Reply {
  body = json.object().put("crew_id", crew_id).put("note", note).finish()
  client.post("/permits/{permit}/offer", body)
}

pub fn ask_to_accept(crew: TestClient, permit: Int) -> Reply {
  crew.post("/permits/{permit}/accept", "")
}

// This takes whole timestamps. With no expiry, the test has failed.
pub fn send_air_test(technician: TestClient, area: Int, taken_at: Str?, expires_at: Str?) -> Reply {
  var body = json.object().put("passed", expires_at is not none)
  if taken_at is some(minute) { body = body.put("taken_at", minute) }
  if expires_at is some(minute) { body = body.put("expires_at", minute) }
  technician.post("/areas/{area}/air-tests", body.finish())
}

// This takes times of day, for a test that has to be accepted.
pub fn test_air(technician: TestClient, area: Int, taken: Str, expires: Str?) {
  expires_at = expires.map(clock => at(clock))
  expect send_air_test(technician, area, at(taken), expires_at).status() == 201
}

pub fn ask_to_void(client: TestClient, air_test: Int, note: Str = "Wrong area") -> Reply {
  client.post("/air-tests/{air_test}/void", json.object().put("note", note).finish())
}

// A permit's timeline, by when each stretch begins, as in "09:00 usable, 10:00 closed".
pub fn timeline_of(permit: Int) -> Text {
  timeline_in(json.parse(admin().get("/permits/{permit}").body).root())
}

pub fn timeline_in(shown: json.Node) -> Text {
  shown.at("timeline")
    .items()
    .map(stretch => "{stretch.at("starts_at").text()[11..16]} {stretch.at("state").text()}")
    .join(", ")
}

pub fn usable_minutes(permit: Int) -> Int {
  admin().get("/permits/{permit}").int_at("usable_minutes")
}

// A permit's history, as in "10:00 suspended, 10:45 resumed".
pub fn history_of(permit: Int) -> Text {
  shown = json.parse(admin().get("/permits/{permit}/history").body)
  shown.at("items")
    .items()
    .map(entry => "{entry.at("at").text()[11..16]} {entry.at("event").text()}")
    .join(", ")
}
