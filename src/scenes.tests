// Helpers for tests that run the real server beside an empty database, on a simulated network and
// clock.
import json
import keys { FakeKeys }
import server/scenarios { Reply, TestClient, as_user }

const admin_token: Str = "the admin's token for tests"

// The test database accepts any client, so its password is empty.
pub fn test_keys() -> FakeKeys {
  FakeKeys.with_keys([("DATABASE_URL", "".bytes), ("ADMIN_TOKEN", admin_token.bytes)])
}

fn with_token(name: Str, token: Str) -> TestClient {
  as_user(name).with_header("authorization", "Bearer {token}")
}

pub fn admin() -> TestClient { with_token("admin", admin_token) }

pub fn new_account(name: Str, role: Str) -> TestClient {
  body = json.object().text("name", name).text("role", role).finish()
  id = admin().post("/accounts", body).int_at("id")
  with_token(name, admin().post("/accounts/{id}/token", "").text_at("token"))
}

pub fn new_area(name: Str) -> Int {
  admin().post("/areas", json.object().text("name", name).finish()).int_at("id")
}

pub fn new_kind(name: Str, needs_air_test: Bool) -> Int {
  body = json.object().text("name", name).put("needs_air_test", needs_air_test).finish()
  admin().post("/work-kinds", body).int_at("id")
}

pub fn new_isolation(technician: TestClient, equipment: Str) -> Int {
  technician.post("/isolations", json.object().text("equipment", equipment).finish()).int_at("id")
}

pub fn is_conflict(reply: Reply, code: Str) -> Bool {
  reply.status() == 409 and reply.text_at("code") == code
}

// A time on the day that every scene begins, which it does at 09:00.
pub fn at(clock: Str) -> Text { "2027-03-01T{clock}:00Z" }
