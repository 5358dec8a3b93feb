// Helpers for scenes, which run the real server beside an empty database, on a simulated network
// and clock.
import json
import server/db { Schema }
import server/scenarios { Reply, TestClient, anonymous, as_user }
import server/test_db
import ./database
import ./main

pub fn with_server(scene: fn()) {
  settings: [Str] = ["ADMIN_NAME=admin", "ADMIN_PASSWORD={password_of("admin")}"]
  test_db.run(main.main, database.Migrations.steps, settings: settings, scene)
}

pub fn password_of(name: Str) -> Text { "the password of {name}" }

pub fn try_login(name: Str, password: Str) -> Reply {
  anonymous().post("/login", json.object().put("name", name).put("password", password).finish())
}

pub fn signed_in(name: Str) -> TestClient {
  as_user(name).with_login(try_login(name, password_of(name)))
}

pub const sample_plan: Str = `{"origin_hz":703,"step_hz":5,"duplex_gap_hz":55}`

pub fn add_account(staff: TestClient, name: Str, operator: Str?) -> Reply {
  login = json.object().put("name", name).put("password", password_of(name))
  body = if operator is some(code) {
    login.put("operator", code)
  } else {
    login.put("is_staff", true)
  }

  staff.post("/accounts", body.finish())
}

// Adds an operator, and returns one of its people, who has the same name.
pub fn add_operator(staff: TestClient, code: Str) -> TestClient {
  body = json.object().put("id", code).put("name", "{code} Ltd").finish()
  expect staff.post("/operators", body).status() == 201
  expect add_account(staff, code, code).status() == 201
  signed_in(code)
}
