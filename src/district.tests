// Helpers that set up a district through the real server's routes.
import json
import keys { FakeKeys }
import server/db { Schema }
import server/scenarios { Reply, TestClient, as_user }
import server/test_db
import ./access { Role }
import ./database
import ./main

const admin_token: Str = "the admin's token for tests"

// The test database accepts any client, so its password is empty.
pub fn test_keys() -> FakeKeys {
  FakeKeys.with_keys([("DATABASE_URL", "".bytes), ("ADMIN_TOKEN", admin_token.bytes)])
}

pub fn with_server(scene: fn()) { test_db.run(main.main, database.Migrations.steps, scene) }

fn with_token(name: Str, token: Str) -> TestClient {
  as_user(name).with_header("authorization", "Bearer {token}")
}

pub fn admin() -> TestClient { with_token("admin", admin_token) }

// Returns a refusal's status and code, as in "409 code_taken".
pub fn refusal(reply: Reply) -> Text { "{reply.status()} {reply.text_at("code")}" }

pub fn created(reply: Reply) -> Int {
  expect reply.status() == 201
  reply.int_at("id")
}

pub fn add_school(code: Str) -> Int {
  created(admin().post("/schools", json.object().put("code", code).put("name", code).finish()))
}

pub data Person { id: Int, client: TestClient }

pub fn add_person(name: Str, role: Role, school_id: Int) -> Person {
  body = json.object().put("name", name).put("role", role).put("school_id", school_id).finish()
  id = created(admin().post("/accounts", body))
  Person { id, client: with_token(name, admin().post("/accounts/{id}/token", "").text_at("token")) }
}
