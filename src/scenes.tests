// Helpers for the tests that run the real server beside an empty database.
import json
import keys { FakeKeys }
import server/db { Schema }
import server/scenarios { Reply, TestClient, as_user }
import server/test_db
import ./database
import ./main

const admin_token: Str = "the admin's token for tests"

// The test database accepts any client, so its password is empty.
pub fn test_keys() -> FakeKeys {
  FakeKeys.with_keys([("DATABASE_URL", "".bytes), ("ADMIN_TOKEN", admin_token.bytes)])
}

pub fn with_server(scene: fn()) { test_db.run(main.main, database.Migrations.steps, scene) }

pub fn with_token(name: Str, token: Str) -> TestClient {
  as_user(name).with_header("authorization", "Bearer {token}")
}

pub fn support() -> TestClient { with_token("support", admin_token) }

pub data Party { id: Int, client: TestClient }

pub fn add_party(name: Str, role: Str) -> Party {
  added = support().post("/accounts", json.object().put("name", name).put("role", role).finish())
  Party { id: added.int_at("id"), client: with_token(name, added.text_at("token")) }
}

pub fn add_model(name: Str, tracking: Str) -> Int {
  body = json.object().put("name", name).put("tracking", tracking).finish()
  support().post("/models", body).int_at("id")
}

pub fn add_kit(lender: Party, name: Str = "Kit") -> Int {
  lender.client.post("/kits", json.object().put("name", name).finish()).int_at("id")
}

// Books a kit from 09:00 on one day of March 2027 until 09:00 on another. Scenes begin on the 1st.
pub fn try_to_book(lender: Party, kit_id: Int, crew: Party, from_day: Int, to_day: Int) -> Reply {
  body = json.object()
    .put("kit_id", kit_id)
    .put("crew_id", crew.id)
    .put("starts_at", "2027-03-{from_day.zero_pad(2)}T09:00:00Z")
    .put("ends_at", "2027-03-{to_day.zero_pad(2)}T09:00:00Z")
  lender.client.post("/bookings", body.finish())
}
