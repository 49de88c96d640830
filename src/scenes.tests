// Helpers for tests that run the real server beside an empty database. The clock starts on Monday
// 2027-03-01, just after 09:00.
import json
import keys { FakeKeys }
import server/db { Schema }
import server/scenarios { Reply, TestClient, as_user }
import server/test_db
import ./database
import ./main

const admin_token: Str = "the admin's token for tests"

// The test database accepts any client, so its password is empty.
pub fn test_keys() -> FakeKeys {
  FakeKeys.with_keys([("DATABASE_URL", "".bytes), ("ADMIN_TOKEN", admin_token.bytes)])
}

pub fn with_server(scene: fn()) { test_db.run(main.main, database.Migrations.steps, scene) }

fn with_token(name: Str, token: Str) -> TestClient {
  as_user(name).with_header("authorization", "Bearer {token}")
}

pub fn office() -> TestClient { with_token("admin", admin_token) }

pub fn signed_in(name: Str, role: Str, shop_id: Int? = none) -> TestClient {
  body = json.object().put("name", name).put("role", role).put("shop_id", shop_id).finish()
  id = office().post("/accounts", body).int_at("id")
  with_token(name, office().post("/accounts/{id}/token", "").text_at("token"))
}

pub fn new_shop(name: Str = "Kiosk", starting_copies: Int = 20) -> Int {
  body = json.object().put("name", name).put("starting_copies", starting_copies).finish()
  office().post("/shops", body).int_at("id")
}

pub fn set_price(issue: Str, price: Str) -> Reply {
  office().put("/issues/{issue}", "\{\"price\":{price}}")
}
