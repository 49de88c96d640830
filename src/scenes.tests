// Helpers for tests that run the real server beside an empty database. The clock starts on Monday
// 2027-03-01, just after 09:00.
import json
import keys { FakeKeys }
import time
import server/db { Schema }
import server/scenarios { Reply, TestClient, as_user, day, move_clock }
import server/test_db
import ./database
import ./main

const admin_token: Str = "the admin's token for tests"

// The test database accepts any client, so its password is empty.
pub fn test_keys() -> FakeKeys {
  FakeKeys.with_keys([("DATABASE_URL", "".bytes), ("ADMIN_TOKEN", admin_token.bytes)])
}

pub fn with_server(scene: fn()) { test_db.run(main.main, database.Migrations.steps, scene) }

pub fn with_token(name: Str, token: Str) -> TestClient {
  as_user(name).with_header("authorization", "Bearer {token}")
}

pub fn office() -> TestClient { with_token("admin", admin_token) }

pub fn signed_in(name: Str, role: Str, shop_id: Int? = none) -> TestClient {
  body = json.object().put("name", name).put("role", role).put("shop_id", shop_id).finish()
  id = office().post("/accounts", body).int_at("id")
  with_token(name, office().post("/accounts/{id}/token", "").text_at("token"))
}

pub fn new_shop(name: Str = "Kiosk", starting_copies: Int = 20) -> Int {
  body = json.object().put("name", name).put("starting_copies", starting_copies).finish()
  office().post("/shops", body).int_at("id")
}

pub fn set_price(issue: Str, price: Str) -> Reply {
  office().put("/issues/{issue}", "\{\"price\":{price}}")
}

pub fn deliver(shop: Int, issue: Str, copies: Int, by: TestClient = office()) -> Reply {
  by.put("/shops/{shop}/deliveries/{issue}", json.object().put("copies", copies).finish())
}

pub fn expect_conflict(reply: Reply, code: Str) {
  expect reply.status() == 409 and reply.text_at("code") == code
}

// Two issues of the week before the clock starts.
pub const saturday: Str = "2027-02-27"
pub const sunday: Str = "2027-02-28"

// Adds a shop that got 20 copies of Saturday's issue at 0.80, and 10 of Sunday's at 1.50.
pub fn supplied_shop(name: Str = "Kiosk") -> Int {
  shop = new_shop(name)
  expect set_price(saturday, "0.80").status() == 200 and deliver(shop, saturday, 20).status() == 204
  expect set_price(sunday, "1.50").status() == 200 and deliver(shop, sunday, 10).status() == 204
  shop
}

// One field of each of a shop's issues, newest first.
pub fn figures(shop: Int, field: Str) -> List<Int> {
  page = office().get("/shops/{shop}/issues")
  List.filled_by(page.int_at("items.size"), index => page.int_at("items.{index}.{field}"))
}

pub fn transfer(from: Int, to: Int, issue: Str, copies: Int) -> Reply {
  body = json.object().put("to_shop_id", to).put("issue", issue).put("copies", copies).finish()
  office().post("/shops/{from}/transfers", body)
}

pub fn contents_json(contents: [(Str, Int)]) -> Text {
  lines = contents.map(((issue, copies)) => "{json.quote(issue)}:{copies}")
  "\{{lines.join(",")}}"
}

fn bundle_body(field: Str, contents: [(Str, Int)]) -> Text {
  "\{{json.quote(field)}:{contents_json(contents)}}"
}

pub fn declare(shop: Int, contents: [(Str, Int)]) -> Reply {
  office().post("/shops/{shop}/bundles", bundle_body("declared", contents))
}

pub fn correct(shop: Int, bundle: Int, contents: [(Str, Int)], by: TestClient = office()) -> Reply {
  by.put("/shops/{shop}/bundles/{bundle}", bundle_body("declared", contents))
}

pub fn count(shop: Int, bundle: Int, contents: [(Str, Int)]) -> Reply {
  office().put("/shops/{shop}/bundles/{bundle}/count", bundle_body("counted", contents))
}

// The declarations that a bundle's corrections replaced, oldest first.
pub fn earlier(bundle: Reply) -> List<Text> {
  List.filled_by(bundle.int_at("earlier.size"), index => bundle.json_at("earlier.{index}.declared"))
}

// All that a bundle has ever declared.
pub fn declarations(shop: Int, bundle: Int, by: TestClient = office()) -> List<Text> {
  shown = by.get("/shops/{shop}/bundles/{bundle}")
  earlier(shown) + [shown.json_at("declared")]
}

pub fn close_week(shop: Int, week: Str) -> Reply {
  office().post("/shops/{shop}/bills", json.object().put("week", week).finish())
}

pub fn bill(shop: Int, week: Str) -> Reply { office().get("/shops/{shop}/bills/{week}") }

pub fn shut(shop: Int, weekdays: [Str] = [], periods: [(Str, Str?)] = []) -> Reply {
  names = weekdays.map(name => json.quote(name))
  spans = periods.map(((from, to)) => json.object().put("from", from).put("to", to).finish())
  body = "\{\"weekdays\":[{names.join(",")}],\"periods\":[{spans.join(",")}]}"
  office().put("/shops/{shop}/shut-days", body)
}

pub fn order(shop: Int, date: Str, copies: Int) -> Reply {
  office().put("/shops/{shop}/orders/{date}", json.object().put("copies", copies).finish())
}

pub fn withdraw(shop: Int, date: Str) -> Reply { office().delete("/shops/{shop}/orders/{date}") }

pub fn quantity(shop: Int, weekday: Str) -> Int {
  office().get("/shops/{shop}/recommendations").int_at(weekday)
}

// Two Saturdays.
pub const boxing_day: Str = "2026-12-26"
pub const week_after: Str = "2027-01-02"

// Starts with shops A, B and C, and those two issues.
pub fn with_three_shops(scene: fn(Int, Int, Int)) {
  with_server(() => {
    for issue in [boxing_day, week_after] { expect set_price(issue, "0.80").status() == 200 }
    scene(new_shop("A", 20), new_shop("B", 10), new_shop("C", 10))
  })
}

// Starts at noon on Friday 2027-01-08, with shops A and B, and these issues.
pub fn on_january_8(issues: [Str], scene: fn(Int, Int)) {
  with_server(() => {
    move_clock(day * -52 + 3h)
    for issue in issues { expect set_price(issue, "0.80").status() == 200 }
    scene(new_shop("A"), new_shop("B"))
  })
}

pub const tomorrow: Str = "2027-01-09"

pub fn days_after(date: Str, days: Int) -> Text {
  "{time.Date.parse(date)?.plus_days(days) else panic("it's a date")}"
}

// Each shop's copies in a day's plan.
pub fn plan(date: Str) -> List<Int> {
  page = office().get("/delivery-plans/{date}")
  List.filled_by(page.int_at("items.size"), index => page.int_at("items.{index}.copies"))
}

pub fn bases(date: Str) -> List<Text> {
  page = office().get("/delivery-plans/{date}")
  List.filled_by(page.int_at("items.size"), index => page.text_at("items.{index}.basis"))
}

pub fn dispatch(issue: Str, print_run: Int? = none) -> Reply {
  body = if print_run is some(copies) { "\{\"print_run\":{copies}}" } else { "\{}" }
  office().put("/dispatches/{issue}", body)
}

// Postgres takes a second to notice a deadlock, and other requests pile up behind it. The request
// is then run again, so only the log shows it, by this code.
pub const deadlock: Str = "40P01"
