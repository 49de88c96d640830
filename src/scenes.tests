// Helpers for tests that run the real server beside a database of its own. Every scene starts at
// noon UTC on Friday 2027-01-08, and a test that needs a later date says so by `move_clock_to`.
//
//                   Mon Tue Wed Thu Fri Sat Sun
//   December 2026    21  22  23  24  25  26  27
//                    28  29  30  31   1   2   3
//   January 2027      4   5   6   7  [8]  9  10
//                    11  12  13  14  15  16  17
import json
import keys { FakeKeys }
import sql
import time { Date }
import server/db { Schema, Step }
import server/scenarios { Reply, TestClient, as_user, checkpoint, move_clock }
import server/test_db
import ./database
import ./main

pub const today: Str = "2027-01-08"
pub const tomorrow: Str = "2027-01-09"

// The last two weekends. None of these issues is yet old enough to count as a sellout by its age.
pub const boxing_day: Str = "2026-12-26"
pub const december_27: Str = "2026-12-27"
pub const last_saturday: Str = "2027-01-02"
pub const last_sunday: Str = "2027-01-03"

// A week is known by its Monday.
pub const last_week: Str = "2026-12-28"
pub const this_week: Str = "2027-01-04"

fn parsed(date: Str) -> Date { Date.parse(date) else panic("it's a date") }

pub fn days_after(date: Str, days: Int) -> Text {
  "{parsed(date).plus_days(days) else panic("it's in range")}"
}

pub fn move_clock_to(date: Str, time_of_day: Duration = 12h) {
  move_clock(parsed(date).start_of_day() + time_of_day - Moment.from_ms(checkpoint().at))
}

const admin_token: Str = "the admin's token for tests"

// The test database accepts any client, so its password is empty.
pub fn test_keys() -> FakeKeys {
  FakeKeys.with_keys([("DATABASE_URL", "".bytes), ("ADMIN_TOKEN", admin_token.bytes)])
}

// The server starts on a database that has had these migrations, and then these statements. The
// library's own clock says March 2027 until it's set here, so insert no shop that's due a bill by
// then.
pub fn with_database(migrations: [Step], inserts: [Sql], scene: fn()) {
  test_db.run(main.main, migrations, inserts: inserts, () => {
    move_clock_to(today)
    scene()
  })
}

pub fn with_server(scene: fn()) { with_database(database.Migrations.steps, [], scene) }

pub fn with_token(name: Str, token: Str) -> TestClient {
  as_user(name).with_header("authorization", "Bearer {token}")
}

pub fn office() -> TestClient { with_token("admin", admin_token) }

pub fn signed_in(name: Str, role: Str, shop_id: Int? = none) -> TestClient {
  body = json.object().put("name", name).put("role", role).put("shop_id", shop_id).finish()
  id = office().post("/accounts", body).int_at("id")
  with_token(name, office().post("/accounts/{id}/token", "").text_at("token"))
}

pub fn new_shop(name: Str = "Kiosk", starting_copies: Int = 20) -> Int {
  body = json.object().put("name", name).put("starting_copies", starting_copies).finish()
  office().post("/shops", body).int_at("id")
}

pub fn set_price(issue: Str, price: Str) -> Reply {
  office().put("/issues/{issue}", "\{\"price\":{price}}")
}

pub fn deliver(shop: Int, issue: Str, copies: Int, by: TestClient = office()) -> Reply {
  by.put("/shops/{shop}/deliveries/{issue}", json.object().put("copies", copies).finish())
}

pub fn expect_refusal(reply: Reply, status: Int, code: Str) {
  expect reply.status() == status and reply.text_at("code") == code
}

pub fn expect_conflict(reply: Reply, code: Str) { expect_refusal(reply, 409, code) }

// Adds a shop that got 20 copies of last Saturday's issue at 0.80, and 10 of last Sunday's at 1.50.
pub fn supplied_shop(name: Str = "Kiosk") -> Int {
  shop = new_shop(name)
  expect set_price(last_saturday, "0.80").status() == 200
    and deliver(shop, last_saturday, 20).status() == 204
  expect set_price(last_sunday, "1.50").status() == 200
    and deliver(shop, last_sunday, 10).status() == 204
  shop
}

// One field of each of a shop's issues, newest first.
pub fn figures(shop: Int, field: Str) -> List<Int> {
  page = office().get("/shops/{shop}/issues")
  List.filled_by(page.int_at("items.size"), index => page.int_at("items.{index}.{field}"))
}

pub fn transfer(from: Int, to: Int, issue: Str, copies: Int) -> Reply {
  body = json.object().put("to_shop_id", to).put("issue", issue).put("copies", copies).finish()
  office().post("/shops/{from}/transfers", body)
}

pub fn contents_json(contents: [(Str, Int)]) -> Text {
  lines = contents.map(((issue, copies)) => "{json.quote(issue)}:{copies}")
  "\{{lines.join(",")}}"
}

fn bundle_body(field: Str, contents: [(Str, Int)]) -> Text {
  "\{{json.quote(field)}:{contents_json(contents)}}"
}

pub fn declare(shop: Int, contents: [(Str, Int)]) -> Reply {
  office().post("/shops/{shop}/bundles", bundle_body("declared", contents))
}

// Adds an issue at 0.80, which the shop gets and declares.
pub fn record_day(shop: Int, issue: Str, delivered: Int, returned: Int) {
  expect set_price(issue, "0.80").status() == 200
  expect deliver(shop, issue, delivered).status() == 204
  expect declare(shop, [(issue, returned)]).status() == 201
}

pub fn correct(shop: Int, bundle: Int, contents: [(Str, Int)], by: TestClient = office()) -> Reply {
  by.put("/shops/{shop}/bundles/{bundle}", bundle_body("declared", contents))
}

pub fn count(shop: Int, bundle: Int, contents: [(Str, Int)]) -> Reply {
  office().put("/shops/{shop}/bundles/{bundle}/count", bundle_body("counted", contents))
}

// The declarations that a bundle's corrections replaced, oldest first.
pub fn earlier(bundle: Reply) -> List<Text> {
  List.filled_by(bundle.int_at("earlier.size"), index => bundle.json_at("earlier.{index}.declared"))
}

// All that a bundle has ever declared.
pub fn declarations(shop: Int, bundle: Int, by: TestClient = office()) -> List<Text> {
  shown = by.get("/shops/{shop}/bundles/{bundle}")
  earlier(shown) + [shown.json_at("declared")]
}

pub fn close_week(shop: Int, week: Str) -> Reply {
  office().post("/shops/{shop}/bills", json.object().put("week", week).finish())
}

pub fn bill(shop: Int, week: Str) -> Reply { office().get("/shops/{shop}/bills/{week}") }

pub fn shut(shop: Int, weekdays: [Str] = [], periods: [(Str, Str?)] = []) -> Reply {
  names = weekdays.map(name => json.quote(name))
  spans = periods.map(((from, to)) => json.object().put("from", from).put("to", to).finish())
  body = "\{\"weekdays\":[{names.join(",")}],\"periods\":[{spans.join(",")}]}"
  office().put("/shops/{shop}/shut-days", body)
}

pub fn order(shop: Int, date: Str, copies: Int) -> Reply {
  office().put("/shops/{shop}/orders/{date}", json.object().put("copies", copies).finish())
}

pub fn withdraw(shop: Int, date: Str) -> Reply { office().delete("/shops/{shop}/orders/{date}") }

pub fn quantity(shop: Int, weekday: Str) -> Int {
  office().get("/shops/{shop}/recommendations").int_at(weekday)
}

// Starts with shops A, B and C, and the issues of the last two Saturdays.
pub fn with_three_shops(scene: fn(Int, Int, Int)) {
  with_server(() => {
    for issue in [boxing_day, last_saturday] { expect set_price(issue, "0.80").status() == 200 }
    scene(new_shop("A", 20), new_shop("B", 10), new_shop("C", 10))
  })
}

// Starts with shops A and B, and these issues.
pub fn with_issues(issues: [Str], scene: fn(Int, Int)) {
  with_server(() => {
    for issue in issues { expect set_price(issue, "0.80").status() == 200 }
    scene(new_shop("A"), new_shop("B"))
  })
}

// One field of every row of a list, which is read in pages of `limit`.
pub fn paged(client: TestClient, path: Str, limit: Int, field: Str) -> List<Int> {
  var found = List<Int>(), after = ""
  loop {
    page = json.parse(client.get("{path}?limit={limit}&after={after}").body)
    for item in page.at("items").items() { found.push(item.at(field).int()) }
    after = page.at("next").opt_text() else return found
  }
}

// Each shop's copies in a day's plan.
pub fn plan(date: Str) -> List<Int> { paged(office(), "/delivery-plans/{date}", 100, "copies") }

pub fn bases(date: Str) -> List<Text> {
  page = office().get("/delivery-plans/{date}")
  List.filled_by(page.int_at("items.size"), index => page.text_at("items.{index}.basis"))
}

pub fn dispatch(issue: Str, print_run: Int? = none) -> Reply {
  body = if print_run is some(copies) { "\{\"print_run\":{copies}}" } else { "\{}" }
  office().put("/dispatches/{issue}", body)
}

// Postgres takes a second to notice a deadlock, and other requests pile up behind it. The request
// is then run again, so only the log shows it, by this code.
pub const deadlock: Str = "40P01"
