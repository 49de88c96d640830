import keys { KeyChecks }
import tasks
import server/access_test { Customer }
import server/request_search
import server/scenarios { Reply, TestClient, anonymous, wait }
import server/two_worlds
import ./scenes {
  boxing_day, close_week, correct, count, declare, deliver, dispatch, last_saturday, last_sunday,
  last_week, new_shop, office, order, paged, set_price, shut, signed_in, supplied_shop, test_keys,
  today, tomorrow, transfer, with_issues, with_server,
}

with scenarios
with Keys, KeyChecks = test_keys()

// The names of the roles whose request works. The rest have to be refused with a 403.
fn let_in(clients: [TestClient], method: Str, path: Str, body: Str = "") -> Text {
  statuses = clients.map(client => client.call(method, path, body).status())
  expect statuses.all(status => status is 200..=204 | 403)
  Role.all.filter(role => statuses[Int(role)] != 403).map(role => "{role.name}").join(" ")
}

test "each role does its own work, and the office may do anyone's" {
  with_server(() => {
    (shop, _) = (supplied_shop("Kiosk"), supplied_shop("Station"))
    all = Role.all.map(role => {
      signed_in(role.name, role.name, if role == :seller { shop } else { none })
    })

    moved = `{"to_shop_id":2,"issue":"2027-01-03","copies":1}`
    declared = `{"declared":{"2027-01-03":1}}`
    expect let_in(all, "POST", "/shops", `{"name":"Pier","starting_copies":5}`) == "office"
    expect let_in(all, "PUT", "/shops/1/shut-days", `{}`) == "seller office"
    expect let_in(all, "PUT", "/shops/1/orders/{last_sunday}", `{"copies":9}`) == "office"
    expect let_in(all, "DELETE", "/shops/1/orders/{last_sunday}") == "office"
    expect let_in(all, "PUT", "/shops/1/deliveries/{last_sunday}", `{"copies":9}`)
      == "driver office"
    expect let_in(all, "POST", "/shops/1/transfers", moved) == "driver office"
    expect let_in(all, "GET", "/shops/1/transfers") == "seller driver office"
    expect let_in(all, "POST", "/shops/1/bundles", declared) == "seller depot office"
    expect let_in(all, "GET", "/shops/1/bundles") == "seller depot office"
    expect let_in(all, "GET", "/shops/1/bundles/1") == "seller depot office"
    expect let_in(all, "PUT", "/shops/1/bundles/1", declared) == "seller depot office"
    expect let_in(all, "PUT", "/shops/1/bundles/1/count", `{"counted":{}}`) == "depot office"
    expect let_in(all, "GET", "/shops/1/issues") == "seller office"
    expect let_in(all, "POST", "/shops/1/bills", `{"week":"2026-12-28"}`) == "office"
    expect let_in(all, "GET", "/shops/1/bills") == "seller office"
    expect let_in(all, "GET", "/shops/1/bills/2026-12-28") == "seller office"
    expect let_in(all, "PUT", "/issues/{today}", `{"price":1}`) == "office"
    expect let_in(all, "PUT", "/dispatches/{today}", `{}`) == "office"
    expect let_in(all, "GET", "/dispatches/{today}") == "driver depot office"
    expect let_in(all, "GET", "/dispatches/{today}/shortfalls") == "driver depot office"
    expect let_in(all, "POST", "/accounts", `{"name":"new","role":"office"}`) == "office"
    expect let_in(all, "POST", "/accounts/6/token") == "office"
    expect let_in(all, "GET", "/accounts") == "office"

    everyone = "seller driver depot office"
    expect let_in(all, "GET", "/delivery-plans/{last_sunday}") == everyone
    expect let_in(all, "GET", "/shops/1/orders") == everyone
    for path in [
      "/shops", "/shops/1", "/issues", "/shops/1/recommendations", "/shops/1/shut-days",
    ] {
      expect let_in(all, "GET", path) == everyone
    }
  })
}

test "the wrong role gets 403, and not the refusal that the office would get" {
  with_issues([boxing_day, tomorrow, "2027-01-16"], (a, _) => {
    expect dispatch(tomorrow).status() == 200 and deliver(a, tomorrow, 20).status() == 204
    bundle = declare(a, [(boxing_day, 6)]).int_at("id")
    expect count(a, bundle, [(boxing_day, 4)]).status() == 200

    (seller, driver) = (signed_in("ann", "seller", a), signed_in("dan", "driver"))
    for (client, method, path, body, office_gets) in [
      (seller, "PUT", "orders/{tomorrow}", `{"copies":5}`, 409),
      (signed_in("dee", "depot"), "PUT", "deliveries/2027-01-16", `{"copies":20}`, 400),
      (driver, "POST", "bundles", `{"declared":{}}`, 400),
      (driver, "PUT", "bundles/{bundle}", `{"declared":{"2026-12-26":5}}`, 409),
      (seller, "PUT", "bundles/999/count", `{"counted":{}}`, 404),
    ] {
      expect client.call(method, "/shops/{a}/{path}", body).status() == 403
      expect office().call(method, "/shops/{a}/{path}", body).status() == office_gets
    }
  })
}

fn set_up_shop(name: Str) -> Customer {
  shop = supplied_shop(name)
  seller = signed_in(name, "seller", shop)
  for role in ["driver", "depot", "office"] { _ = signed_in(role, role) }
  _ = transfer(shop, supplied_shop("{name}'s neighbor"), last_sunday, 1)
  declared = seller.post("/shops/{shop}/bundles", `{"declared":{"2027-01-02":3,"2027-01-03":2}}`)
  _ = correct(shop, declared.int_at("id"), [(last_saturday, 4), (last_sunday, 2)], by: seller)
  _ = count(shop, declared.int_at("id"), [(last_saturday, 3), (last_sunday, 1)])

  // This one stays uncounted, so that a generated request can correct it.
  _ = correct(shop, declare(shop, [(last_sunday, 1)]).int_at("id"), [(last_sunday, 2)], by: seller)

  _ = close_week(shop, last_week)
  days = `{"weekdays":["monday"],"periods":[{"from":"2027-01-12","to":"2027-01-13"}]}`
  _ = seller.put("/shops/{shop}/shut-days", days)
  _ = order(shop, tomorrow, 4)
  _ = set_price(tomorrow, "0.80")
  _ = dispatch(tomorrow)
  _ = seller.get("/shops/{shop}/bills/2026-12-28")
  _ = seller.get("/delivery-plans/2027-01-10")
  Customer {
    people: [seller],
    staff: [office()],
    staff_only: [
      "/accounts/*",
      "/dispatches/*",
      "POST /shops",
      "PUT /shops/:shop/orders/:date",
      "DELETE /shops/:shop/orders/:date",
      "PUT /issues/:date",
      "PUT /shops/:shop/deliveries/:issue",
      "POST /shops/:shop/transfers",
      "PUT /shops/:shop/bundles/:id/count",
      "POST /shops/:shop/bills",
    ],
  }
}

// This finds each route by itself, including any that's added later.
test "each route keeps sellers apart" {
  set_time_limit(5m)
  access_test.run(with_server, set_up_shop, [
    :shared("GET /issues"),
    // A short page has a cursor, which is only an issue's date, and so the same for every shop.
    // The next two tests cover its pages.
    :shared_input("GET /shops/:shop/issues", "limit"),
  ])
}

// A seed takes about 5 s.
type Seed = request_search.Seed where it < 16

// A write that breaks one of the database's rules gets a 500, so this finds those too.
test "no generated request panics or gets a 500" (seed: Seed) {
  set_time_limit(5m)
  request_search.run(with_server, seed, set_up_shop)
}

test "a seller who pages through their issues gets their own shop's rows alone" {
  with_server(() => {
    (kiosk, station) = (new_shop("Kiosk"), new_shop("Station"))
    (kim, sam) = (signed_in("kim", "seller", kiosk), signed_in("sam", "seller", station))

    // The shops share some dates and not others. Each row's copies name its shop and its date.
    for (shop, days) in [(kiosk, [11, 13, 14, 16]), (station, [10, 13, 15, 17])] {
      for day in days {
        _ = set_price("2026-12-{day}", "0.80")
        expect deliver(shop, "2026-12-{day}", shop * 100 + day).status() == 204
      }
    }

    for limit in 1..=5 {
      expect paged(kim, "/shops/{kiosk}/issues", limit, "delivered") == [116, 114, 113, 111]
      expect paged(sam, "/shops/{station}/issues", limit, "delivered") == [217, 215, 213, 210]
    }

    sams_page = "issues?limit=2&after={sam.get("/shops/{station}/issues?limit=2").text_at("next")}"
    expect kim.get("/shops/{station}/{sams_page}").status() == 404
    own = kim.get("/shops/{kiosk}/{sams_page}")
    expect [0, 1].map(index => own.int_at("items.{index}.delivered")) == [114, 113]
  })
}

// Bundles and transfers are numbered across all shops, so both worlds have the same number of them.
test "nothing that a seller is sent depends on another shop's figures" {
  set_time_limit(5m)
  two_worlds.run(with_server, worlds => {
    (kiosk, station, pier) = (supplied_shop("Kiosk"), supplied_shop("Station"), new_shop("Pier"))
    (kim, sam) = (signed_in("kim", "seller", kiosk), signed_in("sam", "seller", station))
    expect transfer(station, kiosk, last_sunday, 1).status() == 201
    _ = set_price(boxing_day, "0.80")

    _ = worlds.secretly_either(
      owner: kim,
      outsiders: [sam, anonymous()],
      () => trade(kiosk, pier, last_sunday, 30, last_week),
      () => trade(kiosk, pier, boxing_day, 70, "2026-12-21"),
    )

    expect sam.post("/shops/{station}/bundles", `{"declared":{"2027-01-03":4}}`).status() == 201
    expect close_week(station, last_week).status() == 201

    // There's enough for everyone, since a share of a short print run does depend on the others.
    _ = set_price("2027-01-16", "0.80")
    expect dispatch("2027-01-16").status() == 200
    worlds.also_get(["/delivery-plans/2027-01-16", "/dispatches/2027-01-16"])
    worlds.also_get(["/dispatches/2027-01-16/shortfalls"])

    for shop in [kiosk, station] {
      for list in ["issues", "transfers", "bundles", "bills", "orders"] {
        worlds.also_get(["/shops/{shop}/{list}?limit=1", "/shops/{shop}/{list}?limit=2"])
      }

      worlds.also_get(["/shops/{shop}/bills/2026-12-21", "/shops/{shop}/bills/2026-12-28"])
      worlds.also_get(["/shops/{shop}/bundles/1", "/shops/{shop}/recommendations"])
      worlds.also_get(["/shops/{shop}/shut-days"])
    }

    worlds.also_get(["/delivery-plans/2027-01-09", "/delivery-plans/2027-01-10?limit=1"])
  })
}

// Gives a shop one record of each kind.
fn trade(shop: Int, neighbor: Int, issue: Str, copies: Int, week: Str) -> Reply {
  expect deliver(shop, issue, copies).status() == 204
  expect transfer(shop, neighbor, issue, copies / 10).status() == 201
  bundle = declare(shop, [(issue, copies / 2), (last_saturday, copies % 3)]).int_at("id")
  expect correct(shop, bundle, [(issue, copies / 3), (last_saturday, copies % 3)]).status() == 200
  expect count(shop, bundle, [(issue, copies / 5)]).status() == 200
  for date in [tomorrow, "2027-01-16"] { expect order(shop, date, copies).status() == 200 }
  expect shut(shop, periods: [(week, none)]).status() == 200
  close_week(shop, week)
}

// Sends writes until one gets 429, which has to be after 120, and one more for each 5 s that
// passed.
fn use_up_limit(send: fn(Int) -> Reply, expected_status: fn(Int) -> Int) -> Int {
  began = Clock.monotonic()
  for turn in 0..200 {
    status = send(turn).status()
    if status == 429 {
      expect 120 <= turn <= 120 + (Clock.monotonic() - began).ms() / 5000
      return turn
    }

    expect status == expected_status(turn)
  }

  panic("the seller was never made to wait")
}

test "a seller who keeps sending refused bundles is made to wait" {
  with_server(() => {
    shop = supplied_shop()
    seller = signed_in("sam", "seller", shop)
    body = `{"declared":{"2027-01-03":1,"2027-01-01":1}}`
    _ = use_up_limit(_ => seller.post("/shops/{shop}/bundles", body), _ => 404)
  })
}

test "whatever a seller writes, it counts toward a limit that holds up nobody else" {
  set_time_limit(5m)
  (method, path, body, status) = each(
    ("POST", "/shops/1/bundles", `{"declared":{"2027-01-03":1,"2027-01-09":1}}`, 400),
    ("POST", "/shops/1/bundles", `{}`, 400),
    ("PUT", "/shops/1/bundles/1", `{"declared":{"2027-01-03":1}}`, 200),
    ("PUT", "/shops/1/shut-days", `{"weekdays":["sunday"]}`, 200),
    ("POST", "/shops/2/bundles", `{"declared":{"2027-01-03":1}}`, 404),
    ("PUT", "/shops/1/deliveries/2027-01-03", `{"copies":1}`, 403),
  )

  with_server(() => {
    (kiosk, station) = (supplied_shop("Kiosk"), supplied_shop("Station"))
    (kim, sam) = (signed_in("kim", "seller", kiosk), signed_in("sam", "seller", station))
    (bundles, bundle) = ("/shops/{kiosk}/bundles", `{"declared":{"2027-01-02":1}}`)
    _ = set_price(tomorrow, "0.80")

    sent = use_up_limit(
      turn => if turn % 2 == 0 { kim.post(bundles, bundle) } else { kim.call(method, path, body) },
      turn => if turn % 2 == 0 { 201 } else { status },
    )

    expect kim.get(bundles).int_at("items.size") == sent.ceil_div(2)
    expect sam.post("/shops/{station}/bundles", bundle).status() == 201

    wait(5s)
    expect kim.post(bundles, bundle).status() == 201

    depot = signed_in("dee", "depot")
    for _ in 0..200 { expect depot.post(bundles, `{}`).status() == 400 }
  })
}

fn time_of(send: fn() -> Reply) -> Duration {
  began = Clock.monotonic()
  expect send().status() == 204
  Clock.monotonic() - began
}

// A scene's clock passes only while a request waits, as it does for a connection or a lock.
test "whatever a seller sends many of at once, each is done or refused, and nobody else waits" {
  set_time_limit(5m)
  (method, path, body, status) = each(
    ("POST", "/shops/1/bundles", `{"declared":{"2027-01-02":1,"2027-01-03":1}}`, 201),
    ("POST", "/shops/1/bundles", `{"declared":{"2027-01-03":1,"2027-01-01":1}}`, 404),
    ("PUT", "/shops/1/bundles/1", `{"declared":{"2027-01-03":1}}`, 200),
    ("PUT", "/shops/1/shut-days", `{"weekdays":["sunday"]}`, 200),
    ("GET", "/shops/1/recommendations", "", 200),
    ("GET", "/delivery-plans/2027-01-10", "", 200),
  )

  with_server(() => {
    (kiosk, station) = (supplied_shop("Kiosk"), supplied_shop("Station"))
    (kim, driver) = (signed_in("kim", "seller", kiosk), signed_in("dan", "driver"))
    _ = declare(kiosk, [(last_saturday, 1)])
    alone = time_of(() => deliver(station, last_sunday, 11, by: driver))

    (statuses, amid_flood) = tasks.all(
      () => tasks.map_index(60, _ => kim.call(method, path, body).status()),
      () => {
        wait(alone)
        time_of(() => deliver(station, last_sunday, 12, by: driver))
      },
    )

    expect amid_flood < alone * 2
    expect statuses.has(status) and statuses.all(got => got == status or got == 429)
    saved = statuses.count(got => got == 201)
    expect kim.get("/shops/{kiosk}/bundles").int_at("items.size") == 1 + saved
  })
}

test "a seller may have four requests at once, and the newspaper's people any number" {
  with_server(() => {
    shop = supplied_shop()
    (kim, depot) = (signed_in("kim", "seller", shop), signed_in("dee", "depot"))
    (path, body) = ("/shops/{shop}/bundles", `{"declared":{"2027-01-03":1}}`)
    expect tasks.map_index(5, _ => kim.post(path, body).status()).sorted()
      == [201, 201, 201, 201, 429]
    expect kim.post(path, body).status() == 201

    for client in [depot, office()] {
      expect tasks.map_index(20, _ => client.post(path, body).status()) == [201; 20]
    }
  })
}
