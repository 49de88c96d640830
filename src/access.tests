import keys { KeyChecks }
import server/access_test { Customer }
import server/scenarios { TestClient }
import ./scenes {
  close_week, count, office, saturday, signed_in, sunday, supplied_shop, test_keys, transfer,
  with_server,
}

with scenarios
with Keys, KeyChecks = test_keys()

// The names of the roles that aren't refused with a 403.
fn let_in(clients: [TestClient], method: Str, path: Str, body: Str = "") -> Text {
  Role.all
    .filter(role => clients[Int(role)].call(method, path, body).status() != 403)
    .map(role => "{role.name}")
    .join(" ")
}

test "each role does its own work, and the office may do anyone's" {
  with_server(() => {
    (shop, _) = (supplied_shop("Kiosk"), supplied_shop("Station"))
    all = Role.all.map(role => {
      signed_in(role.name, role.name, if role == :seller { shop } else { none })
    })

    moved = `{"to_shop_id":2,"issue":"2027-02-28","copies":1}`
    declared = `{"declared":{"2027-02-28":1}}`
    expect let_in(all, "POST", "/shops", `{"name":"Pier","starting_copies":5}`) == "office"
    expect let_in(all, "PUT", "/shops/1/deliveries/{sunday}", `{"copies":9}`) == "driver office"
    expect let_in(all, "POST", "/shops/1/transfers", moved) == "driver office"
    expect let_in(all, "GET", "/shops/1/transfers") == "seller driver office"
    expect let_in(all, "POST", "/shops/1/bundles", declared) == "seller depot office"
    expect let_in(all, "GET", "/shops/1/bundles") == "seller depot office"
    expect let_in(all, "GET", "/shops/1/bundles/1") == "seller depot office"
    expect let_in(all, "PUT", "/shops/1/bundles/1/count", `{"counted":{}}`) == "depot office"
    expect let_in(all, "GET", "/shops/1/issues") == "seller office"
    expect let_in(all, "POST", "/shops/1/bills", `{"week":"2027-02-22"}`) == "office"
    expect let_in(all, "GET", "/shops/1/bills") == "seller office"
    expect let_in(all, "GET", "/shops/1/bills/2027-02-22") == "seller office"
  })
}

fn set_up_shop(name: Str) -> Customer {
  shop = supplied_shop(name)
  seller = signed_in(name, "seller", shop)
  for role in ["driver", "depot", "office"] { _ = signed_in(role, role) }
  _ = transfer(shop, supplied_shop("{name}'s neighbor"), sunday, 1)
  declared = seller.post("/shops/{shop}/bundles", `{"declared":{"2027-02-27":3,"2027-02-28":2}}`)
  _ = count(shop, declared.int_at("id"), [(saturday, 3), (sunday, 1)])
  _ = close_week(shop, "2027-02-22")
  _ = seller.get("/shops/{shop}/bills/2027-02-22")
  _ = seller.get("/delivery-plans/2027-03-07")
  Customer {
    people: [seller],
    staff: [office()],
    staff_only: [
      "/accounts/*",
      "POST /shops",
      "PUT /issues/:date",
      "PUT /shops/:shop/deliveries/:issue",
      "POST /shops/:shop/transfers",
      "PUT /shops/:shop/bundles/:id/count",
      "POST /shops/:shop/bills",
    ],
  }
}

// This finds each route by itself, including any that's added later.
test "each route keeps sellers apart" {
  set_time_limit(5m)
  access_test.run(with_server, set_up_shop, [
    :shared("GET /issues"),
    // A short page has a cursor, which is only an issue's date, and so the same for every shop.
    :shared_input("GET /shops/:shop/issues", "limit"),
  ])
}
