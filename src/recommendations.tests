import keys { KeyChecks }
import server/scenarios { day, move_clock }
import ./scenes {
  count, declare, deliver, new_shop, office, saturday, set_price, signed_in, sunday, supplied_shop,
  test_keys, transfer, with_server,
}

with scenarios
with Keys, KeyChecks = test_keys()

fn quantity(shop: Int, weekday: Str) -> Int {
  office().get("/shops/{shop}/recommendations").int_at(weekday)
}

test "each weekday follows its own sales, as the depot corrects them" {
  with_server(() => {
    shop = supplied_shop()
    bundle = declare(shop, [(saturday, 0), (sunday, 6)]).int_at("id")
    expect ["friday", "saturday", "sunday"].map(name => quantity(shop, name)) == [20, 24, 12]

    _ = count(shop, bundle, [(sunday, 2)])
    expect ["friday", "saturday", "sunday"].map(name => quantity(shop, name)) == [20, 24, 14]
  })
}

test "an issue that never comes back counts as a sellout after two weeks" {
  with_server(() => {
    shop = supplied_shop()
    move_clock(day * 11)
    expect quantity(shop, "saturday") == 20
    move_clock(day)
    expect quantity(shop, "saturday") == 24
  })
}

test "a missed delivery leaves the quantity as it was, even if a few copies were borrowed" {
  with_server(() => {
    (kiosk, station) = (new_shop("Kiosk"), supplied_shop("Station"))
    _ = set_price("2027-02-20", "0.80")
    _ = deliver(kiosk, "2027-02-20", 50)
    _ = declare(kiosk, [("2027-02-20", 10)])
    expect quantity(kiosk, "saturday") == 41

    expect deliver(kiosk, saturday, 0).status() == 204 and quantity(kiosk, "saturday") == 41
    expect transfer(station, kiosk, saturday, 5).status() == 201
    expect declare(kiosk, [(saturday, 2)]).status() == 201 and quantity(kiosk, "saturday") == 41
  })
}

test "the plan has each shop's next delivery, and shows a seller only their own" {
  with_server(() => {
    (kiosk, station) = (supplied_shop("Kiosk"), supplied_shop("Station"))
    _ = declare(kiosk, [(saturday, 0), (sunday, 9)])
    _ = declare(station, [(saturday, 10)])

    (driver, path) = (signed_in("dan", "driver"), "/delivery-plans/2027-03-06")
    first = driver.get("{path}?limit=1")
    expect first.json_at("items") == `[{"shop_id":1,"name":"Kiosk","copies":24}]`

    rest = driver.get("{path}?after={first.text_at("next")}").json_at("items")
    expect rest == `[{"shop_id":2,"name":"Station","copies":15}]`
    expect signed_in("sam", "seller", station).get(path).json_at("items") == rest
  })
}
