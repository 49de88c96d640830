import keys { KeyChecks }
import server/scenarios
import ./scenes {
  bases, boxing_day, december_27, declare, dispatch, last_saturday, last_sunday, new_shop, office,
  order, paged, plan, quantity, record_day, set_price, shut, signed_in, supplied_shop, test_keys,
  tomorrow, with_issues, with_server, with_three_shops, withdraw,
}

with scenarios
with Keys, KeyChecks = test_keys()

test "the plan has each shop's next delivery, and shows a seller only their own" {
  with_server(() => {
    (kiosk, station) = (supplied_shop("Kiosk"), supplied_shop("Station"))
    _ = declare(kiosk, [(last_saturday, 0), (last_sunday, 9)])
    _ = declare(station, [(last_saturday, 10)])

    (driver, path) = (signed_in("dan", "driver"), "/delivery-plans/2027-01-09")
    first = driver.get("{path}?limit=1")
    expect first.json_at("items") == `[{"shop_id":1,"name":"Kiosk","copies":24,"basis":"sales"}]`

    rest = driver.get("{path}?after={first.text_at("next")}").json_at("items")
    expect rest == `[{"shop_id":2,"name":"Station","copies":15,"basis":"sales"}]`
    expect signed_in("sam", "seller", station).get(path).json_at("items") == rest
  })
}

fn planned(date: Str) -> Int {
  office().get("/delivery-plans/{date}").int_at("items.0.copies")
}

test "a day's plan follows the earlier days of its weekday by date, however they were recorded" {
  with_server(() => {
    shop = new_shop()
    record_day(shop, "2027-01-02", 20, 15)
    record_day(shop, "2026-12-12", 50, 10)
    record_day(shop, "2026-12-26", 0, 0)
    record_day(shop, "2026-12-20", 90, 0)  // a Sunday
    record_day(shop, "2026-12-19", 41, 30)

    saturdays = ["2026-12-12", "2026-12-19", "2026-12-26", "2027-01-02", "2027-01-09", "9999-12-25"]
    expect saturdays.map(date => planned(date)) == [20, 41, 26, 26, 16, 16]
    expect quantity(shop, "saturday") == 16
    expect planned("2027-01-10") == 108 and quantity(shop, "sunday") == 108
    expect planned("0001-01-01") == 20
  })
}

test "a shop that's shut is planned nothing, and keeps its quantity" {
  with_three_shops((_, b, c) => {
    _ = shut(b, ["sunday"])
    _ = shut(c, periods: [(boxing_day, december_27)])
    expect plan("2026-12-25") == [20, 10, 10]
    expect plan(boxing_day) == [20, 10, 0] and bases(boxing_day) == ["sales", "sales", "shut"]
    expect plan(december_27) == [20, 0, 0] and plan("2026-12-28") == [20, 10, 10]
    expect quantity(b, "sunday") == 10

    // A period that ends doesn't reopen a shop that another has shut for good.
    _ = shut(c, periods: [(boxing_day, none), ("2026-12-30", "2026-12-31")])
    expect plan("2026-12-25") == [20, 10, 10] and plan("2030-01-01") == [20, 10, 0]
  })
}

test "a firm order takes the place of a shop's quantity on that day, even if it's shut" {
  with_three_shops((a, _, c) => {
    _ = shut(c, ["saturday"])
    _ = order(a, boxing_day, 0)
    _ = order(c, boxing_day, 12)
    expect plan(boxing_day) == [0, 10, 12] and bases(boxing_day) == ["order", "sales", "order"]
    expect plan(last_saturday) == [20, 10, 0] and quantity(a, "saturday") == 20

    _ = withdraw(c, boxing_day)
    expect plan(boxing_day) == [0, 10, 0] and bases(boxing_day) == ["order", "sales", "shut"]
  })
}

// A dispatch reads the shops' sales a hundred at a time, and a page of the plan has as many.
test "each of 250 shops is planned and dispatched by its own sales" {
  set_time_limit(5m)
  with_server(() => {
    for id in 1..=250 { expect new_shop() == id }
    _ = set_price(tomorrow, "0.80")
    var expected = List.filled(250, 20)
    for (shop, returned, copies) in [(100, 16, 12), (101, 0, 24), (201, 6, 17)] {
      record_day(shop, boxing_day, 20, returned)
      expected[shop - 1] = copies
    }

    expect plan(tomorrow) == expected

    totals = dispatch(tomorrow, 4992)
    expect totals.int_at("wanted") == 4993 and totals.int_at("allotted") == 4992
    expected[101 - 1] = 23
    expect plan(tomorrow) == expected
  })
}

test "a shop that's added after a dispatch is planned nothing, and no delivery to it is short" {
  with_issues([last_saturday, tomorrow, "2027-01-16"], (_, _) => {
    for issue in [last_saturday, tomorrow] { expect dispatch(issue).status() == 200 }
    late = new_shop("D")
    seller = signed_in("dot", "seller", late)
    expect seller.get("/delivery-plans/{tomorrow}").json_at("items")
      == `[{"shop_id":3,"name":"D","copies":0,"basis":"sales"}]`
    expect seller.get("/delivery-plans/2027-01-16").json_at("items")
      == `[{"shop_id":3,"name":"D","copies":20,"basis":"sales"}]`

    record_day(late, last_saturday, 10, 6)
    expect quantity(late, "saturday") == 12
    expect paged(office(), "/dispatches/{last_saturday}/shortfalls", 100, "shop_id") == [1, 2]
  })
}
