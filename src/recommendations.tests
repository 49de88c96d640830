import keys { KeyChecks }
import server/scenarios
import ./scenes {
  boxing_day, close_week, count, declare, deliver, dispatch, last_saturday, last_sunday,
  move_clock_to, new_shop, order, plan, quantity, record_day, set_price, shut, supplied_shop,
  test_keys, tomorrow, transfer, with_server, with_three_shops, withdraw,
}

with scenarios
with Keys, KeyChecks = test_keys()

test "each weekday follows its own sales, as the depot counts them" {
  with_server(() => {
    shop = supplied_shop()
    bundle = declare(shop, [(last_saturday, 0), (last_sunday, 6)]).int_at("id")
    expect ["friday", "saturday", "sunday"].map(name => quantity(shop, name)) == [20, 24, 12]

    _ = count(shop, bundle, [(last_sunday, 2)])
    expect ["friday", "saturday", "sunday"].map(name => quantity(shop, name)) == [20, 24, 14]
  })
}

test "an issue that never comes back counts as a sellout after two weeks" {
  with_server(() => {
    shop = supplied_shop()
    move_clock_to("2027-01-15")
    expect quantity(shop, "saturday") == 20
    move_clock_to("2027-01-16")
    expect quantity(shop, "saturday") == 24
  })
}

test "a missed delivery leaves the quantity as it was, even if a few copies were borrowed" {
  with_server(() => {
    (kiosk, station) = (new_shop("Kiosk"), supplied_shop("Station"))
    _ = set_price("2026-12-26", "0.80")
    _ = deliver(kiosk, "2026-12-26", 50)
    _ = declare(kiosk, [("2026-12-26", 10)])
    expect quantity(kiosk, "saturday") == 41

    expect deliver(kiosk, last_saturday, 0).status() == 204 and quantity(kiosk, "saturday") == 41
    expect transfer(station, kiosk, last_saturday, 5).status() == 201
    expect declare(kiosk, [(last_saturday, 2)]).status() == 201
      and quantity(kiosk, "saturday") == 41
  })
}

test "a delivery is only short if a dispatch gave the shop more" {
  is_dispatched = each(true, false)
  with_three_shops((a, b, c) => {
    expect dispatch(if is_dispatched { boxing_day } else { last_saturday }).status() == 200
    record_day(a, boxing_day, 2, 1)
    record_day(b, boxing_day, 10, 6)

    expected = [if is_dispatched { 20 } else { 11 }, 7, 10]
    expect [a, b, c].map(shop => quantity(shop, "saturday")) == expected
    expect plan(tomorrow) == expected
  })
}

test "a day that was dispatched as an order or as shut changes no quantity, but is billed" {
  with_three_shops((a, b, c) => {
    _ = order(a, boxing_day, 100)
    _ = shut(b, periods: [(boxing_day, boxing_day)])
    expect dispatch(boxing_day).status() == 200
    record_day(a, boxing_day, 100, 10)
    record_day(b, boxing_day, 10, 10)
    expect [a, b, c].map(shop => quantity(shop, "saturday")) == [20, 10, 10]

    expect withdraw(a, boxing_day).status() == 204 and shut(b).status() == 200
    expect [a, b, c].map(shop => quantity(shop, "saturday")) == [20, 10, 10]
    expect plan(last_saturday) == [20, 10, 10]
    expect close_week(a, "2026-12-21").json_at("total") == "72.00"
  })
}

test "without a dispatch, an order or a shut day leaves nothing out" {
  with_three_shops((a, b, _) => {
    _ = order(a, boxing_day, 100)
    _ = shut(b, ["saturday"])
    record_day(a, boxing_day, 100, 10)
    record_day(b, boxing_day, 10, 10)
    expect [a, b].map(shop => quantity(shop, "saturday")) == [91, 5]
  })
}
