import keys { KeyChecks }
import tasks
import server/scenarios { becomes_true, consistently, kill, start }
import ./scenes {
  bill, close_week, count, declare, deliver, last_saturday, last_sunday, last_week, move_clock_to,
  office, set_price, signed_in, supplied_shop, test_keys, this_week, transfer, with_server,
}

with scenarios
with Keys, KeyChecks = test_keys()

test "a bill charges its week's issues, less their returns" {
  with_server(() => {
    shop = supplied_shop()
    _ = declare(shop, [(last_saturday, 5), (last_sunday, 2)])
    _ = set_price("2027-01-04", "0.90")
    _ = deliver(shop, "2027-01-04", 30)

    closed = close_week(shop, last_week)
    expect closed.json_at("total") == "24.00" and closed.int_at("lines.size") == 2
    expect closed.json_at("lines.1")
      == `{"issue":"2027-01-03","price":1.50,"charged":10,"credited":2,"amount":12.00}`

    seller = signed_in("sam", "seller", shop)
    expect seller.get("/shops/{shop}/bills").json_at("items.0.total") == "24.00"
  })
}

test "a late return goes on the next bill, at the price that was charged" {
  with_server(() => {
    shop = supplied_shop()
    closed = close_week(shop, last_week)
    move_clock_to("2027-01-11")
    _ = set_price("2027-01-10", "2.00")
    _ = deliver(shop, "2027-01-10", 10)
    _ = declare(shop, [(last_sunday, 4), ("2027-01-10", 1)])

    next = close_week(shop, this_week)
    expect next.json_at("lines.0")
      == `{"issue":"2027-01-03","price":1.50,"charged":0,"credited":4,"amount":-6.00}`
    expect next.json_at("total") == "12.00"
    expect bill(shop, last_week).body == closed.body
  })
}

test "a late count or transfer takes credit back on the next bill" {
  with_server(() => {
    (kiosk, station) = (supplied_shop("Kiosk"), supplied_shop("Station"))
    bundle = declare(kiosk, [(last_saturday, 5), (last_sunday, 8)]).int_at("id")
    closed = close_week(kiosk, last_week)
    move_clock_to("2027-01-11")
    _ = count(kiosk, bundle, [(last_saturday, 3), (last_sunday, 8)])
    _ = transfer(kiosk, station, last_sunday, 6)

    next = close_week(kiosk, this_week)
    expect next.json_at("lines.0")
      == `{"issue":"2027-01-02","price":0.80,"charged":0,"credited":-2,"amount":1.60}`
    expect next.json_at("lines.1")
      == `{"issue":"2027-01-03","price":1.50,"charged":-6,"credited":-4,"amount":-3.00}`
    expect bill(kiosk, last_week).body == closed.body
  })
}

test "only a week that's over and still open can be closed" {
  with_server(() => {
    shop = supplied_shop()
    expect close_week(shop, last_saturday).status() == 400
    expect close_week(shop, this_week).text_at("code") == "not_over"
    expect close_week(shop, last_week).status() == 201
    expect close_week(shop, "2026-12-21").text_at("code") == "already_closed"
    expect office().get("/shops/{shop}/bills").int_at("items.size") == 1
  })
}

test "a return that races two closings is credited on exactly one bill" {
  with_server(() => {
    shop = supplied_shop()
    replies = tasks.map_index(3, index => {
      if index == 1 { declare(shop, [(last_sunday, 4)]) } else { close_week(shop, last_week) }
    })

    expect replies.map(reply => reply.status()).sorted() == [201, 201, 409]
    move_clock_to("2027-01-11")
    totals = (bill(shop, last_week).json_at("total"), close_week(shop, this_week).json_at("total"))
    expect totals is ("25.00", "0.00") | ("31.00", "-6.00")
  })
}

fn bill_count(shop: Int) -> Int { office().get("/shops/{shop}/bills").int_at("items.size") }

test "a week closes by itself as the next Wednesday begins, unless the office has closed it" {
  with_server(() => {
    (kiosk, station) = (supplied_shop("Kiosk"), supplied_shop("Station"))
    move_clock_to("2027-01-12", 23h)
    early = close_week(kiosk, this_week)
    expect consistently(5s, () => bill_count(station) == 0)

    move_clock_to("2027-01-13", 0h)
    expect becomes_true(1m, () => bill_count(station) == 1)
    expect bill(station, this_week).json_at("total") == "31.00"

    move_clock_to("2027-01-20", 0h)
    expect becomes_true(1m, () => bill_count(kiosk) == 2)
    expect bill(kiosk, this_week).body == early.body
  })
}

test "each week that fell due during an outage gets its own bill" {
  with_server(() => {
    shop = supplied_shop()
    _ = set_price("2027-01-11", "1.00")
    move_clock_to("2027-01-10")
    expect deliver(shop, "2027-01-11", 7).status() == 204
    kill()
    move_clock_to("2027-01-28")
    start([])

    expect becomes_true(1m, () => bill_count(shop) == 3)
    totals = [this_week, "2027-01-11", "2027-01-18"].map(week => bill(shop, week).json_at("total"))
    expect totals == ["31.00", "7.00", "0.00"]
  })
}
