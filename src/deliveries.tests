import json
import keys { KeyChecks }
import tasks
import server/scenarios { Reply, TestClient, kill, start }
import ./scenes {
  deliver, dispatch, expect_refusal, figures, last_sunday, move_clock_to, office, signed_in,
  supplied_shop, test_keys, tomorrow, transfer, with_issues, with_server,
}

with scenarios
with Keys, KeyChecks = test_keys()

test "a driver's second figure for a delivery replaces the first" {
  with_server(() => {
    shop = supplied_shop()
    (driver, seller) = (signed_in("dan", "driver"), signed_in("sam", "seller", shop))
    expect driver.put("/shops/{shop}/deliveries/{last_sunday}", `{"copies":12}`).status() == 204
    expect seller.put("/shops/{shop}/deliveries/{last_sunday}", `{"copies":0}`).status() == 403
    expect figures(shop, "received") == [12, 20]
    expect seller.get("/shops/{shop}/issues").json_at("items.0.price") == "1.50"
  })
}

test "a delivery needs a shop, an issue and a number of copies" {
  with_server(() => {
    shop = supplied_shop()
    expect deliver(shop + 1, last_sunday, 5).status() == 404
    expect deliver(shop, "2027-01-01", 5).text_at("code") == "no_such_issue"
    expect deliver(shop, last_sunday, -1).status() == 400
    expect figures(shop, "received") == [10, 20]
  })
}

test "copies of an issue can't be delivered until the day before its date" {
  (january_10, january_16) = ("2027-01-10", "2027-01-16")
  with_issues([tomorrow, january_10, january_16], (a, _) => {
    for client in [signed_in("dan", "driver"), office()] {
      for (issue, copies) in [(january_16, 20), (january_10, 1)] {
        expect_refusal(deliver(a, issue, copies, by: client), 400, "future_issue")
      }
    }

    expect figures(a, "delivered").is_empty()
    expect deliver(a, january_16, 0).status() == 204 and dispatch(january_16).status() == 200
    expect deliver(a, tomorrow, 20).status() == 204
    expect deliver(a, "2027-01-23", 20).status() == 404

    move_clock_to("2027-01-14", 23h + 59m)
    expect deliver(a, january_16, 20).status() == 400
    move_clock_to("2027-01-15", 0h)
    expect deliver(a, january_16, 20).status() == 204
  })
}

test "a transfer moves copies from one shop to another, and both see it" {
  with_server(() => {
    (kiosk, station) = (supplied_shop("Kiosk"), supplied_shop("Station"))
    expect transfer(kiosk, station, last_sunday, 4).status() == 201
    expect figures(kiosk, "received") == [6, 20] and figures(station, "received") == [14, 20]
    for shop in [kiosk, station] {
      seller = signed_in("sam", "seller", shop)
      expect seller.get("/shops/{shop}/transfers").int_at("items.0.copies") == 4
    }
  })
}

test "a transfer needs another shop, and copies that were there" {
  with_server(() => {
    (kiosk, station) = (supplied_shop("Kiosk"), supplied_shop("Station"))
    expect transfer(kiosk, kiosk, last_sunday, 1).status() == 404
    expect transfer(kiosk, 99, last_sunday, 1).status() == 404
    expect transfer(kiosk, station, last_sunday, 0).status() == 400
    expect transfer(kiosk, station, last_sunday, 11).text_at("code") == "not_enough_copies"

    expect transfer(kiosk, station, last_sunday, 6).status() == 201
    expect deliver(kiosk, last_sunday, 5).text_at("code") == "not_enough_copies"
    expect figures(kiosk, "received") == [4, 20] and figures(station, "received") == [16, 20]
  })
}

test "drivers who act at once can't move the same copies twice" {
  with_server(() => {
    (kiosk, station) = (supplied_shop("Kiosk"), supplied_shop("Station"))
    statuses = tasks.map_index(3, _ => transfer(kiosk, station, last_sunday, 4).status())
    expect statuses.sorted() == [201, 201, 409]
    expect figures(kiosk, "received") == [2, 20] and figures(station, "received") == [18, 20]
  })
}

fn transfer_with_key(driver: TestClient, key: Str, copies: Int) -> Reply {
  body = json.object().put("to_shop_id", 2).put("issue", last_sunday).put("copies", copies).finish()
  driver.with_header("idempotency-key", key).post("/shops/1/transfers", body)
}

fn expect_moved(copies: Int, transfers: Int) {
  expect figures(1, "received") == [10 - copies, 20] and figures(2, "received") == [10 + copies, 20]
  expect office().get("/shops/1/transfers").int_at("items.size") == transfers
}

test "a transfer that's sent again with its key is recorded once, even if a reply was lost" {
  set_time_limit(5m)
  with_server(() => {
    expect [supplied_shop("Kiosk"), supplied_shop("Station")] == [1, 2]
    _ = simulate(only: [:lost_reply], () => transfer_with_key(office(), "move-1", 3))
    expect transfer_with_key(office(), "move-1", 3).status() == 201
    expect_moved(3, transfers: 1)
  })
}

test "a transfer's key holds through a race and a restart, for that driver and that transfer" {
  with_server(() => {
    expect [supplied_shop("Kiosk"), supplied_shop("Station")] == [1, 2]
    (dan, dot) = (signed_in("dan", "driver"), signed_in("dot", "driver"))
    replies = tasks.map_index(3, _ => transfer_with_key(dan, "move-1", 3))
    expect replies.all(reply => reply.status() == 201 and reply.body == replies[0].body)

    kill()
    move_clock_to(tomorrow, 11h)
    start([])
    expect transfer_with_key(dan, "move-1", 3).body == replies[0].body
    expect transfer_with_key(dan, "move-1", 4).text_at("code") == "key_reused"
    expect_moved(3, transfers: 1)

    expect transfer_with_key(dan, "move-2", 3).status() == 201
    expect transfer_with_key(dot, "move-1", 3).status() == 201
    expect_moved(9, transfers: 3)
  })
}
