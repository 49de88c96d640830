import json
import keys { KeyChecks }
import tasks
import server/scenarios
import server/test_db
import ./scenes {
  boxing_day, correct, count, declare, deliver, expect_refusal, figures, last_saturday, last_sunday,
  new_shop, office, set_price, signed_in, supplied_shop, test_keys, today, tomorrow, transfer,
  with_issues, with_server,
}

with scenarios
with Keys, KeyChecks = test_keys()

test "a mixed bundle is credited issue by issue" {
  with_server(() => {
    shop = supplied_shop()
    seller = signed_in("sam", "seller", shop)
    sent = seller.post("/shops/{shop}/bundles", `{"declared":{"2027-01-03":2,"2027-01-02":5}}`)
    expect sent.json_at("declared") == `{"2027-01-02":5,"2027-01-03":2}`
    expect seller.get("/shops/{shop}/bundles/{sent.int_at("id")}").body == sent.body
    expect seller.get("/shops/{shop}/bundles").int_at("items.0.id") == sent.int_at("id")
    expect figures(shop, "credited") == [2, 5] and figures(shop, "sold") == [8, 15]
  })
}

test "bundles and a transfer that arrive at once leave no more credited than was received" {
  with_server(() => {
    (kiosk, station) = (supplied_shop("Kiosk"), supplied_shop("Station"))
    replies = tasks.map_index(3, index => {
      if index == 0 {
        transfer(kiosk, station, last_sunday, 3)
      } else {
        declare(kiosk, [(last_sunday, 6)])
      }
    })

    expect replies.all(reply => reply.status() == 201)
    expect figures(kiosk, "returned") == [12, 0] and figures(kiosk, "credited") == [7, 0]
  })
}

test "a bundle with one bad line is refused whole" {
  with_server(() => {
    shop = supplied_shop()
    _ = set_price(tomorrow, "0.80")
    expect declare(shop, [(last_saturday, 1), ("2027-01-01", 1)]).text_at("code") == "no_such_issue"
    expect declare(shop, [(last_saturday, 1), (tomorrow, 1)]).text_at("code") == "future_issue"
    expect declare(shop, [(last_saturday, 1), (last_sunday, -1)]).status() == 400
    expect declare(shop, [(last_saturday, 1), (last_saturday, 2)]).status() == 400
    expect declare(shop, []).status() == 400
    expect figures(shop, "returned") == [0, 0]
    expect office().get("/shops/{shop}/bundles").int_at("items.size") == 0
  })
}

test "today's issue can come back today" {
  with_server(() => {
    shop = new_shop()
    _ = set_price(today, "0.80")
    bundle = declare(shop, [(today, 1)]).int_at("id")
    expect correct(shop, bundle, [(today, 2)]).status() == 200
    expect count(shop, bundle, [(today, 3)]).status() == 200 and figures(shop, "returned") == [3]
  })
}

test "the refusal of an issue that doesn't exist gives its date in full" {
  with_server(() => {
    refused = declare(supplied_shop(), [("2020-01-05", 1)])
    expect refused.status() == 404 and refused.text_at("error") == "there's no issue of 2020-01-05"
  })
}

test "a bundle that's sent again with its key is credited once, even if a reply was lost" {
  with_server(() => {
    shop = supplied_shop()
    request = office()
      .with_header("idempotency-key", "bundle-1")
      .new_request("POST", "/shops/{shop}/bundles", `{"declared":{"2027-01-03":2}}`)
    _ = simulate(only: [:lost_reply], () => request.send())
    expect request.send().status() == 201
    expect figures(shop, "returned") == [2, 0]
  })
}

test "the depot's count replaces its bundle's declaration, and no other" {
  with_server(() => {
    shop = supplied_shop()
    _ = declare(shop, [(last_saturday, 1)])
    path = "/shops/{shop}/bundles/{declare(shop, [(last_saturday, 5)]).int_at("id")}/count"
    found = `{"counted":{"2027-01-03":4}}`
    expect signed_in("sam", "seller", shop).put(path, found).status() == 403

    counted = signed_in("dee", "depot").put(path, found)
    expect counted.json_at("declared") == `{"2027-01-02":5}`
    expect counted.json_at("counted") == `{"2027-01-03":4}`
    expect figures(shop, "credited") == [4, 1]
  })
}

test "the latest count stands, even after one that found nothing" {
  with_server(() => {
    shop = supplied_shop()
    bundle = declare(shop, [(last_saturday, 5)]).int_at("id")
    expect count(shop, bundle, []).json_at("counted") == `{}`
    expect count(shop, bundle, []).status() == 200 and figures(shop, "credited") == [0, 0]

    statuses = tasks.map_index(2, _ => count(shop, bundle, [(last_saturday, 6)]).status())
    expect statuses == [200, 200] and figures(shop, "credited") == [0, 6]
  })
}

test "a bundle can't be reached through another shop" {
  with_server(() => {
    (kiosk, station) = (supplied_shop("Kiosk"), supplied_shop("Station"))
    bundle = declare(kiosk, [(last_saturday, 5)]).int_at("id")
    expect count(station, bundle, [(last_saturday, 6)]).status() == 404
    expect office().get("/shops/{station}/bundles/{bundle}").status() == 404
  })
}

test "an issue can be declared in a hundred of a shop's bundles, and no more" {
  with_server(() => {
    (kiosk, station) = (supplied_shop("Kiosk"), supplied_shop("Station"))
    expect deliver(kiosk, last_saturday, 200).status() == 204
    for _ in 0..100 { expect declare(kiosk, [(last_saturday, 1)]).status() == 201 }

    expect declare(kiosk, [(last_sunday, 1), (last_saturday, 1)]).status() == 409
    expect figures(kiosk, "credited") == [0, 100]
    expect declare(station, [(last_saturday, 1)]).status() == 201

    // The depot can still count whatever comes back.
    bundle = declare(kiosk, [(last_sunday, 1)]).int_at("id")
    expect count(kiosk, bundle, [(last_sunday, 1), (last_saturday, 7)]).status() == 200
    expect figures(kiosk, "credited") == [1, 107]
  })
}

type Few = Int where 0 <= it <= 3

// A seller's other writes replace rows. This counts every table's rows, including any for keys.
test "whatever a seller keeps sending, the database stops growing" (
  of_saturday: Few,
  of_sunday: Few?,
  has_keys: Bool,
) {
  set_time_limit(5m)
  with_server(() => {
    shop = supplied_shop()
    seller = signed_in("sam", "seller", shop)
    var lines = json.object().put(last_saturday, of_saturday)
    if of_sunday is some(copies) { lines = lines.put(last_sunday, copies) }
    body = json.object().object("declared", lines).finish()

    var sizes = List<Int>()
    for turn in 1..=103 {
      client = if has_keys { seller.with_header("idempotency-key", "{turn}") } else { copy seller }
      expect client.post("/shops/{shop}/bundles", body).status() is 201 | 409
      if turn is 99 | 100 | 103 { sizes.push(test_db.read_rows().size) }
    }

    expect sizes[0] < sizes[1] and sizes[1] == sizes[2]
  })
}

test "in a declaration, a correction or a count, a missing issue is refused before a future one" {
  with_issues([boxing_day, tomorrow], (a, _) => {
    _ = deliver(a, boxing_day, 20)
    bundle = declare(a, [(boxing_day, 6)]).int_at("id")

    refusals: List<(List<(Str, Int)>, Int, Str)> = [
      ([(tomorrow, 1), ("2020-01-05", 1)], 404, "no_such_issue"),
      ([("2020-01-05", 1), (tomorrow, 1)], 404, "no_such_issue"),
      ([(tomorrow, 1)], 400, "future_issue"),
      ([(tomorrow, 0)], 400, "future_issue"),
    ]
    for (lines, status, code) in refusals {
      for reply in [declare(a, lines), correct(a, bundle, lines), count(a, bundle, lines)] {
        expect_refusal(reply, status, code)
      }
    }

    missing: List<(Str, Int)> = [("2020-01-07", 1), ("2020-01-05", 1)]
    for reply in [declare(a, missing), correct(a, bundle, missing), count(a, bundle, missing)] {
      expect reply.text_at("error") == "there's no issue of 2020-01-07"
    }

    expect correct(a, bundle, [(boxing_day, 5)]).status() == 200 and figures(a, "returned") == [5]
  })
}
