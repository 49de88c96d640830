import keys { KeyChecks }
import tasks
import server/scenarios { wait }
import ./scenes {
  deliver, dispatch, expect_conflict, new_shop, office, order, plan, signed_in, test_keys, today,
  tomorrow, with_issues, with_server, withdraw,
}

with scenarios
with Keys, KeyChecks = test_keys()

fn listed(shop: Int) -> Text { office().get("/shops/{shop}/orders").json_at("items") }

test "an order needs no issue, replaces an earlier one, and can be withdrawn" {
  with_server(() => {
    (kiosk, station) = (new_shop("Kiosk"), new_shop("Station"))
    expect order(kiosk, "2030-01-01", 5).status() == 200
    expect order(station, "2030-01-01", 7).status() == 200
    expect order(kiosk, "2030-01-01", 100_000).body == `{"date":"2030-01-01","copies":100000}`
    for copies in [-1, 100_001] { expect order(kiosk, "2030-01-01", copies).status() == 400 }
    expect listed(kiosk) == `[{"date":"2030-01-01","copies":100000}]`

    expect withdraw(kiosk, "2030-01-02").status() == 404
    expect withdraw(kiosk, "2030-01-01").status() == 204
    expect listed(kiosk) == "[]" and listed(station) == `[{"date":"2030-01-01","copies":7}]`
  })
}

test "a seller pages through their own shop's orders by date" {
  with_server(() => {
    (kiosk, station) = (new_shop("Kiosk"), new_shop("Station"))
    for (shop, day) in [(kiosk, 14), (station, 13), (kiosk, 10), (station, 15), (kiosk, 13)] {
      expect order(shop, "2027-01-{day}", shop * 100 + day).status() == 200
    }

    (kim, path) = (signed_in("kim", "seller", kiosk), "/shops/{kiosk}/orders")
    first = kim.get("{path}?limit=2")
    expect [0, 1].map(index => first.int_at("items.{index}.copies")) == [110, 113]
    expect kim.get("{path}?after={first.text_at("next")}").json_at("items")
      == `[{"date":"2027-01-14","copies":114}]`
    expect kim.get("/shops/{station}/orders").status() == 404
  })
}

test "an order is too late once its issue has been both dispatched and delivered" {
  with_issues([today, tomorrow], (a, b) => {
    expect dispatch(tomorrow).status() == 200 and order(a, tomorrow, 30).status() == 200
    for copies in [1, 0] {
      expect deliver(b, tomorrow, copies).status() == 204
      for shop in [a, b] {
        expect_conflict(order(shop, tomorrow, 100), "already_delivered")
      }
    }

    expect listed(a) == `[{"date":"2027-01-09","copies":30}]` and listed(b) == "[]"
    expect withdraw(a, tomorrow).status() == 204
    expect deliver(b, today, 20).status() == 204 and order(a, today, 5).status() == 200
  })
}

type Step = dispatch | deliver(Few) | order(Few) | withdraw
type Few = Int where 0 <= it <= 2
type Steps = List<Step> where 6 <= it.size <= 12

// This goes by the harm, and not by which orders are refused.
test "whatever came before, an order that's accepted can be met" (steps: Steps) {
  set_time_limit(5m)
  with_issues([tomorrow], (a, b) => {
    for step in steps {
      _ = match step {
        :dispatch => dispatch(tomorrow)
        :deliver(copies) => deliver(b, tomorrow, copies)
        :order(copies) => order(a, tomorrow, copies)
        :withdraw => withdraw(a, tomorrow)
      }
    }

    before = listed(a)
    is_accepted = order(a, tomorrow, 100).status() == 200
    _ = dispatch(tomorrow)
    expect is_accepted == (plan(tomorrow)[0] == 100)
    expect is_accepted or listed(a) == before
  })
}

test "the orders that are read after a delivery are final, even if more were under way" {
  with_issues([tomorrow], (a, b) => {
    expect dispatch(tomorrow).status() == 200
    (replies, seen) = tasks.all(
      () => tasks.map_index(12, turn => {
        wait(20ms * turn)
        order(a, tomorrow, turn)
      }),
      () => {
        expect deliver(b, tomorrow, 1).status() == 204
        listed(a)
      },
    )

    expect listed(a) == seen
    for reply in replies {
      if reply.status() != 200 { expect_conflict(reply, "already_delivered") }
    }
  })
}
