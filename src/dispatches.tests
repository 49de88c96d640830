import keys { KeyChecks }
import tasks
import server/scenarios { checkpoint }
import server/test_db
import ./database
import ./scenes {
  bases, boxing_day, correct, count, days_after, deadlock, declare, deliver, dispatch,
  expect_conflict, expect_refusal, last_saturday, last_sunday, move_clock_to, new_shop, office,
  order, plan, set_price, shut, signed_in, test_keys, today, tomorrow, transfer, with_database,
  with_issues, with_server, with_three_shops, withdraw,
}
import ./writes { Targets, Write }

with scenarios
with Keys, KeyChecks = test_keys()

// The print run, and the copies that are wanted, allotted and spare.
fn totals(issue: Str) -> List<Int> {
  reply = office().get("/dispatches/{issue}")
  ["print_run", "wanted", "allotted", "spare"].map(field => reply.int_at(field))
}

test "each dispatch of an issue shares out its print run afresh" {
  with_three_shops((_, _, _) => {
    body = `{"issue":"2026-12-26","print_run":50,"wanted":40,"allotted":40,"spare":10}`
    expect dispatch(boxing_day, 50).body == body
    expect office().get("/dispatches/{boxing_day}").body == body
    expect plan(boxing_day) == [20, 10, 10]

    expect dispatch(boxing_day, 30).status() == 200
    expect plan(boxing_day) == [15, 8, 7] and totals(boxing_day) == [30, 40, 30, 0]
    expect plan(last_saturday) == [20, 10, 10]
    expect dispatch(boxing_day, 2).status() == 200 and plan(boxing_day) == [1, 1, 0]
    expect dispatch(boxing_day).status() == 200
    expect plan(boxing_day) == [20, 10, 10] and totals(boxing_day) == [40, 40, 40, 0]
  })
}

test "a dispatch meets the firm orders, or is refused and changes nothing" {
  with_three_shops((_, _, c) => {
    _ = shut(c, periods: [(boxing_day, boxing_day)])
    _ = order(c, boxing_day, 12)
    expect dispatch(boxing_day, 22).int_at("wanted") == 42
    expect plan(boxing_day) == [7, 3, 12] and bases(boxing_day) == ["sales", "sales", "order"]

    expect_conflict(dispatch(boxing_day, 11), "too_few_for_orders")
    expect plan(boxing_day) == [7, 3, 12] and totals(boxing_day) == [22, 42, 22, 0]
    expect dispatch(boxing_day, 12).status() == 200 and plan(boxing_day) == [0, 0, 12]

    // Neither a withdrawn order nor a new one, even for a new shop, changes what's fixed.
    _ = withdraw(c, boxing_day)
    _ = order(new_shop("D"), boxing_day, 3)
    expect plan(boxing_day) == [0, 0, 12, 0]
    expect bases(boxing_day) == ["sales", "sales", "order", "sales"]
  })
}

test "a plan stays as it was dispatched, and the first delivered copy makes that final" {
  with_three_shops((a, b, c) => {
    _ = deliver(a, boxing_day, 20)
    bundle = declare(a, [(boxing_day, 2)]).int_at("id")
    expect dispatch(last_saturday).status() == 200 and plan(last_saturday) == [19, 10, 10]

    _ = count(a, bundle, [(boxing_day, 10)])
    _ = shut(b, ["saturday"])
    _ = new_shop("D", 5)
    expect plan(last_saturday) == [19, 10, 10, 0] and bases(last_saturday) == ["sales"; 4]

    expect deliver(c, last_saturday, 0).status() == 204
    expect dispatch(last_saturday).status() == 200 and plan(last_saturday) == [15, 0, 10, 5]

    for copies in [10, 0] {
      expect deliver(c, last_saturday, copies).status() == 204
      expect_conflict(dispatch(last_saturday, 3), "already_delivered")
      expect dispatch(last_saturday).status() == 409
    }

    expect plan(last_saturday) == [15, 0, 10, 5] and totals(last_saturday) == [30, 30, 30, 0]
    expect dispatch(boxing_day).status() == 409
    expect office().get("/dispatches/{boxing_day}").status() == 404
  })
}

test "a dispatch is refused for its issue before it's refused for its print run" {
  with_issues([tomorrow], (a, _) => {
    expect order(a, tomorrow, 30).status() == 200 and dispatch(tomorrow).status() == 200
    expect_conflict(dispatch(tomorrow, 10), "too_few_for_orders")
    expect deliver(a, tomorrow, 1).status() == 204
    expect_conflict(dispatch(tomorrow, 10), "already_delivered")

    missing = dispatch("2020-01-05")
    expect_refusal(missing, 404, "no_such_issue")
    expect missing.text_at("error") == "there's no such issue"
  })
}

test "a dispatch goes by all that's been recorded, however old the issue" {
  first: Str = "2025-01-11"
  with_issues([first, tomorrow], (a, _) => {
    _ = deliver(a, first, 20)
    bundle = declare(a, [(first, 16)]).int_at("id")
    for weeks in 1..=103 {
      issue = days_after(first, 7 * weeks)
      expect set_price(issue, "0.80").status() == 200 and deliver(a, issue, 0).status() == 204
    }

    expect dispatch(tomorrow).status() == 200 and plan(tomorrow) == [12, 20]
    _ = correct(a, bundle, [(first, 6)])
    expect dispatch(tomorrow).status() == 200 and plan(tomorrow) == [17, 20]
    _ = count(a, bundle, [(first, 10)])
    expect dispatch(tomorrow).status() == 200 and plan(tomorrow) == [15, 20]
  })
}

test "a dispatch needs an issue and a print run that's in range, but no shops" {
  with_server(() => {
    _ = set_price(last_saturday, "0.80")
    for print_run in [-1, 10_000_001] { expect dispatch(last_saturday, print_run).status() == 400 }
    expect dispatch("2026-12-25").status() == 404
    expect office().get("/dispatches/{last_saturday}").status() == 404

    expect dispatch(last_saturday, 10_000_000).int_at("spare") == 10_000_000
    _ = new_shop()
    expect plan(last_saturday) == [0]
  })
}

test "the shortfalls are the shops that were delivered less than their share" {
  with_three_shops((a, b, c) => {
    path = "/dispatches/{boxing_day}/shortfalls"
    expect office().get(path).status() == 404
    for issue in [boxing_day, last_saturday] { _ = dispatch(issue) }
    _ = new_shop("D")
    _ = deliver(a, boxing_day, 2)
    _ = deliver(b, boxing_day, 10)

    // Neither another issue nor copies that were passed on make up a delivery.
    _ = deliver(c, last_saturday, 10)
    expect transfer(b, c, boxing_day, 10).status() == 201

    first = office().get("{path}?limit=1")
    expect first.json_at("items") == `[{"shop_id":1,"name":"A","copies":20,"delivered":2}]`
    rest = office().get("{path}?after={first.text_at("next")}").json_at("items")
    expect rest == `[{"shop_id":3,"name":"C","copies":10,"delivered":0}]`

    expect deliver(a, boxing_day, 21).status() == 204
    expect office().get(path).json_at("items") == rest
  })
}

test "a seller sees their own share, but only the newspaper's people see the dispatch" {
  with_three_shops((a, b, _) => {
    expect dispatch(boxing_day, 30).status() == 200
    (seller, driver) = (signed_in("sam", "seller", b), signed_in("dan", "driver"))
    (path, shut_days) = ("/dispatches/{boxing_day}", "/shops/{b}/shut-days")
    sundays = `{"weekdays":["sunday"],"periods":[]}`

    expect seller.get("/delivery-plans/{boxing_day}").json_at("items")
      == `[{"shop_id":2,"name":"B","copies":8,"basis":"sales"}]`
    expect seller.put(shut_days, sundays).status() == 200
    for list in ["shut-days", "orders"] { expect seller.get("/shops/{a}/{list}").status() == 404 }
    expect seller.put("/shops/{b}/orders/{boxing_day}", `{"copies":9}`).status() == 403

    for read in [path, "{path}/shortfalls"] {
      expect seller.get(read).status() == 403 and driver.get(read).status() == 200
    }

    expect driver.get(shut_days).body == sundays and driver.put(shut_days, sundays).status() == 403
    for client in [seller, driver] { expect client.put(path, `{}`).status() == 403 }
  })
}

test "of dispatches that arrive at once, one stands whole" {
  with_three_shops((_, _, _) => {
    runs = [(2, [1, 1, 0]), (30, [15, 8, 7]), (50, [20, 10, 10])]
    expect tasks.map(runs, ((print_run, _)) => dispatch(boxing_day, print_run).status()) == [200; 3]
    expect runs.any(((print_run, shares)) => {
      totals(boxing_day)[0] == print_run and plan(boxing_day) == shares
    })
  })
}

test "the plan that's read after a delivery is final, even if a dispatch was under way" {
  with_three_shops((a, _, _) => {
    // These want nothing, but the dispatch takes longer than a delivery to find that out.
    for _ in 0..30 { _ = new_shop(starting_copies: 0) }
    expect dispatch(boxing_day).status() == 200

    (status, seen) = tasks.all(
      () => dispatch(boxing_day, 30).status(),
      () => {
        expect deliver(a, boxing_day, 20).status() == 204
        plan(boxing_day)
      },
    )

    expect plan(boxing_day) == seen
    expect (status, seen[0]) is (200, 15) | (409, 20)
  })
}

type IssueWrite = Write where it is not :correct(_, _) | :count(_, _) | :close_week(_)
type IssueWrites = List<IssueWrite> where 8 <= it.size <= 12

// The writes are about an issue that nothing has delivered yet, so the transfers are of another.
fn about(issue: Str) -> Targets {
  Targets {
    dispatched: issue,
    ordered: issue,
    delivered: [issue],
    passed_on: [boxing_day],
    returned: [issue, boxing_day],
  }
}

test "whichever writes race a dispatch, none deadlocks, and only a delivery stops it" (
  writes: IssueWrites,
) {
  set_time_limit(5m)
  with_three_shops((a, b, c) => {
    for shop in [a, b, c] { _ = deliver(shop, boxing_day, 20) }

    since = checkpoint()
    replies = tasks.map_index(writes.size, index => writes[index].send(about(last_saturday)))
    expect not since.was_logged(deadlock)
    for reply in replies {
      if reply.status() is 200..=204 { continue }
      expect_conflict(reply, "already_delivered")
      expect writes.any(write => write is :deliver(_, _))
    }
  })
}

type Work = Write where it is not :confirm_price(_) | :correct(_, _) | :count(_, _) | :shut(_)
type Workload = List<Work> where 8 <= it.size <= 12

// Other work, on what a dispatch of tomorrow's issue reads or beside what it writes.
const beside_tomorrow = Targets {
  dispatched: "2027-01-10",
  ordered: tomorrow,
  delivered: [last_saturday],
  passed_on: [last_saturday],
  returned: [last_saturday, last_sunday],
}

// A sequence isn't rolled back, so this counts every try at saving a dispatch.
const count_tries: Sql = """
  create sequence tries;
  create function count_try() returns trigger language plpgsql as $$
    begin perform nextval('tries'); return null; end $$;
  create trigger count_try before insert on dispatch execute function count_try()
  """

// A large paper's dispatch takes seconds. If other work could make it start again, it might never
// finish, although these small ones would.
test "whatever else is being written, a dispatch is done at its first try" (workload: Workload) {
  set_time_limit(5m)
  with_database(database.Migrations.steps, [count_tries], () => {
    for issue in [last_saturday, last_sunday, tomorrow, "2027-01-10"] {
      _ = set_price(issue, "0.80")
    }

    for _ in 0..3 {
      expect deliver(new_shop(), last_saturday, 20).status() == 204
    }

    (status, _) = tasks.all(
      () => dispatch(tomorrow).status(),
      () => tasks.map_index(workload.size, index => workload[index].send(beside_tomorrow).status()),
    )

    dispatches = 1 + workload.count(work => work == :dispatch)
    expect status == 200 and test_db.rows("select last_value from tries")[0][0] == "{dispatches}"
  })
}

type DaysAhead = Int where 2 <= it <= 400
type Minutes = Int where 0 <= it < 719

// This goes by the harm, and not by which writes are refused.
test "nothing that's sent about an issue after tomorrow's stops its dispatch" (
  ahead: DaysAhead,
  after_noon: Minutes,
  writes: IssueWrites,
) {
  set_time_limit(5m)
  issue = days_after(today, ahead)
  with_issues([boxing_day, issue], (_, _) => {
    _ = new_shop("C")
    move_clock_to(today, 12h + 1m * after_noon)
    for write in writes { _ = write.send(about(issue)) }
    expect dispatch(issue).status() == 200
  })
}
