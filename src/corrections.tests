// Correcting a bundle's declaration.
import keys { KeyChecks }
import tasks
import server/scenarios { Reply, wait }
import server/test_db
import ./scenes {
  bill, boxing_day, close_week, correct, count, december_27, declarations, declare, deliver,
  dispatch, earlier, expect_conflict, expect_refusal, figures, new_shop, office, plan, quantity,
  set_price, signed_in, test_keys, tomorrow, with_issues, with_server,
}

with scenarios
with Keys, KeyChecks = test_keys()

// Starts with shops A and B. A has had 20 copies on Boxing Day, and 20 on the Sunday after it.
fn with_two_shops(scene: fn(Int, Int)) {
  with_server(() => {
    (a, b) = (new_shop("A"), new_shop("B"))
    for (issue, price) in [(boxing_day, "0.80"), (december_27, "1.50")] {
      expect set_price(issue, price).status() == 200 and deliver(a, issue, 20).status() == 204
    }

    scene(a, b)
  })
}

fn shown(shop: Int, bundle: Int) -> Reply { office().get("/shops/{shop}/bundles/{bundle}") }

fn weekend_quantities(shop: Int) -> (Int, Int) {
  (quantity(shop, "saturday"), quantity(shop, "sunday"))
}

test "a correction moves the returns, the credit and the quantity, and repeating it doesn't" {
  with_two_shops((a, _) => {
    sent = declare(a, [(boxing_day, 16)])
    (bundle, bundles) = (sent.int_at("id"), "/shops/{a}/bundles")
    expect not sent.contains("corrected_at") and not office().get(bundles).contains("corrected_at")
    expect quantity(a, "saturday") == 12

    var latest = sent.text_at("declared_at")
    for _ in 0..2 {
      wait(2s)
      corrected = correct(a, bundle, [(boxing_day, 6)])
      expect corrected.status() == 200 and corrected.body == shown(a, bundle).body
      expect corrected.int_at("id") == bundle
      expect corrected.json_at("declared") == `{"2026-12-26":6}`
      expect corrected.text_at("declared_at") == sent.text_at("declared_at")
      expect corrected.text_at("corrected_at") > latest
      latest = corrected.text_at("corrected_at")

      expect figures(a, "returned") == [0, 6] and figures(a, "credited") == [0, 6]
      expect figures(a, "sold") == [20, 14] and quantity(a, "saturday") == 17
      listed = office().get(bundles)
      expect listed.int_at("items.size") == 1 and listed.text_at("items.0.corrected_at") == latest
    }
  })
}

test "an issue that a correction leaves out is no longer declared" {
  with_two_shops((a, _) => {
    bundle = declare(a, [(boxing_day, 6)]).int_at("id")
    expect correct(a, bundle, [(december_27, 6)]).json_at("declared") == `{"2026-12-27":6}`
    expect figures(a, "returned") == [6, 0] and weekend_quantities(a) == (20, 17)
    expect close_week(a, "2026-12-21").json_at("total") == "37.00"
  })
}

test "a correction of what's been billed goes on the next bill" {
  with_two_shops((a, _) => {
    bundle = declare(a, [(boxing_day, 16)]).int_at("id")
    closed = close_week(a, "2026-12-21")
    expect closed.json_at("total") == "33.20"

    expect correct(a, bundle, [(boxing_day, 6)]).status() == 200
    expect bill(a, "2026-12-21").body == closed.body
    expect close_week(a, "2026-12-28").json_at("lines")
      == `[{"issue":"2026-12-26","price":0.80,"charged":0,"credited":-10,"amount":8.00}]`
  })
}

test "a correction leaves other bundles alone, and earns no credit beyond what was received" {
  with_two_shops((a, _) => {
    bundle = declare(a, [(boxing_day, 6)]).int_at("id")
    _ = declare(a, [(boxing_day, 3)])
    expect correct(a, bundle, [(boxing_day, 2)]).status() == 200
    expect figures(a, "returned") == [0, 5]

    expect correct(a, bundle, [(boxing_day, 30)]).status() == 200
    expect figures(a, "returned") == [0, 33] and figures(a, "credited") == [0, 20]
    expect figures(a, "sold") == [20, 0]
  })
}

test "a correction moves a sellout to the right day" {
  with_two_shops((a, _) => {
    bundle = declare(a, [(boxing_day, 0)]).int_at("id")
    expect weekend_quantities(a) == (24, 20)
    expect correct(a, bundle, [(december_27, 0)]).status() == 200
    expect weekend_quantities(a) == (20, 24)
  })
}

test "a correction is refused as a new bundle is, even after ten, and then changes nothing" {
  corrections = each(0, 10)
  with_two_shops((a, _) => {
    bundle = declare(a, [(boxing_day, 6 + corrections)]).int_at("id")
    for more in reverse 0..corrections { _ = correct(a, bundle, [(boxing_day, 6 + more)]) }
    before = shown(a, bundle)
    _ = set_price(tomorrow, "0.80")

    refusals: List<(List<(Str, Int)>, Int)> = [
      ([], 400),
      ([(boxing_day, 100_001)], 400),
      ([(tomorrow, 1)], 400),
      ([(boxing_day, 2), ("2026-12-25", 1)], 404),
    ]
    for (contents, status) in refusals {
      refused = correct(a, bundle, contents)
      expect refused.status() == status and refused.body == declare(a, contents).body
    }

    expect correct(a, 999, [(boxing_day, 2)]).status() == 404
    expect shown(a, bundle).body == before.body
    expect before.contains("corrected_at") == (corrections > 0)
    expect figures(a, "returned") == [0, 6]
  })
}

test "a bundle is corrected by its own seller, the depot or the office" {
  with_two_shops((a, b) => {
    bundle = declare(a, [(boxing_day, 6)]).int_at("id")
    for client in [signed_in("ann", "seller", a), signed_in("dee", "depot"), office()] {
      expect correct(a, bundle, [(boxing_day, 5)], by: client).status() == 200
    }

    before = shown(a, bundle)
    (driver, bob) = (signed_in("dan", "driver"), signed_in("bob", "seller", b))
    expect correct(a, bundle, [(boxing_day, 9)], by: driver).status() == 403
    for shop in [a, b] {
      expect correct(shop, bundle, [(boxing_day, 9)], by: bob).status() == 404
    }

    expect correct(b, bundle, [(boxing_day, 9)]).status() == 404
    expect shown(a, bundle).body == before.body
    expect figures(a, "returned") == [0, 5] and figures(b, "returned").is_empty()
  })
}

test "a bundle counts once toward an issue's limit, even after it stops declaring that issue" {
  with_two_shops((a, _) => {
    first = declare(a, [(boxing_day, 1)]).int_at("id")
    for _ in 1..100 { expect declare(a, [(boxing_day, 1)]).status() == 201 }
    last = declare(a, [(december_27, 1)]).int_at("id")

    expect correct(a, first, [(boxing_day, 2)]).status() == 200
    expect figures(a, "returned") == [1, 101]
    expect correct(a, last, [(boxing_day, 1)]).status() == 409
    expect figures(a, "returned") == [1, 101] and not shown(a, last).contains("corrected_at")

    expect correct(a, first, [(december_27, 1)]).status() == 200
    expect declare(a, [(boxing_day, 1)]).status() == 409
    expect correct(a, last, [(boxing_day, 1)]).status() == 409
    expect figures(a, "returned") == [2, 99] and earlier(shown(a, last)).is_empty()

    expect correct(a, first, [(boxing_day, 1)]).status() == 200
    expect figures(a, "returned") == [1, 100]
  })
}

test "a count stands over a correction that came before it" {
  with_two_shops((a, _) => {
    bundle = declare(a, [(boxing_day, 16)]).int_at("id")
    _ = correct(a, bundle, [(boxing_day, 6)])
    counted = count(a, bundle, [(boxing_day, 4)])
    expect counted.contains("corrected_at") and earlier(counted) == [`{"2026-12-26":16}`]
    expect figures(a, "returned") == [0, 4] and weekend_quantities(a) == (18, 20)
    expect count(a, bundle, [(december_27, 2)]).status() == 200 and figures(a, "returned") == [2, 0]
  })
}

test "nobody can correct a bundle that's been counted, even to the same" {
  with_issues([boxing_day], (a, _) => {
    _ = deliver(a, boxing_day, 20)
    bundle = declare(a, [(boxing_day, 6)]).int_at("id")
    counted = count(a, bundle, [])
    for client in [signed_in("ann", "seller", a), signed_in("dee", "depot"), office()] {
      for copies in [0, 6] {
        expect_conflict(correct(a, bundle, [(boxing_day, copies)], by: client), "already_counted")
      }
    }

    expect shown(a, bundle).body == counted.body and not counted.contains("corrected_at")
    expect counted.json_at("declared") == `{"2026-12-26":6}` and counted.json_at("earlier") == "[]"
    expect quantity(a, "saturday") == 20
    expect count(a, bundle, [(boxing_day, 5)]).status() == 200 and figures(a, "credited") == [5]
  })
}

test "a counted bundle's correction is refused as such, whichever issues it names" {
  with_issues([boxing_day, tomorrow], (a, _) => {
    _ = deliver(a, boxing_day, 20)
    bundle = declare(a, [(boxing_day, 6)]).int_at("id")
    counted = count(a, bundle, [(boxing_day, 4)])

    corrections: List<List<(Str, Int)>> = [[], [(tomorrow, 1)], [("2020-01-05", 1)]]
    for lines in corrections {
      expect_conflict(correct(a, bundle, lines), "already_counted")
    }

    expect correct(a, bundle, [(boxing_day, -1)]).status() == 400

    expect count(a, bundle, [(tomorrow, 1)]).status() == 400
    expect shown(a, bundle).body == counted.body and figures(a, "returned") == [4]
  })
}

test "an eleventh correction is refused after a future issue, and before the limit on bundles" {
  with_issues([boxing_day, december_27, tomorrow], (a, _) => {
    for _ in 0..100 { expect declare(a, [(boxing_day, 1)]).status() == 201 }
    bundle = declare(a, [(december_27, 0)]).int_at("id")
    for copies in 1..=10 {
      expect correct(a, bundle, [(december_27, copies)]).status() == 200
    }

    expect_conflict(correct(a, bundle, [(boxing_day, 1)]), "too_many_corrections")
    expect_refusal(correct(a, bundle, [(boxing_day, 1), (tomorrow, 1)]), 400, "future_issue")
    expect figures(a, "returned") == [10, 100]
  })
}

test "a bundle shows the declarations that were replaced, and can have ten" {
  with_issues([boxing_day, tomorrow], (a, b) => {
    [bundle, _] = [a, b].map(shop => {
      _ = deliver(shop, boxing_day, 20)
      declare(shop, [(boxing_day, 16)]).int_at("id")
    }) else panic("there are two")

    ann = signed_in("ann", "seller", a)
    first = correct(a, bundle, [(boxing_day, 0)], by: ann)
    expect dispatch(tomorrow, 24).status() == 200 and plan(tomorrow) == [16, 8]
    wait(2s)
    second = correct(a, bundle, [(boxing_day, 16)], by: ann)
    again = correct(a, bundle, [(boxing_day, 16)], by: ann)

    expect again.json_at("declared") == `{"2026-12-26":16}`
    expect earlier(again) == [`{"2026-12-26":16}`, `{"2026-12-26":0}`]
    for index, reply in [first, second] {
      expect again.text_at("earlier.{index}.replaced_at") == reply.text_at("corrected_at")
    }

    expect figures(a, "credited") == [16] and quantity(a, "saturday") == 12

    for copies in 1..=8 {
      expect correct(a, bundle, [(boxing_day, copies)]).status() == 200
    }

    expect_conflict(correct(a, bundle, [(boxing_day, 9)]), "too_many_corrections")
    expect figures(a, "returned") == [8]
    expect earlier(correct(a, bundle, [(boxing_day, 8)])).size == 10
    expect count(a, bundle, [(boxing_day, 7)]).status() == 200
  })
}

test "of corrections that arrive at once, one stands whole, unless a count is among them" {
  has_count = each(false, true)
  with_two_shops((a, _) => {
    bundle = declare(a, [(boxing_day, 16)]).int_at("id")
    statuses = tasks.map_index(5, turn => {
      if has_count and turn == 2 { return count(a, bundle, [(boxing_day, 9)]).status() }
      correct(a, bundle, [(boxing_day, turn), (december_27, turn + 1)]).status()
    })

    // The corrections that came after a count are refused, and the rest each replaced one.
    refused = statuses.count(status => status == 409)
    expect statuses.count(status => status == 200) == 5 - refused and statuses[2] == 200
    expect earlier(shown(a, bundle)).size == if has_count { 4 - refused } else { 5 }
    if has_count { expect figures(a, "returned") == [0, 9] }

    if refused == 4 { return }
    last = shown(a, bundle).int_at("declared.{boxing_day}")
    expect shown(a, bundle).int_at("declared.{december_27}") == last + 1
    expect has_count or figures(a, "returned") == [last + 1, last]
  })
}

test "corrections that arrive at once can't share an issue's last declaration" {
  with_two_shops((a, _) => {
    for _ in 0..99 { expect declare(a, [(boxing_day, 1)]).status() == 201 }
    bundles = List.filled_by(3, _ => declare(a, [(december_27, 1)]).int_at("id"))
    statuses = tasks.map_index(3, turn => correct(a, bundles[turn], [(boxing_day, 1)]).status())
    expect statuses.sorted() == [200, 409, 409] and figures(a, "returned") == [2, 100]
  })
}

test "a late retry of a correction, with its key, doesn't undo a newer one" {
  with_two_shops((a, _) => {
    bundle = declare(a, [(boxing_day, 16)]).int_at("id")
    keyed = office().with_header("idempotency-key", "correction-1")
    first = correct(a, bundle, [(boxing_day, 6)], by: keyed)
    expect correct(a, bundle, [(boxing_day, 7)]).status() == 200
    expect correct(a, bundle, [(boxing_day, 6)], by: keyed).body == first.body
    expect figures(a, "returned") == [0, 7]
  })
}

test "a bundle that's corrected again and again takes no more rows after the tenth time" {
  with_two_shops((a, _) => {
    bundle = declare(a, [(boxing_day, 200)]).int_at("id")
    for turn in 0..10 {
      expect correct(a, bundle, [(boxing_day, turn)]).status() == 200
    }

    rows = test_db.read_rows().size
    for turn in 10..60 {
      expect correct(a, bundle, [(boxing_day, turn)]).status() == 409
      expect correct(a, bundle, [(boxing_day, 9)]).status() == 200
    }

    expect test_db.read_rows().size == rows
  })
}

test "a declaration is the same in any order, but not without one of its sellouts" {
  with_two_shops((a, _) => {
    bundle = declare(a, [(boxing_day, 6), (december_27, 0)]).int_at("id")
    expect earlier(correct(a, bundle, [(december_27, 0), (boxing_day, 6)])).is_empty()
    expect earlier(correct(a, bundle, [(boxing_day, 6)])) == [`{"2026-12-26":6,"2026-12-27":0}`]
    expect weekend_quantities(a) == (17, 20)
  })
}

type Few = Int where 0 <= it <= 2

// A bundle is sent these copies of Boxing Day's issue, and of the next day's if there are any.
data Sent { first: Few, second: Few? }

type Sendings = List<Sent> where 4 <= it.size <= 16
type Turn = Int where 0 <= it < 16

fn Sent.lines(self) -> List<(Str, Int)> {
  var lines: List<(Str, Int)> = [(boxing_day, @first)]
  if @second is some(copies) { lines.push((december_27, copies)) }
  lines
}

test "whatever arrives at once, each declaration that was accepted can still be seen" (
  sendings: Sendings,
  counted_turn: Turn?,
) {
  set_time_limit(5m)
  with_two_shops((a, _) => {
    readers = [signed_in("ann", "seller", a), signed_in("dee", "depot"), office()]
    sent = declare(a, [(boxing_day, 16)])
    bundle = sent.int_at("id")
    replies = tasks.map_index(sendings.size, turn => {
      lines = sendings[turn].lines()
      if counted_turn == turn { count(a, bundle, lines) } else { correct(a, bundle, lines) }
    })

    expect replies.all(reply => reply.status() is 200 | 409)
    accepted = [sent] + replies.filter(reply => reply.status() == 200)
    for reader in readers {
      expect Set.of(declarations(a, bundle, by: reader))
        == Set.of(accepted.map(reply => reply.json_at("declared")))
    }

    last = shown(a, bundle)
    times = List.filled_by(earlier(last).size, at => last.text_at("earlier.{at}.replaced_at"))
    expect times.is_sorted()
  })
}
