import keys { KeyChecks }
import server/scenarios
import ./scenes {
  close_week, correct, count, declare, deliver, last_saturday, last_sunday, last_week, new_shop,
  office, set_price, signed_in, supplied_shop, test_keys, transfer, with_server,
}

with scenarios
with Keys, KeyChecks = test_keys()

test "the office prices issues, which are listed newest first" {
  with_server(() => {
    expect set_price("2027-01-02", "0.80").status() == 200
    expect set_price("2027-01-03", "15").status() == 200
    expect set_price("2027-01-03", "1.5").status() == 200

    driver = signed_in("dan", "driver")
    expect driver.put("/issues/2027-01-03", `{"price":0}`).status() == 403
    expect driver.get("/issues").json_at("items")
      == `[{"date":"2027-01-03","price":1.50},{"date":"2027-01-02","price":0.80}]`
  })
}

test "a price or a date that's out of range is refused" {
  with_server(() => {
    for price in ["-0.01", "0.805", "100000.01"] {
      expect set_price("2027-01-03", price).status() == 400
    }

    for date in ["2027-02-29", "0000-12-31"] { expect set_price(date, "1").status() == 404 }
    for date in ["0001-01-01", "9999-12-31"] { expect set_price(date, "100000").status() == 200 }
  })
}

test "a price can't change while copies are charged at it" {
  with_server(() => {
    shop = supplied_shop()
    expect set_price(last_sunday, "2.00").status() == 409
    expect set_price(last_sunday, "1.50").status() == 200

    expect deliver(shop, last_sunday, 0).status() == 204
    expect set_price(last_sunday, "2.00").status() == 200
  })
}

test "the price of an issue that's been billed can't change, and the refusal says why" {
  copies = each(10, 0)
  with_server(() => {
    shop = supplied_shop()
    expect close_week(shop, last_week).status() == 201
    expect deliver(shop, last_sunday, copies).status() == 204

    refused = set_price(last_sunday, "2.00")
    expect refused.status() == 409 and refused.text_at("error").contains("has been billed")
    expect office().get("/issues").json_at("items.0.price") == "1.50"
    expect set_price(last_sunday, "1.50").status() == 200
  })
}

test "whichever write names an issue that doesn't exist, it's told that date" (date: Day) {
  set_time_limit(5m)
  with_server(() => {
    (shop, other, issue) = (supplied_shop(), new_shop(), "{date}")
    if issue == last_saturday or issue == last_sunday { return }
    bundle = declare(shop, [(last_sunday, 1)]).int_at("id")
    lines: List<(Str, Int)> = [(last_sunday, 1), (issue, 1)]
    for refused in [
      deliver(shop, issue, 1),
      transfer(shop, other, issue, 1),
      declare(shop, lines),
      correct(shop, bundle, lines),
      count(shop, bundle, lines),
    ] {
      expect refused.status() == 404 and refused.text_at("error") == "there's no issue of {issue}"
    }
  })
}

test "whatever became of an issue, a new price is taken, or refused for the true reason" {
  (first, is_closed, last) = (each(0, 5), each(false, true), each(0, 5))
  with_server(() => {
    shop = new_shop()
    _ = set_price(last_sunday, "1.50")
    _ = deliver(shop, last_sunday, first)
    _ = declare(shop, [(last_sunday, 2)])
    if is_closed { _ = close_week(shop, last_week) }
    _ = deliver(shop, last_sunday, last)

    reply = set_price(last_sunday, "2.00")
    if is_closed and first > 0 {
      expect reply.status() == 409 and reply.text_at("error").contains("has been billed")
    } else if last > 0 {
      expect reply.status() == 409 and reply.text_at("error").contains("have been charged")
    } else {
      expect reply.status() == 200
    }
  })
}
