import keys { KeyChecks }
import tasks
import server/scenarios { checkpoint }
import ./scenes {
  deadlock, declare, deliver, expect_conflict, figures, last_saturday, last_sunday, new_shop,
  set_price, supplied_shop, test_keys, transfer, with_server,
}
import ./writes { Listing, Targets, Write }

with scenarios
with Keys, KeyChecks = test_keys()

test "transfers that cross don't hold each other up" {
  with_server(() => {
    shops = [supplied_shop("Kiosk"), supplied_shop("Station")]
    since = checkpoint()
    statuses = tasks.map_index(4, turn => {
      transfer(shops[turn % 2], shops[1 - turn % 2], last_sunday, 1).status()
    })

    expect not since.was_logged(deadlock)
    expect statuses == [201; 4] and shops.all(shop => figures(shop, "received") == [10, 20])
  })
}

test "bundles that list their issues in different orders don't hold each other up" {
  with_server(() => {
    (shop, lines) = (supplied_shop(), [(last_saturday, 1), (last_sunday, 2)])
    since = checkpoint()
    statuses = tasks.map_index(4, turn => {
      declare(shop, if turn % 2 == 0 { copy lines[..] } else { lines.reversed() }).status()
    })

    expect not since.was_logged(deadlock)
    expect statuses == [201; 4] and figures(shop, "returned") == [8, 4]
  })
}

const dates: List<Str> = ["2027-01-01", last_saturday, last_sunday]

// Every kind of write that takes a shop's lock, and the price that its stock refers to.
type StockWrite = Write where it is not :shut(_) | :order(_) | :dispatch
type StockWrites = List<StockWrite> where 12 <= it.size <= 16

fn race(writes: [Write]) {
  with_server(() => {
    for date in dates { _ = set_price(date, "0.80") }
    for shop in 1..=3 {
      expect new_shop() == shop
      lines = Listing { first: shop - 1, is_backward: true }.lines(dates)
      for (date, _) in lines { _ = deliver(shop, date, 20) }
      expect declare(shop, lines).int_at("id") == shop
    }

    targets = Targets { delivered: dates, passed_on: dates, returned: dates }
    since = checkpoint()
    replies = tasks.map_index(writes.size, index => writes[index].send(targets))
    expect not since.was_logged(deadlock)
    for index, reply in replies {
      if reply.status() is 200..=204 { continue }

      // A count stops a correction, and only one closing of a week can win.
      if writes[index] is :correct(shop, _) {
        expect_conflict(reply, "already_counted")
        expect writes.any(write => write is :count(counted, _) and counted == shop)
        continue
      }

      expect_conflict(reply, "already_closed")
      expect writes.count(write => write == writes[index]) > 1
    }
  })
}

test "whichever writes arrive at once, all succeed and none deadlocks" (writes: StockWrites) {
  set_time_limit(5m)
  race(writes)
}

test "a closing and a bundle don't hold each other up" {
  declared = Write.declare(1, Listing { first: 1, is_backward: false })
  race(List.filled(4, Write.close_week(1)) + [declared, Write.transfer(1, 1, 1)])
}
