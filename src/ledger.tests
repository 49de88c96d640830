import keys { KeyChecks }
import tasks
import server/scenarios { Reply, checkpoint }
import ./scenes {
  close_week, correct, count, deadlock, declare, deliver, figures, last_saturday, last_sunday,
  last_week, new_shop, set_price, supplied_shop, test_keys, transfer, with_server,
}

with scenarios
with Keys, KeyChecks = test_keys()

test "transfers that cross don't hold each other up" {
  with_server(() => {
    shops = [supplied_shop("Kiosk"), supplied_shop("Station")]
    since = checkpoint()
    statuses = tasks.map_index(4, turn => {
      transfer(shops[turn % 2], shops[1 - turn % 2], last_sunday, 1).status()
    })

    expect not since.was_logged(deadlock)
    expect statuses == [201; 4] and shops.all(shop => figures(shop, "received") == [10, 20])
  })
}

test "bundles that list their issues in different orders don't hold each other up" {
  with_server(() => {
    (shop, lines) = (supplied_shop(), [(last_saturday, 1), (last_sunday, 2)])
    since = checkpoint()
    statuses = tasks.map_index(4, turn => {
      declare(shop, if turn % 2 == 0 { copy lines[..] } else { lines.reversed() }).status()
    })

    expect not since.was_logged(deadlock)
    expect statuses == [201; 4] and figures(shop, "returned") == [8, 4]
  })
}

const dates: [Str; 3] = ["2027-01-01", last_saturday, last_sunday]

type ShopId = Int where 1 <= it <= 3
type IssueNumber = Int where 0 <= it < 3
type Offset = Int where 1 <= it <= 2

// All three issues, beginning at one and going round in steps.
data Order { first: IssueNumber, step: Offset }

fn Order.lines(self) -> List<(Str, Int)> {
  [0, 1, 2].map(place => (dates[(@first + place * @step) % 3], 1))
}

type Write =
  | deliver(ShopId, IssueNumber)
  | transfer(ShopId, Offset, IssueNumber)
  | declare(ShopId, Order)
  | correct(ShopId, Order)
  | count(ShopId, Order)
  | close_week(ShopId)
  | confirm_price(IssueNumber)

type Writes = List<Write> where 12 <= it.size <= 16

// Each shop's first bundle has the same id as the shop.
fn Write.send(self) -> Reply {
  match self {
    :deliver(shop, issue) => deliver(shop, dates[issue], 30)
    :transfer(shop, offset, issue) => transfer(shop, (shop - 1 + offset) % 3 + 1, dates[issue], 1)
    :declare(shop, order) => declare(shop, order.lines())
    :correct(shop, order) => correct(shop, shop, order.lines())
    :count(shop, order) => count(shop, shop, order.lines())
    :close_week(shop) => close_week(shop, last_week)
    :confirm_price(issue) => set_price(dates[issue], "0.80")
  }
}

fn race(writes: [Write]) {
  with_server(() => {
    for date in dates { _ = set_price(date, "0.80") }
    for shop in 1..=3 {
      expect new_shop() == shop
      lines = Order { first: shop - 1, step: 2 }.lines()
      for (date, _) in lines { _ = deliver(shop, date, 20) }
      expect declare(shop, lines).int_at("id") == shop
    }

    since = checkpoint()
    replies = tasks.map_index(writes.size, index => writes[index].send())
    expect not since.was_logged(deadlock)
    for index, reply in replies {
      if reply.status() is 200..=204 { continue }

      // A count stops a correction, and only one closing of a week can win.
      if writes[index] is :correct(shop, _) {
        expect reply.text_at("code") == "already_counted"
        expect writes.any(write => write is :count(counted, _) and counted == shop)
        continue
      }

      expect reply.text_at("code") == "already_closed"
      expect writes.count(write => write == writes[index]) > 1
    }
  })
}

test "whichever writes arrive at once, all succeed and none deadlocks" (writes: Writes) {
  set_time_limit(5m)
  race(writes)
}

test "a closing and a bundle don't hold each other up" {
  declared = Write.declare(1, Order { first: 1, step: 1 })
  race(List.filled(4, Write.close_week(1)) + [declared, Write.transfer(1, 1, 1)])
}
