// Runs the whole server against a plain model, which is written from SPEC.md and NOTES.md, and
// calls none of the server's code.
import json { Json }
import keys { KeyChecks }
import time
import server/scenarios { Reply, becomes_true, day, move_clock, wait }
import ./scenes {
  bill, close_week, count, declare, deliver, new_shop, office, set_price, sunday, supplied_shop,
  test_keys, transfer, with_server,
}

with scenarios
with Keys, KeyChecks = test_keys()

// The issues are on Sundays and Mondays, either side of a week's end. The last isn't out at first.
const dates: [Str; 5] = ["2027-02-21", "2027-02-22", "2027-02-28", "2027-03-01", "2027-03-07"]
const prices_in_cents = [150, 80, 160, 95, 0]
const starting_copies = [7, 2]

// The model counts days from the Monday on which the clock starts.
const issue_days = [-8, -7, -1, 0, 6]

// Each issue's own day, and then a Monday, a Tuesday and a Sunday that have no issue yet.
const planned_days = [-8, -7, -1, 0, 6, 7, 8, 13]

fn date_of(day_number: Int) -> Text {
  "{time.Date.parse("2027-03-01")?.plus_days(day_number) else panic("it's a date")}"
}

fn issues_before(day_number: Int) -> List<Int> {
  List.filled_by(issue_days.count(issue_day => issue_day < day_number), issue => Int(issue))
}

type Dollars = Decimal(2)
type ShopId = Int where 1 <= it <= 2
type IssueNumber = Int where 0 <= it < 5
type Few = Int where 0 <= it <= 8
type Weeks = Int where 0 <= it <= 2

// The copies of each issue, if it's mentioned.
type Mix = [Few?; 5]

type Action =
  | deliver(ShopId, IssueNumber, Few)
  | transfer(ShopId, IssueNumber, Few)
  | declare(ShopId, Mix)
  | count(bundle: Few, found: Mix)
  | close_week(shop: ShopId, since_last: Weeks)
  | pass_days(Few)

type Actions = List<Action> where 8 <= it.size <= 24

data Model {
  delivered: Map<(Int, Int), Int> = Map(),
  moved: Map<(Int, Int), Int> = Map(),
  bundles: List<ModelBundle> = [],
  bills: List<ModelBill> = [],
  billed: Map<(Int, Int), Standing> = Map(),  // Where each stood at its shop's latest bill.
  today: Int = 0,
}

data ModelBundle { id: Int, shop: Int, declared: Mix, mix: Mix }
data ModelBill { shop: Int, monday: Int, cents: Int, body: Text }

// A bill's line and a shop's standing on an issue, as the API shows them.
data Line is Json { issue: Text, price: Dollars, charged: Int, credited: Int, amount: Dollars }

data Standing is Json {
  issue: Text,
  price: Dollars,
  delivered: Int,
  received: Int,
  returned: Int,
  credited: Int,
  sold: Int,
}

fn Model.received(self, shop: Int, issue: Int) -> Int {
  (@delivered.get((shop, issue)) else 0) + (@moved.get((shop, issue)) else 0)
}

fn Model.standing(self, shop: Int, issue: Int) -> Standing {
  own = @bundles.filter(bundle => bundle.shop == shop)
  (received, returned) = (@received(shop, issue), own.sum(bundle => Int(bundle.mix[issue] else 0)))
  Standing {
    issue: dates[issue],
    price: Dollars.units(prices_in_cents[issue]),
    delivered: @delivered.get((shop, issue)) else 0,
    received,
    returned,
    credited: min(returned, received),
    sold: max(received - returned, 0),
  }
}

fn Standing.has_copies(self) -> Bool { @delivered > 0 or @received > 0 or @returned > 0 }

fn Model.check_standings(self, shop: Int) {
  listed = json.decode<List<Standing>>(office().get("/shops/{shop}/issues").json_at("items"))
  expected = List.filled_by(dates.size, issue => @standing(shop, issue)).reversed()
  expect listed == expected.filter(standing => standing.has_copies() or listed.has(standing))
}

// What has changed since the shop's last bill, if anything.
fn Model.next_line(self, shop: Int, issue: Int) -> Line? {
  (now, before) = (@standing(shop, issue), @billed.get((shop, issue)))
  charged = now.received - (before?.received else 0)
  credited = now.credited - (before?.credited else 0)
  if charged == 0 and credited == 0 { return none }
  amount = now.price * (now.sold - (before?.sold else 0))
  Line { issue: now.issue, price: now.price, charged, credited, amount }
}

fn lines_of(mix: Mix) -> List<(Str, Int)> {
  [0, 1, 2, 3, 4].filter_map(issue => some((dates[issue], Int(try mix[issue]))))
}

// Each bill has to bring what the shop has paid up to what it has sold so far.
fn Model.add_bill(edit self, shop: Int, monday: Int, reply: Reply) {
  issues = issues_before(monday + 7)
  owed = issues.sum(issue => prices_in_cents[issue] * @standing(shop, issue).sold)
  cents = owed - @bills.filter(closed => closed.shop == shop).sum(closed => closed.cents)
  expect reply.json_at("total") == "{Dollars.units(cents)}"
  expect json.decode<List<Line>>(reply.json_at("lines"))
    == issues.filter_map(issue => @next_line(shop, issue))

  for issue in issues { @billed[(shop, issue)] = @standing(shop, issue) }
  @bills.push(ModelBill { shop, monday, cents, body: reply.body })
}

fn Model.is_closed(self, shop: Int, monday: Int) -> Bool {
  @bills.any(closed => closed.shop == shop and closed.monday >= monday)
}

// Each Wednesday closes the week before, from the one in which the shops were added.
fn Model.pass_days(edit self, days: Int) {
  @today += days
  move_clock(day * days)
  wait(5s)

  for shop in 1..=2 {
    for monday in 0..=(@today - 9) by 7 {
      if not @is_closed(shop, monday) { @add_bill(shop, monday, bill(shop, date_of(monday))) }
    }

    expect office().get("/shops/{shop}/bills").int_at("items.size")
      == @bills.count(closed => closed.shop == shop)
  }
}

// What a shop should get on a day, going by the earlier issues of that weekday, as NOTES.md says.
fn Model.quantity(self, shop: Int, day_number: Int) -> Int {
  var quantity = starting_copies[shop - 1]
  for issue in issues_before(day_number) {
    if (day_number - issue_days[issue]) % 7 != 0 { continue }
    Standing { delivered, received, returned, sold, .. } = @standing(shop, issue)
    is_declared = @bundles.any(bundle => bundle.shop == shop and bundle.declared[issue] == 0)
    if returned == 0 {
      if is_declared or @today - issue_days[issue] >= 14 {
        while quantity * 5 < sold * 6 { quantity += 1 }
      }
    } else if received > 0 {
      if delivered > 0 and quantity > sold { quantity -= (quantity - sold) / 2 }
      if quantity <= sold { quantity = sold + 1 }
    }
  }

  quantity
}

// These are the quantities for a week that's after every issue.
fn Model.check_quantities(self, shop: Int) {
  reply = office().get("/shops/{shop}/recommendations")
  for offset, name in "monday tuesday wednesday thursday friday saturday sunday".words().list() {
    expect reply.int_at(name) == @quantity(shop, 7 + offset)
  }
}

fn Model.check_plan(self, day_number: Int) {
  plan = office().get("/delivery-plans/{date_of(day_number)}")
  for shop in 1..=2 {
    expect plan.int_at("items.{shop - 1}.copies") == @quantity(shop, day_number)
  }
}

// A bundle that names a future issue is refused, and is then sent again without it.
fn Model.without_future(self, take mix: Mix) -> Mix {
  for issue in issues_before(@today + 1).size..mix.size { mix[issue] = none }
  mix
}

fn Model.act(edit self, action: Action) {
  match action {
    :deliver(shop, issue, copies) => {
      is_possible = copies + (@moved.get((shop, issue)) else 0) >= 0
      expect deliver(shop, dates[issue], copies).status() == if is_possible { 204 } else { 409 }
      if is_possible { @delivered[(shop, issue)] = copies }
    }
    :transfer(shop, issue, copies) => {
      status = if copies == 0 { 400 } else if copies > @received(shop, issue) { 409 } else { 201 }
      expect transfer(shop, 3 - shop, dates[issue], copies).status() == status
      if status != 201 { return }
      @moved.get_or_insert((shop, issue), 0) -= copies
      @moved.get_or_insert((3 - shop, issue), 0) += copies
    }
    :declare(shop, sent) => {
      mix = @without_future(sent)
      if mix != sent { expect declare(shop, lines_of(sent)).status() == 400 }
      reply = declare(shop, lines_of(mix))
      expect reply.status() == if lines_of(mix).is_empty() { 400 } else { 201 }
      if reply.status() == 201 {
        @bundles.push(ModelBundle { id: reply.int_at("id"), shop, declared: mix, mix })
      }
    }
    :count(number, sent) => if not @bundles.is_empty() {
      (index, found) = (number % @bundles.size, @without_future(sent))
      edit bundle = @bundles[index]
      if found != sent {
        expect count(bundle.shop, bundle.id, lines_of(sent)).status() == 400
      }

      expect count(bundle.shop, bundle.id, lines_of(found)).status() == 200
      bundle.mix = found
    }
    :close_week(shop, weeks) => {
      monday = (@bills.last_where(closed => closed.shop == shop)?.monday else -14) + 7 * weeks
      reply = close_week(shop, date_of(monday))
      is_possible = not @is_closed(shop, monday) and @today >= monday + 7
      expect reply.status() == if is_possible { 201 } else { 409 }
      if is_possible { @add_bill(shop, monday, reply) }
    }
    :pass_days(days) => @pass_days(days)
  }
}

test "whatever is reported and when, bills and quantities follow the sales" (actions: Actions) {
  set_time_limit(5m)
  with_server(() => {
    expect starting_copies.map(copies => new_shop(starting_copies: copies)) == [1, 2]
    var model = Model {}
    for issue in 0..dates.size {
      _ = set_price(dates[issue], "{Dollars.units(prices_in_cents[issue])}")
      model.act(:deliver(1, issue, 6))
    }

    for step, action in actions {
      model.act(action)
      model.check_plan(planned_days[step % planned_days.size])
      for shop in 1..=2 {
        model.check_standings(shop)
        model.check_quantities(shop)
      }
    }

    model.pass_days(16)
    for day_number in planned_days { model.check_plan(day_number) }
    for closed in model.bills {
      expect bill(closed.shop, date_of(closed.monday)).body == closed.body
    }
  })
}

test "whatever fails as a week closes, its bill is whole and nothing is billed again" {
  set_time_limit(5m)
  with_server(() => {
    shop = supplied_shop()
    _ = declare(shop, [(sunday, 4)])
    simulate(() => {
      move_clock(day * 9)
      wait(3s)
    })

    move_clock(day * 7)
    expect becomes_true(20m, () => bill(shop, "2027-03-08").end is :status(200))
    expect bill(shop, "2027-03-01").json_at("total") == "25.00"
    expect bill(shop, "2027-03-08").int_at("lines.size") == 0
  })
}
