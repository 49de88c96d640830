// Runs the whole server against a plain model, which is written from SPEC.md and NOTES.md, and
// calls none of the server's code.
import json { Json }
import keys { KeyChecks }
import server/scenarios { Reply, becomes_true, day, move_clock, wait }
import ./scenes {
  bill, close_week, contents_json, correct, count, days_after, declarations, declare, deliver,
  dispatch, expect_conflict, last_sunday, move_clock_to, new_shop, office, order, set_price, shut,
  supplied_shop, test_keys, this_week, transfer, with_server, withdraw,
}

with scenarios
with Keys, KeyChecks = test_keys()

// The issues are on Sundays and Mondays, either side of a week's end. The last isn't out at first.
const dates: [Str; 5] = ["2026-12-27", "2026-12-28", "2027-01-03", "2027-01-04", "2027-01-10"]
const prices_in_cents = [150, 80, 160, 95, 0]
const starting_copies = [7, 2]

// The model counts days from this week's Monday.
const friday = 4
const issue_days = [-8, -7, -1, 0, 6]

// Each issue's own day, and then a Monday, a Tuesday and a Sunday that have no issue yet.
const planned_days = [-8, -7, -1, 0, 6, 7, 8, 13]

fn date_of(day_number: Int) -> Text { days_after(this_week, day_number) }

fn issues_before(day_number: Int) -> List<Int> {
  List.filled_by(issue_days.count(issue_day => issue_day < day_number), issue => Int(issue))
}

type Dollars = Decimal(2)
type ShopId = Int where 1 <= it <= 2
type IssueNumber = Int where 0 <= it < 5
type Few = Int where 0 <= it <= 8
type Weeks = Int where 0 <= it <= 2

// The copies of each issue, if it's mentioned.
type Mix = [Few?; 5]

type Action =
  | deliver(ShopId, IssueNumber, Few)
  | transfer(ShopId, IssueNumber, Few)
  | declare(ShopId, Mix)
  | correct(bundle: Few, declared: Mix)
  | count(bundle: Few, found: Mix)
  | close_week(shop: ShopId, since_last: Weeks)
  | pass_days(Few)

type Actions = List<Action> where 8 <= it.size <= 24

// A period's dates are those of issues, and so are an order's.
type Planning =
  | shut(shop: ShopId, on_sundays: Bool, from: IssueNumber?, to: IssueNumber?)
  | order(ShopId, IssueNumber, Few?)
  | dispatch(IssueNumber, PrintRun?)

type PrintRun = Int where 0 <= it <= 14

data Model {
  delivered: Map<(Int, Int), Int> = Map(),
  moved: Map<(Int, Int), Int> = Map(),
  bundles: List<ModelBundle> = [],
  bills: List<ModelBill> = [],
  billed: Map<(Int, Int), Standing> = Map(),  // Where each stood at its shop's latest bill.
  today: Int = friday,
  shut: Map<Int, ModelShutDays> = Map(),
  orders: Map<(Int, Int), Int> = Map(),  // These and the shares are by shop and day number.
  shares: Map<(Int, Int), ModelShare> = Map(),
  gone_out: Set<Int> = Set(),
}

data ModelShutDays { on_sundays: Bool, from: Int?, to: Int? }
data ModelShare { basis: Text, copies: Int }

// No figure here goes by `earlier`, so each is as if the latest declaration had been the first.
data ModelBundle {
  id: Int,
  shop: Int,
  declared: Mix,
  earlier: List<Mix> = [],
  counted: Mix? = none,
}

data ModelBill { shop: Int, monday: Int, cents: Int, body: Text }

// A bill's line and a shop's standing on an issue, as the API shows them.
data Line is Json { issue: Text, price: Dollars, charged: Int, credited: Int, amount: Dollars }

data Standing is Json {
  issue: Text,
  price: Dollars,
  delivered: Int,
  received: Int,
  returned: Int,
  credited: Int,
  sold: Int,
}

fn Model.received(self, shop: Int, issue: Int) -> Int {
  (@delivered.get((shop, issue)) else 0) + (@moved.get((shop, issue)) else 0)
}

fn ModelBundle.copies(self, issue: Int) -> Int { (@counted else @declared)[issue] else 0 }

fn Model.standing(self, shop: Int, issue: Int) -> Standing {
  own = @bundles.filter(bundle => bundle.shop == shop)
  (received, returned) = (@received(shop, issue), own.sum(bundle => bundle.copies(issue)))
  Standing {
    issue: dates[issue],
    price: Dollars.units(prices_in_cents[issue]),
    delivered: @delivered.get((shop, issue)) else 0,
    received,
    returned,
    credited: min(returned, received),
    sold: max(received - returned, 0),
  }
}

fn Standing.has_copies(self) -> Bool { @delivered > 0 or @received > 0 or @returned > 0 }

fn Model.check_standings(self, shop: Int) {
  listed = json.decode<List<Standing>>(office().get("/shops/{shop}/issues").json_at("items"))
  expected = List.filled_by(dates.size, issue => @standing(shop, issue)).reversed()
  expect listed == expected.filter(standing => standing.has_copies() or listed.has(standing))
}

// What has changed since the shop's last bill, if anything.
fn Model.next_line(self, shop: Int, issue: Int) -> Line? {
  (now, before) = (@standing(shop, issue), @billed.get((shop, issue)))
  charged = now.received - (before?.received else 0)
  credited = now.credited - (before?.credited else 0)
  if charged == 0 and credited == 0 { return none }
  amount = now.price * (now.sold - (before?.sold else 0))
  Line { issue: now.issue, price: now.price, charged, credited, amount }
}

fn lines_of(mix: Mix) -> List<(Str, Int)> {
  [0, 1, 2, 3, 4].filter_map(issue => some((dates[issue], Int(try mix[issue]))))
}

fn ModelBundle.check_declarations(self) {
  expect declarations(@shop, @id)
    == (@earlier + [@declared]).map(mix => contents_json(lines_of(mix)))
}

// Each bill has to bring what the shop has paid up to what it has sold so far.
fn Model.add_bill(edit self, shop: Int, monday: Int, reply: Reply) {
  issues = issues_before(monday + 7)
  owed = issues.sum(issue => prices_in_cents[issue] * @standing(shop, issue).sold)
  cents = owed - @bills.filter(closed => closed.shop == shop).sum(closed => closed.cents)
  expect reply.json_at("total") == "{Dollars.units(cents)}"
  expect json.decode<List<Line>>(reply.json_at("lines"))
    == issues.filter_map(issue => @next_line(shop, issue))

  for issue in issues { @billed[(shop, issue)] = @standing(shop, issue) }
  @bills.push(ModelBill { shop, monday, cents, body: reply.body })
}

fn Model.is_closed(self, shop: Int, monday: Int) -> Bool {
  @bills.any(closed => closed.shop == shop and closed.monday >= monday)
}

// Each Wednesday closes the week before, from the one in which the shops were added.
fn Model.pass_days(edit self, days: Int) {
  @today += days
  move_clock(day * days)
  wait(5s)

  for shop in 1..=2 {
    for monday in 0..=(@today - 9) by 7 {
      if not @is_closed(shop, monday) { @add_bill(shop, monday, bill(shop, date_of(monday))) }
    }

    expect office().get("/shops/{shop}/bills").int_at("items.size")
      == @bills.count(closed => closed.shop == shop)
  }
}

// What a shop should get on a day, going by the earlier issues of that weekday, as NOTES.md says.
fn Model.quantity(self, shop: Int, day_number: Int) -> Int {
  var quantity = starting_copies[shop - 1]
  for issue in issues_before(day_number) {
    if (day_number - issue_days[issue]) % 7 != 0 { continue }
    share = @shares.get((shop, issue_days[issue]))
    if share is some(fixed) and fixed.basis != "sales" { continue }
    Standing { delivered, received, returned, sold, .. } = @standing(shop, issue)
    is_short = share is some(fixed) and delivered < fixed.copies
    is_declared = @bundles.any(bundle => bundle.shop == shop and bundle.declared[issue] == 0)
    if returned == 0 {
      if is_declared or @today - issue_days[issue] >= 14 {
        while quantity * 5 < sold * 6 { quantity += 1 }
      }
    } else if received > 0 {
      if delivered > 0 and not is_short and quantity > sold { quantity -= (quantity - sold) / 2 }
      if quantity <= sold { quantity = sold + 1 }
    }
  }

  quantity
}

// These are the quantities for a week that's after every issue.
fn Model.check_quantities(self, shop: Int) {
  reply = office().get("/shops/{shop}/recommendations")
  for offset, name in "monday tuesday wednesday thursday friday saturday sunday".words().list() {
    expect reply.int_at(name) == @quantity(shop, 7 + offset)
  }
}

fn Model.is_shut(self, shop: Int, day_number: Int) -> Bool {
  days = @shut.get(shop) else return false
  if days.on_sundays and day_number.floor_mod(7) == 6 { return true }
  days.from is some(from) and from <= day_number and day_number <= (days.to else 1000)
}

fn Model.wanted(self, shop: Int, day_number: Int) -> ModelShare {
  if @orders.get((shop, day_number)) is some(copies) {
    return ModelShare { basis: "order", copies }
  }

  if @is_shut(shop, day_number) { return ModelShare { basis: "shut", copies: 0 } }
  ModelShare { basis: "sales", copies: @quantity(shop, day_number) }
}

fn Model.check_plan(self, day_number: Int) {
  plan = office().get("/delivery-plans/{date_of(day_number)}")
  for shop in 1..=2 {
    share = @shares.get((shop, day_number)) else @wanted(shop, day_number)
    expect plan.int_at("items.{shop - 1}.copies") == share.copies
    expect plan.text_at("items.{shop - 1}.basis") == share.basis
  }
}

fn Model.check_shortfalls(self, issue: Int) {
  reply = office().get("/dispatches/{dates[issue]}/shortfalls")
  expect reply.status() == if @shares.has((1, issue_days[issue])) { 200 } else { 404 }
  if reply.status() == 404 { return }

  expect List.filled_by(reply.int_at("items.size"), at => reply.int_at("items.{at}.shop_id"))
    == [1, 2].filter(shop => {
      @standing(shop, issue).delivered < (@shares.get((shop, issue_days[issue]))?.copies else 0)
    })
}

fn Model.dispatch(edit self, issue: Int, print_run: Int?) {
  reply = dispatch(dates[issue], print_run)
  var shares = [1, 2].map(shop => @wanted(shop, issue_days[issue]))
  wanted = shares.sum(share => share.copies)
  ordered = shares.filter(share => share.basis == "order").sum(share => share.copies)
  printed = print_run else wanted
  expect reply.status() == if @gone_out.has(issue) or ordered > printed { 409 } else { 200 }
  if reply.status() == 409 { return }

  if printed < wanted {
    // Two fractions add up to one copy at most, and it's the first shop's if that has a half.
    if shares[0].basis == "sales" {
      (rest, asked) = (printed - ordered, wanted - ordered)
      shares[0].copies = (2 * shares[0].copies * rest + asked) / (2 * asked)
    }

    shares[1].copies = printed - shares[0].copies
  }

  for shop in 1..=2 { @shares[(shop, issue_days[issue])] = shares[shop - 1] }
  expect ["print_run", "wanted", "allotted", "spare"].map(field => reply.int_at(field))
    == [printed, wanted, min(printed, wanted), max(printed - wanted, 0)]
}

fn Model.plan(edit self, planning: Planning) {
  match planning {
    :shut(shop, on_sundays, from, to) => {
      var weekdays = List<Str>(), periods = List<(Str, Str?)>()
      if on_sundays { weekdays.push("sunday") }
      if from is some(first) { periods.push((dates[first], to.map(last => dates[last]))) }
      is_backward = from is some(first) and to is some(last) and last < first
      expect shut(shop, weekdays, periods).status() == if is_backward { 400 } else { 200 }
      if is_backward { return }
      @shut[shop] = ModelShutDays {
        on_sundays,
        from: from.map(issue => issue_days[issue]),
        to: to.map(issue => issue_days[issue]),
      }
    }
    :order(shop, issue, some(copies)) => {
      reply = order(shop, dates[issue], copies)
      if @gone_out.has(issue) and @shares.has((shop, issue_days[issue])) {
        return expect_conflict(reply, "already_delivered")
      }

      expect reply.status() == 200
      @orders[(shop, issue_days[issue])] = copies
    }
    :order(shop, issue, none) => {
      was_ordered = @orders.swap_remove((shop, issue_days[issue])) is not none
      expect withdraw(shop, dates[issue]).status() == if was_ordered { 204 } else { 404 }
    }
    :dispatch(issue, print_run) => @dispatch(issue, print_run)
  }
}

// A bundle that names a future issue is refused, and is then sent again without it.
fn Model.without_future(self, take mix: Mix) -> Mix {
  for issue in issues_before(@today + 1).size..mix.size { mix[issue] = none }
  mix
}

fn Model.deliver(edit self, shop: Int, issue: Int, copies: Int) {
  reply = deliver(shop, dates[issue], copies)
  if copies > 0 and issue_days[issue] > @today + 1 {
    expect reply.status() == 400
    return
  }

  is_possible = copies + (@moved.get((shop, issue)) else 0) >= 0
  expect reply.status() == if is_possible { 204 } else { 409 }
  if is_possible { @delivered[(shop, issue)] = copies }
  if is_possible and copies > 0 { _ = @gone_out.add(issue) }
}

fn Model.transfer(edit self, shop: Int, issue: Int, copies: Int) {
  status = if copies == 0 { 400 } else if copies > @received(shop, issue) { 409 } else { 201 }
  expect transfer(shop, 3 - shop, dates[issue], copies).status() == status
  if status != 201 { return }
  @moved.get_or_insert((shop, issue), 0) -= copies
  @moved.get_or_insert((3 - shop, issue), 0) += copies
}

fn Model.declare(edit self, shop: Int, sent: Mix) {
  mix = @without_future(sent)
  if mix != sent { expect declare(shop, lines_of(sent)).status() == 400 }
  reply = declare(shop, lines_of(mix))
  expect reply.status() == if lines_of(mix).is_empty() { 400 } else { 201 }
  if reply.status() == 201 {
    @bundles.push(ModelBundle { id: reply.int_at("id"), shop, declared: mix })
  }
}

fn Model.correct(edit self, number: Int, sent: Mix) {
  if @bundles.is_empty() { return }
  (index, mix) = (number % @bundles.size, @without_future(sent))
  edit bundle = @bundles[index]
  if bundle.counted is not none {
    return expect_conflict(correct(bundle.shop, bundle.id, lines_of(sent)), "already_counted")
  }

  if mix != sent {
    expect correct(bundle.shop, bundle.id, lines_of(sent)).status() == 400
  }

  reply = correct(bundle.shop, bundle.id, lines_of(mix))
  if lines_of(mix).is_empty() {
    expect reply.status() == 400
  } else if mix != bundle.declared and bundle.earlier.size == 10 {
    expect_conflict(reply, "too_many_corrections")
  } else {
    expect reply.status() == 200
    if mix != bundle.declared { bundle.earlier.push(replace(edit bundle.declared, mix)) }
  }
}

fn Model.count(edit self, number: Int, sent: Mix) {
  if @bundles.is_empty() { return }
  (index, found) = (number % @bundles.size, @without_future(sent))
  edit bundle = @bundles[index]
  if found != sent {
    expect count(bundle.shop, bundle.id, lines_of(sent)).status() == 400
  }

  expect count(bundle.shop, bundle.id, lines_of(found)).status() == 200
  bundle.counted = found
}

fn Model.close_week(edit self, shop: Int, weeks: Int) {
  monday = (@bills.last_where(closed => closed.shop == shop)?.monday else -14) + 7 * weeks
  reply = close_week(shop, date_of(monday))
  is_possible = not @is_closed(shop, monday) and @today >= monday + 7
  expect reply.status() == if is_possible { 201 } else { 409 }
  if is_possible { @add_bill(shop, monday, reply) }
}

fn Model.act(edit self, action: Action) {
  match action {
    :deliver(shop, issue, copies) => @deliver(shop, issue, copies)
    :transfer(shop, issue, copies) => @transfer(shop, issue, copies)
    :declare(shop, sent) => @declare(shop, sent)
    :correct(number, sent) => @correct(number, sent)
    :count(number, sent) => @count(number, sent)
    :close_week(shop, weeks) => @close_week(shop, weeks)
    :pass_days(days) => @pass_days(days)
  }
}

fn priced_model() -> Model {
  expect starting_copies.map(copies => new_shop(starting_copies: copies)) == [1, 2]
  for issue, date in dates {
    _ = set_price(date, "{Dollars.units(prices_in_cents[issue])}")
  }

  Model {}
}

test "whatever is reported and when, bills and quantities follow the sales" (actions: Actions) {
  set_time_limit(5m)
  with_server(() => {
    var model = priced_model()
    for issue in 0..dates.size { model.deliver(1, issue, 6) }

    for step, action in actions {
      model.act(action)
      model.check_plan(planned_days[step % planned_days.size])
      for shop in 1..=2 {
        model.check_standings(shop)
        model.check_quantities(shop)
      }
    }

    model.pass_days(16)
    for day_number in planned_days { model.check_plan(day_number) }
    for bundle in model.bundles { bundle.check_declarations() }
    for closed in model.bills {
      expect bill(closed.shop, date_of(closed.monday)).body == closed.body
    }
  })
}

type Plannings = List<Planning> where it.size <= 3

// An issue is planned, dispatched, delivered and returned, and then anything may happen.
data Round {
  plannings: Plannings,
  print_run: PrintRun?,
  delivered: [Few; 2],
  returned: [Few; 2],
  afterward: Action,
}

test "however issues are planned and dispatched, plans, quantities and bills follow" (
  rounds: [Round; 5],
) {
  set_time_limit(5m)
  with_server(() => {
    var model = priced_model()
    for issue, round in rounds {
      if issue_days[issue] > model.today + 1 {
        model.pass_days(issue_days[issue] - 1 - model.today)
      }

      for planning in round.plannings { model.plan(planning) }
      model.check_plan(issue_days[issue])
      model.dispatch(issue, round.print_run)

      for shop in 1..=2 {
        var mix: Mix = [none; 5]
        mix[issue] = round.returned[shop - 1]
        model.deliver(shop, issue, round.delivered[shop - 1])
        model.declare(shop, mix)
      }

      model.act(round.afterward)
      for shop in 1..=2 { model.check_quantities(shop) }
    }

    model.pass_days(16)
    for day_number in planned_days { model.check_plan(day_number) }
    for issue in 0..dates.size { model.check_shortfalls(issue) }
  })
}

test "whatever fails as a week closes, its bill is whole and nothing is billed again" {
  set_time_limit(5m)
  with_server(() => {
    shop = supplied_shop()
    _ = declare(shop, [(last_sunday, 4)])
    simulate(() => {
      move_clock_to("2027-01-13")
      wait(3s)
    })

    move_clock_to("2027-01-20")
    expect becomes_true(20m, () => bill(shop, "2027-01-11").end is :status(200))
    expect bill(shop, this_week).json_at("total") == "25.00"
    expect bill(shop, "2027-01-11").int_at("lines.size") == 0
  })
}
