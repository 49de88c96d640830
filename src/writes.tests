// Generated writes by the office, for tests that send many at once. They need shops 1, 2 and 3.
import server/scenarios { Reply }
import ./scenes {
  close_week, correct, count, declare, deliver, dispatch, last_week, order, set_price, shut,
  tomorrow, transfer,
}

// The issues that each kind of write may name. A test chooses these so that its writes collide.
pub data Targets {
  dispatched: Str = tomorrow,
  ordered: Str = tomorrow,
  delivered: List<Str>,
  passed_on: List<Str>,
  returned: List<Str>,
}

pub type ShopId = Int where 1 <= it <= 3

// Which of the other two shops, counting on from this one.
pub type Offset = Int where 1 <= it <= 2

// A place in a list of up to three issues, which goes round a shorter one.
pub type Place = Int where 0 <= it < 3

fn pick(issues: [Str], place: Int) -> Str { issues[place % issues.size] }

// The order in which a bundle lists its issues.
pub data Listing { first: Place, is_backward: Bool }

// One copy of each issue.
pub fn Listing.lines(self, issues: [Str]) -> List<(Str, Int)> {
  step = if @is_backward { issues.size - 1 } else { 1 }
  List.filled_by(issues.size, line => (pick(issues, @first + line * step), 1))
}

// A test narrows this to the kinds that it sends.
pub type Write =
  | deliver(ShopId, Place)
  | confirm_price(Place)
  | transfer(ShopId, Offset, Place)
  | declare(ShopId, Listing)
  | correct(ShopId, Listing)
  | count(ShopId, Listing)
  | close_week(ShopId)
  | shut(ShopId)
  | order(ShopId)
  | dispatch

// A correction or a count needs each shop to have a bundle with the same id as the shop.
pub fn Write.send(self, targets: Targets) -> Reply {
  match self {
    :deliver(shop, place) => deliver(shop, pick(targets.delivered, place), 30)
    :confirm_price(place) => set_price(pick(targets.delivered, place), "0.80")
    :transfer(shop, offset, place) =>
      transfer(shop, (shop - 1 + offset) % 3 + 1, pick(targets.passed_on, place), 1)
    :declare(shop, listing) => declare(shop, listing.lines(targets.returned))
    :correct(shop, listing) => correct(shop, shop, listing.lines(targets.returned))
    :count(shop, listing) => count(shop, shop, listing.lines(targets.returned))
    :close_week(shop) => close_week(shop, last_week)
    :shut(shop) => shut(shop, ["saturday"])
    :order(shop) => order(shop, targets.ordered, 5)
    :dispatch => dispatch(targets.dispatched, 30)
  }
}
