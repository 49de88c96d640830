// How many copies a shop should get on one weekday, going by what it sold on that weekday before.
import sql { Row }
import time { Date }
import ./allotment { Basis }
import ./stock { Stock }
import ./values { Count, Day }

// An issue with no returns looks like a sellout, but its bundle may still be on the way. So it only
// counts as one once the seller has said so, or it's this many days old.
const days_to_return = 14

// `share` and `basis` are what the day's dispatch fixed for the shop. It has neither if there was
// no dispatch, or if it was added afterward.
pub data PastDay {
  issue: Day,
  stock: Stock,
  is_declared_sold_out: Bool,
  share: Count?,
  basis: Basis?,
}

pub PastDay is Row

fn PastDay.are_sales_known(self, today: Date) -> Bool {
  @stock.returned > 0 or @is_declared_sold_out or time.days_between(@issue, today) >= days_to_return
}

fn PastDay.is_missed_or_short(self) -> Bool {
  @stock.delivered == 0 or (@share is some(share) and @stock.delivered < share)
}

fn PastDay.was_shut_or_ordered(self) -> Bool { @basis is some(basis) and basis != :sales }

// Returns what one more day makes of the quantity.
fn adjusted(quantity: Int, day: PastDay, today: Date) -> Int {
  claim result == quantity_after_day(quantity, day, today)

  if day.was_shut_or_ordered() or not day.are_sales_known(today) { return quantity }

  sold = day.stock.sold()
  is_sellout = sold == day.stock.received()
  spare = if is_sellout { sold.ceil_div(5) } else { 1 }

  // After a missed or short delivery, copies that other shops lent came too late to show the
  // demand.
  could_have_sold_more = is_sellout or day.is_missed_or_short()
  kept = if could_have_sold_more { quantity } else { (quantity + sold).ceil_div(2) }
  max(kept, sold + spare)
}

// `history` is a shop's days, oldest first, and `weekday` is 1 for Monday. All of that weekday's
// days are used, since if only the latest few were, a sellout could lower the quantity by pushing
// out a better day.
pub fn recommended(starting_copies: Int, history: [PastDay], weekday: Int, today: Date) -> Int {
  claim result == quantity_after(starting_copies, days_on(weekday, history), today)

  days = history.filter(day => day.issue.weekday() == weekday)
  var quantity = starting_copies
  for day in days { quantity = adjusted(quantity, day, today) }

  quantity
}

// ## Proofs

spec fn days_on(weekday: Int, history: [PastDay]) -> [PastDay] {
  history.filter(day => day.issue.weekday() == weekday)
}

spec fn awaits_returns(day: PastDay, today: Date) -> Bool {
  day.stock.returned == 0
    and not day.is_declared_sold_out
    and today.day_number() < day.issue.day_number() + 14
}

spec fn quantity_after_day(quantity: Int, day: PastDay, today: Date) -> Int {
  received = day.stock.delivered + day.stock.transferred
  sold = max(received - day.stock.returned, 0)
  if day.basis is some(:shut | :order) { return quantity }
  if awaits_returns(day, today) { return quantity }
  if sold == received { return max(quantity, (sold * 6).ceil_div(5)) }
  if day.stock.delivered < max(day.share else 0, 1) { return max(quantity, sold + 1) }
  max((quantity + sold).ceil_div(2), sold + 1)
}

spec fn quantity_after(start: Int, days: [PastDay], today: Date) -> Int {
  last = days.last() else return start
  quantity_after_day(quantity_after(start, days[..days.size - 1], today), last, today)
}

// Take any shop's history, and put a missed or short delivery, or a day with no returns, anywhere
// in it. On every weekday, the shop gets at least as many copies as it would have without that day.
pub proof fn missed_day_or_sellout_never_lowers(
  start: Int,
  history: [PastDay],
  without_day: [PastDay],
  index: Size,
  weekday: Int,
  today: Date,
) {
  require index < history.size, without_day == history[..index] + history[index + 1..]
  require history[index].stock.delivered == 0
    or (history[index].share is some(share) and history[index].stock.delivered < share)
    or history[index].stock.returned == 0
  claim recommended(start, history, weekday, today)
    >= recommended(start, without_day, weekday, today)

  earlier = days_on(weekday, history[..index])
  with_day = days_on(weekday, history[..index + 1])
  later = days_on(weekday, history[index + 1..])
  lead_is_kept(start, with_day, earlier, later, today)
}

// A day that was dispatched as shut or as an order changes no quantity, whatever was sold.
pub proof fn shut_or_ordered_day_is_left_out(
  start: Int,
  history: [PastDay],
  without_day: [PastDay],
  index: Size,
  weekday: Int,
  today: Date,
) {
  require index < history.size, without_day == history[..index] + history[index + 1..]
  require history[index].basis is some(:shut | :order)
  claim recommended(start, history, weekday, today)
    == recommended(start, without_day, weekday, today)

  earlier = days_on(weekday, history[..index])
  with_day = days_on(weekday, history[..index + 1])
  later = days_on(weekday, history[index + 1..])
  lead_is_kept(start, with_day, earlier, later, today)
  lead_is_kept(start, earlier, with_day, later, today)
}

proof fn lead_is_kept(start: Int, high: [PastDay], low: [PastDay], later: [PastDay], today: Date) {
  require quantity_after(start, high, today) >= quantity_after(start, low, today)
  claim quantity_after(start, high + later, today) >= quantity_after(start, low + later, today)

  if later.size > 0 {
    lead_is_kept(start, high, low, later[..later.size - 1], today)
  }
}

// After a day that counts and whose sales are known, even a sellout, the shop gets more than it
// sold.
pub proof fn exceeds_the_latest_sales(
  start: Int,
  history: [PastDay],
  last: PastDay,
  weekday: Int,
  today: Date,
) {
  require days_on(weekday, history).last() == some(last)
  require last.basis is none | some(:sales)
  require not awaits_returns(last, today), last.stock.received() > 0
  claim recommended(start, history, weekday, today) > last.stock.sold()
}
