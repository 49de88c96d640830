// What goes on a weekly bill, and when it may close.
//
// A bill has the difference between where a shop now stands and what its earlier bills said. So a
// late return, transfer or count never has to reopen one.
import json { Json }
import sql { Row }
import time
import ./stock { Stock }
import ./values { Day, Money, Price }

// An issue whose stock has changed since it was last billed, with its totals on earlier bills.
pub data Unbilled { issue: Day, price: Price, stock: Stock, charged: Int, credited: Int }
pub Unbilled is Row

// A negative number of copies takes back what an earlier bill charged or credited.
pub data Line { issue: Day, price: Price, charged: Int, credited: Int, amount: Money }
pub Line is Json, Row

pub fn Unbilled.line(self) -> Line {
  claim result.issue == @issue, result.price == @price

  // Over all of its bills, a shop is charged once for each copy, and credited for no more.
  claim @charged + result.charged == @stock.delivered + @stock.transferred
  claim @credited + result.credited == min(@stock.returned, @charged + result.charged)

  // With what it was billed before, it pays the issue's price for each copy that didn't come back.
  claim @price * (@charged - @credited) + result.amount
    == @price * max(@stock.delivered + @stock.transferred - @stock.returned, 0)

  // Whatever it declares, it never makes money by returning an issue.
  claim @price * (@charged - @credited) + result.amount >= 0

  charged = @stock.received() - @charged
  credited = @stock.credited() - @credited
  Line { issue: @issue, price: @price, charged, credited, amount: @price * (charged - credited) }
}

pub fn Line.is_empty(self) -> Bool { @charged == 0 and @credited == 0 }

// A week is known by its Monday.
pub type Week = Day where it.weekday() == 1, "has to be a Monday"

const week_length = 24h * 7

// A week closes by itself two days after it ends, which leaves time for the weekend's records.
const open_for = week_length + 48h

pub fn first_closing(joined_at: Moment) -> Moment {
  // A shop's first bill is for the week in which it was added.
  claim every week: Week {
    if midnight(week, 0) <= joined_at.micros() < midnight(week, 7) { is_closing_of(week, result) }
  }

  time.date(joined_at).monday().start_of_day() + open_for
}

pub fn next_closing(closing: Moment) -> Moment {
  // No week is skipped, and none comes round twice.
  claim every week: Week {
    every next: Week {
      if is_closing_of(week, closing) and time.days_between(week, next) == 7 {
        is_closing_of(next, result)
      }
    }
  }

  closing + week_length
}

pub fn week_closing_at(closing: Moment) -> Week {
  claim every week: Week {
    if is_closing_of(week, closing) { result == week }
  }

  time.date(closing - open_for)
}

pub type Refusal = not_over | already_closed

// A bill takes in all that's unbilled up to its Sunday, so it closes every earlier week too.
pub fn refusal(week: Week, last_closed: Week?, now: Moment) -> Refusal? {
  spec is_closed = last_closed is some(latest) and time.days_between(week, latest) >= 0
  claim (result == :already_closed) == is_closed
  claim (result is none) == (not is_closed and now.micros() >= midnight(week, 7))

  if last_closed is some(last) and week <= last { return :already_closed }
  if now < week.start_of_day() + week_length { return :not_over }
  none
}

// ## Proofs

// The start of the day that's this many after a week's Monday, in microseconds since 1970, in UTC.
spec fn midnight(week: Week, days: Int) -> Int { (week.day_number() + days) * 86_400_000_000 }

// Whether this is the start of the Wednesday after that week.
spec fn is_closing_of(week: Week, moment: Moment) -> Bool { moment.micros() == midnight(week, 9) }

// However late the job runs, it's only refused a week that's closed already. Otherwise it would
// stop at that week, and the shop would get no more bills.
pub proof fn a_week_that_is_due_is_over(week: Week, closing: Moment, last: Week?, now: Moment) {
  require is_closing_of(week, closing), now >= closing
  claim refusal(week_closing_at(closing), last, now) != :not_over
}

// A bill is never closed on an issue that's still on sale. `time.date` stops at the year 9999.
pub proof fn today_is_never_billed(week: Week, last_closed: Week?, now: Moment) {
  require time.date(now).monday() == week, time.date(now).year < 9999
  claim refusal(week, last_closed, now) is not none
}
