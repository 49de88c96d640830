import time { Date }

fn date(text: Str) -> Date { Date.parse(text) else panic("that's not a date") }

// The line for an issue at 0.80, given the copies that were charged and credited before.
fn billed(delivered: Int, returned: Int, charged: Int, credited: Int) -> (Int, Int, Money) {
  stock = Stock().after(:delivery(delivered)).after(:returns(returned))
  line = Unbilled { issue: date("2027-02-27"), price: 0.80, stock, charged, credited }.line()
  (line.charged, line.credited, line.amount)
}

test billed {
  20, 5, 0, 0    => (20, 5, 12.00)
  20, 25, 0, 0   => (20, 20, 0.00)
  20, 5, 20, 0   => (0, 5, -4.00)
  20, 3, 20, 5   => (0, -2, 1.60)
  12, 15, 20, 15 => (-8, -3, -4.00)
}

test "a week closes once, after its Sunday" {
  (week, next) = (date("2027-02-22"), date("2027-03-01"))
  midnight = next.start_of_day()
  expect refusal(week, none, midnight - 1ms) == :not_over
  expect refusal(date("9999-12-27"), none, midnight) == :not_over
  expect refusal(week, none, midnight) is none
  expect refusal(week, date("2027-02-15"), midnight) is none
  expect refusal(week, week, midnight) == :already_closed
  expect refusal(week, next, midnight) == :already_closed
}

test "a shop's first closing is on the Wednesday after the week in which it was added" {
  monday = date("2028-01-03").start_of_day()
  closing = first_closing(monday - 1ms)
  expect closing == date("2028-01-05").start_of_day()
  expect week_closing_at(closing) == date("2027-12-27")
  expect first_closing(monday) == next_closing(closing)
}
