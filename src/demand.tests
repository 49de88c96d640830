fn today() -> Date { Date { year: 2027, month: 3, day: 1 } }

fn past(delivered: Int, returned: Int, transferred: Int = 0, days_ago: Int = 28) -> PastDay {
  PastDay {
    issue: today().plus_days(-days_ago) else panic("that's too long ago"),
    stock: Stock()
      .after(:delivery(delivered))
      .after(:transfer(transferred))
      .after(:returns(returned)),
    is_declared_sold_out: false,
  }
}

// The quantity for the first day's weekday.
fn from_twenty(days: [PastDay]) -> Int {
  recommended(20, days, (days.first()?.issue else today()).weekday(), today())
}

test "the quantity falls halfway to poor sales, and rises past good ones at once" {
  expect from_twenty([]) == 20
  expect from_twenty([past(20, 10)]) == 15
  expect from_twenty([past(20, 10), past(15, 5)]) == 13
  expect from_twenty([past(40, 10)]) == 31
}

test "a shop that sells nothing keeps one copy, so that it can recover" {
  dead_weeks = List.filled(9, past(20, 20))
  expect from_twenty(dead_weeks) == 1
  expect from_twenty(dead_weeks + [past(1, 0)]) == 2
}

test "a sellout adds a fifth to all that the shop had, and a short delivery costs it nothing" {
  expect from_twenty([past(20, 0)]) == 24
  expect from_twenty([past(20, 0, transferred: 6)]) == 32
  expect from_twenty([past(5, 0)]) == 20
}

test "a recent issue with no returns isn't taken for a sellout unless the seller says so" {
  recent = past(20, 0, days_ago: 13)
  expect from_twenty([recent]) == 20
  expect from_twenty([PastDay { ..recent, is_declared_sold_out: true }]) == 24
  expect from_twenty([past(20, 0, days_ago: 14)]) == 24
  expect from_twenty([past(20, 0, days_ago: -100_000)]) == 20
}

test "a missed delivery lowers nothing, even if borrowed copies went unsold" {
  expect from_twenty([past(0, 0)]) == 20
  expect from_twenty([past(0, 3)]) == 20
  expect from_twenty([past(0, 3, transferred: 5)]) == 20
  expect from_twenty([past(0, 3, transferred: 30)]) == 28
}

test "a day on which every copy was passed on lowers nothing" {
  expect from_twenty([past(20, 0, transferred: -20)]) == 20
}

test "another weekday's sales change nothing" {
  expect from_twenty([past(20, 10), past(90, 1, days_ago: 27), past(15, 5, days_ago: 21)]) == 13
}
