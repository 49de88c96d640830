fn today() -> Date { Date { year: 2027, month: 1, day: 8 } }

fn past(delivered: Int, returned: Int, transferred: Int = 0, days_ago: Int = 28) -> PastDay {
  PastDay {
    issue: today().plus_days(-days_ago) else panic("that's too long ago"),
    stock: Stock()
      .after(:delivery(delivered))
      .after(:transfer(transferred))
      .after(:returns(returned)),
    is_declared_sold_out: false,
    share: none,
    basis: none,
  }
}

fn PastDay.dispatched(self, copies: Int, basis: Basis = :sales) -> PastDay {
  PastDay { ..self, share: copies, basis }
}

// The quantity for the first day's weekday.
fn from_twenty(days: [PastDay]) -> Int {
  recommended(20, days, (days.first()?.issue else today()).weekday(), today())
}

test "the quantity falls halfway to poor sales, and rises past good ones at once" {
  expect from_twenty([]) == 20
  expect from_twenty([past(20, 10)]) == 15
  expect from_twenty([past(20, 10), past(15, 5)]) == 13
  expect from_twenty([past(40, 10)]) == 31
}

test "a shop that sells nothing keeps one copy, so that it can recover" {
  dead_weeks = List.filled(9, past(20, 20))
  expect from_twenty(dead_weeks) == 1
  expect from_twenty(dead_weeks + [past(1, 0)]) == 2
}

test "a sellout adds a fifth to all that the shop had, and a short delivery costs it nothing" {
  expect from_twenty([past(20, 0)]) == 24
  expect from_twenty([past(20, 0, transferred: 6)]) == 32
  expect from_twenty([past(5, 0)]) == 20
}

test "a recent issue with no returns isn't taken for a sellout unless the seller says so" {
  recent = past(20, 0, days_ago: 13)
  expect from_twenty([recent]) == 20
  expect from_twenty([PastDay { ..recent, is_declared_sold_out: true }]) == 24
  expect from_twenty([past(20, 0, days_ago: 14)]) == 24
  expect from_twenty([past(20, 0, days_ago: -100_000)]) == 20
}

test "a missed delivery lowers nothing, even if borrowed copies went unsold" {
  expect from_twenty([past(0, 0)]) == 20
  expect from_twenty([past(0, 3)]) == 20
  expect from_twenty([past(0, 3, transferred: 5)]) == 20
  expect from_twenty([past(0, 3, transferred: 30)]) == 28
}

test "a day on which every copy was passed on lowers nothing" {
  expect from_twenty([past(20, 0, transferred: -20)]) == 20
}

test "another weekday's sales change nothing" {
  expect from_twenty([past(20, 10), past(90, 1, days_ago: 27), past(15, 5, days_ago: 21)]) == 13
}

test "a delivery below the share can raise the quantity, but can't lower it" {
  expect from_twenty([past(19, 9).dispatched(20)]) == 20
  expect from_twenty([past(2, 12, transferred: 20).dispatched(20)]) == 20
  expect from_twenty([past(30, 5).dispatched(40)]) == 26
  expect from_twenty([past(30, 0).dispatched(40)]) == 36
}

test "a delivery of the whole share counts as any other, even if the print run cut it" {
  expect from_twenty([past(20, 10).dispatched(20)]) == 15
  expect from_twenty([past(2, 1).dispatched(2)]) == 11
  expect from_twenty([past(20, 5, transferred: -5).dispatched(20)]) == 15
}

test "a day that was dispatched as shut or as an order is left out" {
  day = each(past(100, 10), past(100, 0), past(10, 10))
  expect from_twenty([day.dispatched(100, :order), day.dispatched(0, :shut)]) == 20
}
