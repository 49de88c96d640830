fn credited_after(changes: [Change]) -> Int {
  var stock = Stock()
  for change in changes { stock = stock.after(change) }
  stock.credited()
}

test "returns are credited up to what was received" {
  expect credited_after([:delivery(10), :returns(3), :returns(4)]) == 7
  expect credited_after([:delivery(10), :returns(8), :returns(8)]) == 10
  expect credited_after([:returns(8)]) == 0
}

test "a late record moves the limit on returns that were already made" {
  expect credited_after([:delivery(10), :returns(8), :transfer(-5)]) == 5
  expect credited_after([:delivery(10), :returns(12), :transfer(5)]) == 12
  expect credited_after([:delivery(10), :returns(8), :delivery(6)]) == 6
  expect credited_after([:returns(8), :delivery(10)]) == 8
}

test "a shop can't pass on more than it had" {
  expect credited_after([:delivery(10), :transfer(-10)]) == 0
  expect credited_after([:delivery(10), :transfer(-11)]) fails NotEnoughCopies { short_by: 1 }
  expect credited_after([:delivery(9), :transfer(-6), :delivery(4)]) fails NotEnoughCopies { .. }
}
