// The shops are numbered as they're listed, and so are their shares.
fn shares(wanted: [(Basis, Int)], print_run: Int) -> List<Int> {
  wants = List.filled_by(wanted.size, at => {
    Want { shop_id: at + 1, basis: wanted[at].0, wanted: wanted[at].1 }
  })

  // A tie goes by id, and not by the order in which the shops were read.
  allot(wants.reversed(), print_run)
    .sorted_by(share => share.want.shop_id)
    .map(share => share.copies)
}

const three_shops: [(Basis, Int); 3] = [(:sales, 20), (:sales, 10), (:sales, 10)]

test "if there's enough, each shop gets what it wants" {
  expect shares(three_shops, each(40, 41, 10_000_000)) == [20, 10, 10]
  expect shares([(:shut, 0), (:sales, 0)], each(0, 5)) == [0, 0]
  expect shares([], 5) == []
}

test "the copies left over go to the largest fractions, and then to the lower ids" {
  expect shares(three_shops, 30) == [15, 8, 7]
  expect shares(three_shops, 2) == [1, 1, 0]
  expect shares(three_shops, 39) == [19, 10, 10]
  expect shares(three_shops, 0) == [0, 0, 0]
  expect shares([(:shut, 0), (:sales, 0), (:order, 0), (:sales, 1), (:sales, 1)], 1)
    == [0, 0, 0, 1, 0]
}

test "firm orders are met first, or the print run is refused" {
  wanted: [(Basis, Int); 3] = [(:sales, 20), (:sales, 10), (:order, 12)]
  expect shares(wanted, 22) == [7, 3, 12]
  expect shares(wanted, 12) == [0, 0, 12]
  expect shares(wanted, 11) fails TooFewForOrders { ordered: 12 }
}

type Few = Int where 0 <= it <= 12
type PrintRun = Int where 0 <= it <= 60
type Shops = List<(Basis, Few)> where it.size <= 8

test "a print run is shared as if each copy went to the shop that's owed most" (
  shops: Shops,
  print_run: PrintRun,
) {
  wanted = shops.map(((basis, copies)) => (basis, if basis == :shut { 0 } else { Int(copies) }))
  var given = wanted.map(((basis, copies)) => if basis == :order { copies } else { 0 })
  (rest, asked) = (print_run - given.sum(), wanted.sum(shop => shop.1) - given.sum())
  if rest < 0 {
    expect shares(wanted, print_run) fails TooFewForOrders { .. }
    return
  }

  for _ in 0..min(rest, asked) {
    waiting = List.filled_by(given.size, at => Int(at)).filter(at => given[at] < wanted[at].1)
    next = waiting.min_by(at => (given[at] * asked - wanted[at].1 * rest, at))
    given[next else panic("a shop wants more")] += 1
  }

  expect shares(wanted, print_run) == given
}
