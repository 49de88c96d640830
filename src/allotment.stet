// What each shop wants of an issue, and how a print run is shared out among them.
import json { Json }
import sql { Row }
import time { Date }
import ./calendar { ShutDays }
import ./values { Copies, Count }

pub type Basis = order | shut | sales
pub Basis is Json
pub Basis is Row

pub data Want { shop_id: Int, basis: Basis, wanted: Count }
pub Want is Row

pub fn want(
  shop_id: Int,
  date: Date,
  order: Copies?,
  shut_days: ShutDays,
  quantity: Count,
) -> Want {
  claim result.shop_id == shop_id
  claim (result.basis == :order) == (order is not none)
  claim (result.basis == :shut) == (order is none and shut_days.covers(date))
  claim result.wanted == (order else if result.basis == :shut { 0 } else { quantity })

  if order is some(copies) { return Want { shop_id, basis: :order, wanted: copies } }
  if shut_days.covers(date) { return Want { shop_id, basis: :shut, wanted: 0 } }
  Want { shop_id, basis: :sales, wanted: quantity }
}

// The copies that can't be cut, and those that can.
fn Want.firm(self) -> Int {
  if @basis == :order { @wanted } else { 0 }
}

fn Want.flexible(self) -> Int {
  if @basis == :order { 0 } else { @wanted }
}

pub data Share { want: Want, copies: Count }
pub Share is Row

pub data TooFewForOrders { ordered: Int }

// Returns each shop's share, in no particular order.
pub fn allot(wants: [Want], print_run: Count) -> List<Share> {
  claim fails == (all_ordered(wants) > print_run)
  claim if succeeds { is_permutation(result.map(share => share.want), wants) }

  // No copy is made up, and none is held back while a shop wants it.
  claim if succeeds {
    result.sum(share => share.copies) == min(print_run, all_wanted(wants))
  }

  claim if succeeds {
    every share in result {
      share.copies <= share.want.wanted
        and if share.want.basis == :order { share.copies == share.want.wanted }
    }
  }

  // A short print run is split in proportion, and then by the largest fractions.
  claim if succeeds and print_run < all_wanted(wants) {
    is_split_fairly(result, print_run - all_ordered(wants), all_wanted(wants) - all_ordered(wants))
  }

  ordered = wants.sum(want => want.firm())
  if ordered > print_run { fail TooFewForOrders { ordered } }

  (rest, asked) = (print_run - ordered, wants.sum(want => want.flexible()))
  if asked <= rest {
    return wants.map(want => Share { want, copies: want.wanted })
  }

  ranked = wants.sorted_by(want => (-(want.flexible() * rest % asked), want.shop_id))
  left_over = rest - ranked.sum(want => want.flexible() * rest / asked)
  shares = List.filled_by(ranked.size, place => {
    want = ranked[place]
    extra = if place < left_over { 1 } else { 0 }
    Share { want, copies: want.firm() + want.flexible() * rest / asked + extra }
  })

  proof permutation_sum(ranked, wants, want => want.wanted)
  proof ranked_split_is_right(ranked, shares, rest, asked, left_over)
  shares
}

// ## Proofs

spec fn all_wanted(wants: [Want]) -> Int { wants.sum(want => want.wanted) }

spec fn all_ordered(wants: [Want]) -> Int {
  wants.sum(want => if want.basis == :order { want.wanted } else { 0 })
}

spec fn cuttable(want: Want) -> Int {
  if want.basis == :order { 0 } else { want.wanted }
}

// A shop's part of the `rest` of a print run, when the shops with no order want `asked` in all. The
// fraction is in `asked`ths of a copy.
spec fn rounded_down(want: Want, rest: Int, asked: Int) -> Int {
  if asked > 0 { cuttable(want) * rest / asked } else { 0 }
}

spec fn fraction(want: Want, rest: Int, asked: Int) -> Int {
  if asked > 0 { cuttable(want) * rest % asked } else { 0 }
}

// What a shop got beyond its order, or its part rounded down.
spec fn extra_of(share: Share, rest: Int, asked: Int) -> Int {
  share.copies - (share.want.wanted - cuttable(share.want)) - rounded_down(share.want, rest, asked)
}

spec fn comes_first(a: Want, b: Want, rest: Int, asked: Int) -> Bool {
  fraction(a, rest, asked) > fraction(b, rest, asked)
    or (fraction(a, rest, asked) == fraction(b, rest, asked) and a.shop_id <= b.shop_id)
}

// Each shop gets at most one extra copy, and none is passed over for a shop that comes after it.
spec fn is_split_fairly(shares: [Share], rest: Int, asked: Int) -> Bool {
  (every share in shares { 0 <= extra_of(share, rest, asked) <= 1 }) and every a in shares {
    every b in shares {
      if extra_of(a, rest, asked) > extra_of(b, rest, asked) {
        comes_first(a.want, b.want, rest, asked)
      }
    }
  }
}

proof fn ranked_split_is_right(
  ranked: [Want],
  shares: [Share],
  rest: Int,
  asked: Int,
  left_over: Int,
) {
  require 0 <= rest < asked, asked == ranked.sum(want => cuttable(want))
  require left_over == rest - ranked.sum(want => rounded_down(want, rest, asked))
  require every j in 0..ranked.size {
    every i in 0..j { comes_first(ranked[i], ranked[j], rest, asked) }
  }

  require has_extras_first(ranked, shares, rest, asked, left_over)
  claim shares.sum(share => share.copies) == all_wanted(ranked) - asked + rest
  claim every share in shares {
    share.copies <= share.want.wanted
      and if share.want.basis == :order { share.copies == share.want.wanted }
  }

  claim is_split_fairly(shares, rest, asked)

  parts_add_up(ranked, rest, asked)
  prove ranked.sum(want => fraction(want, rest, asked)) == left_over * asked
  fractions_are_small(ranked, ranked.size, rest, asked)
  shares_add_up(ranked, shares, rest, asked, left_over)

  // If a shop with no fraction got a copy, those before it would have too little to make them all.
  prove every place in 0..ranked.size {
    if fraction(ranked[place], rest, asked) == 0 { place >= left_over }
  } by {
    fractions_are_small(ranked, place, rest, asked)
  }

  prove every place in 0..ranked.size {
    shares[place].copies <= ranked[place].wanted
      and if ranked[place].basis == :order { shares[place].copies == ranked[place].wanted }
  } by {
    part_is_wanted(ranked[place], rest, asked)
  }
}

spec fn has_extras_first(
  ranked: [Want],
  shares: [Share],
  rest: Int,
  asked: Int,
  extras: Int,
) -> Bool {
  shares.size == ranked.size and every place in 0..ranked.size {
    shares[place].want == ranked[place]
      and extra_of(shares[place], rest, asked) == if place < extras { 1 } else { 0 }
  }
}

proof fn part_is_wanted(want: Want, rest: Int, asked: Int) {
  require 0 <= rest < asked
  claim 0 <= rounded_down(want, rest, asked) <= cuttable(want)
  claim if fraction(want, rest, asked) > 0 { rounded_down(want, rest, asked) < cuttable(want) }
}

proof fn parts_add_up(wants: [Want], rest: Int, asked: Int) {
  require 0 <= rest < asked
  claim wants.sum(want => rounded_down(want, rest, asked)) * asked
      + wants.sum(want => fraction(want, rest, asked))
    == wants.sum(want => cuttable(want)) * rest

  if wants.size > 0 { parts_add_up(wants[..wants.size - 1], rest, asked) }
}

// If only the `first` so many shops have a fraction, the fractions make at most that many copies.
proof fn fractions_are_small(wants: [Want], first: Size, rest: Int, asked: Int) {
  require 0 <= rest < asked
  require every place in first..wants.size { fraction(wants[place], rest, asked) == 0 }
  claim 0 <= wants.sum(want => fraction(want, rest, asked)) <= min(first, wants.size) * asked

  if wants.size > 0 {
    fractions_are_small(wants[..wants.size - 1], first, rest, asked)
  }
}

proof fn shares_add_up(ranked: [Want], shares: [Share], rest: Int, asked: Int, extras: Int) {
  require extras >= 0, has_extras_first(ranked, shares, rest, asked, extras)
  claim shares.sum(share => share.copies)
    == all_wanted(ranked)
      - ranked.sum(want => cuttable(want))
      + ranked.sum(want => rounded_down(want, rest, asked))
      + min(extras, ranked.size)

  last = ranked.size - 1
  if last >= 0 {
    shares_add_up(ranked[..last], shares[..last], rest, asked, extras)
  }
}
