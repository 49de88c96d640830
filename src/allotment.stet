// What each shop wants of an issue, and how a print run is shared out among them.
import json { Json }
import sql { Row }
import time { Date }
import ./calendar { ShutDays }
import ./values { Copies, Count }

pub type Basis = order | shut | sales
pub Basis is Json
pub Basis is Row

pub data Want { shop_id: Int, basis: Basis, wanted: Count }
pub Want is Row

pub fn want(
  shop_id: Int,
  date: Date,
  order: Copies?,
  shut_days: ShutDays,
  quantity: Count,
) -> Want {
  claim result.shop_id == shop_id
  claim (result.basis == :order) == (order is not none)
  claim (result.basis == :shut) == (order is none and shut_days.covers(date))
  claim result.wanted == (order else if result.basis == :shut { 0 } else { quantity })

  if order is some(copies) { return Want { shop_id, basis: :order, wanted: copies } }
  if shut_days.covers(date) { return Want { shop_id, basis: :shut, wanted: 0 } }
  Want { shop_id, basis: :sales, wanted: quantity }
}

// The copies that can't be cut, and those that can.
fn Want.firm(self) -> Int {
  if @basis == :order { @wanted } else { 0 }
}

fn Want.flexible(self) -> Int {
  if @basis == :order { 0 } else { @wanted }
}

pub data Share { want: Want, copies: Count }
pub Share is Row

// What a shop is down for on one day.
pub data Portion { basis: Basis, copies: Count }
pub Portion is Row

pub data TooFewForOrders { ordered: Int }

// Returns each shop's share, in no particular order.
pub fn allot(wants: [Want], print_run: Count) -> List<Share> {
  claim fails == (all_ordered(wants) > print_run)
  claim if succeeds { is_permutation(result.map(share => share.want), wants) }

  // No copy is made up, and none is held back while a shop wants it.
  claim if succeeds {
    result.sum(share => share.copies) == min(print_run, all_wanted(wants))
  }

  claim if succeeds {
    every share in result {
      share.copies <= share.want.wanted
        and if share.want.basis == :order { share.copies == share.want.wanted }
    }
  }

  ordered = wants.sum(want => want.firm())
  if ordered > print_run { fail TooFewForOrders { ordered } }

  (rest, asked) = (print_run - ordered, wants.sum(want => want.flexible()))
  if asked <= rest {
    return wants.map(want => Share { want, copies: want.wanted })
  }

  ranked = wants.sorted_by(want => (-(want.flexible() * rest % asked), want.shop_id))
  left_over = rest - ranked.sum(want => want.flexible() * rest / asked)
  List.filled_by(ranked.size, place => {
    want = ranked[place]
    extra = if place < left_over { 1 } else { 0 }
    Share { want, copies: want.firm() + want.flexible() * rest / asked + extra }
  })
}

// ## Proofs

spec fn all_wanted(wants: [Want]) -> Int { wants.sum(want => want.wanted) }

spec fn all_ordered(wants: [Want]) -> Int {
  wants.sum(want => if want.basis == :order { want.wanted } else { 0 })
}
