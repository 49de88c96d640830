// What each shop wants of an issue.
import json { Json }
import time { Date }
import ./calendar { ShutDays }
import ./values { Copies, Count }

pub type Basis = order | shut | sales
pub Basis is Json

pub data Want { shop_id: Int, basis: Basis, wanted: Count }

pub fn want(
  shop_id: Int,
  date: Date,
  order: Copies?,
  shut_days: ShutDays,
  quantity: Count,
) -> Want {
  claim result.shop_id == shop_id
  claim (result.basis == :order) == (order is not none)
  claim (result.basis == :shut) == (order is none and shut_days.covers(date))
  claim result.wanted == (order else if result.basis == :shut { 0 } else { quantity })

  if order is some(copies) { return Want { shop_id, basis: :order, wanted: copies } }
  if shut_days.covers(date) { return Want { shop_id, basis: :shut, wanted: 0 } }
  Want { shop_id, basis: :sales, wanted: quantity }
}
