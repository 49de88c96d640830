// What drivers record: the copies that they leave at a shop, and those that they move between
// shops.
import error
import json { Json }
import sql { Row }
import time
import server/db { Page, Tx }
import server/http { Created }
import server/row
import server/verbs { Verbs }
import ./access { AtShop }
import ./ledger
import ./stock { Change }
import ./values { Copies, Day, Paging }

pub fn add_routes(edit router: http.Router<Text>) {
  router.change("PUT /shops/:shop/deliveries/:issue", record_delivery)
  router.change("POST /shops/:shop/transfers", record_transfer)
  router.query("GET /shops/:shop/transfers", list_transfers)
}

// No copies is a missed delivery.
data Delivery is Json { copies: Copies }

fn record_delivery(at: AtShop, edit tx: Tx, issue: Day, delivery: Delivery) {
  stocks = at.stocks_to_supply(edit tx)
  change = Change.delivery(delivery.copies)
  ledger.record(edit tx, stocks, at.shop_id, Map.of_pairs([(issue, change)]))

  // An issue's first copy stops its dispatch for good, so a mistyped date mustn't be saved. The
  // ledger goes first, so that an issue which doesn't exist gets 404.
  if delivery.copies > 0 and time.days_between(time.date(Clock.now()), issue) > 1 {
    fail error.bad_request("that issue is dated after tomorrow", code: "future_issue")
  }
}

type SomeCopies = Copies where it >= 1

data NewTransfer is Json { to_shop_id: Int, issue: Day, copies: SomeCopies }
data Transfer is Json, Row { id: Int, from_shop_id: Int, to_shop_id: Int, issue: Day, copies: Int }

fn record_transfer(at: AtShop, edit tx: Tx, new: NewTransfer) -> Created<Transfer> {
  to_shop_id = tx.one<Int>("select id from {at.other_shops()} where id = {new.to_shop_id}")
    else fail error.not_found("to_shop_id doesn't name another shop")

  stocks = at.stocks_to_transfer(edit tx, to_shop_id)
  for (shop_id, copies) in [(at.shop_id, -new.copies), (to_shop_id, new.copies)] {
    ledger.record(edit tx, stocks, shop_id, Map.of_pairs([(new.issue, Change.transfer(copies))]))
  }

  Created(row.required(tx.execute_one<Transfer>("""
    insert into {at.transfers_to_record()} (from_shop_id, to_shop_id, issue, copies)
    values ({at.shop_id}, {to_shop_id}, {new.issue}, {new.copies}) returning *
    """)))
}

fn list_transfers(at: AtShop, edit tx: Tx, paging: Paging) -> Page<Transfer> {
  tx.page<Transfer>(at.transfers(), "id desc", paging.page())
}
