// What drivers record.
import json { Json }
import server/db { Tx }
import server/http
import server/verbs { Verbs }
import ./access { AtShop }
import ./ledger
import ./values { Copies, Day }

pub fn add_routes(edit router: http.Router<Text>) {
  router.change("PUT /shops/:shop/deliveries/:issue", record_delivery)
}

// No copies is a missed delivery.
data Delivery is Json { copies: Copies }

fn record_delivery(at: AtShop, edit tx: Tx, issue: Day, delivery: Delivery) {
  ledger.record(edit tx, at.stocks_to_supply(), at.shop_id, issue, :delivery(delivery.copies))
}
