// Firm orders, which the office places for a shop. An order's issue needn't exist yet.
import json { Json }
import sql { Row }
import server/db { Page, Tx }
import server/http
import server/verbs { Verbs }
import ./access { AtShop }
import ./cutoff
import ./values { Copies, Day, Paging }

pub fn add_routes(edit router: http.Router<Text>) {
  router.change("PUT /shops/:shop/orders/:date", place_order)
  router.change("DELETE /shops/:shop/orders/:date", withdraw_order)
  router.query("GET /shops/:shop/orders", list_orders)
}

data NewOrder is Json { copies: Copies }
data Order is Json, Row { date: Day, copies: Copies }

fn place_order(at: AtShop, edit tx: Tx, date: Day, new: NewOrder) -> Order {
  orders = at.orders_to_place()  // The wrong role gets 403, even if it's too late as well.
  cutoff.must_be_in_time_to_order(edit tx, date)

  tx.execute("""
    insert into {orders} (shop_id, date, copies)
    values ({at.shop_id}, {date}, {new.copies})
    on conflict (shop_id, date) do update set copies = excluded.copies
    """)
  Order { date, copies: new.copies }
}

fn withdraw_order(at: AtShop, edit tx: Tx, date: Day) {
  tx.must_change("delete from {at.orders_to_place()} where date = {date}")
}

fn list_orders(at: AtShop, edit tx: Tx, paging: Paging) -> Page<Order> {
  tx.page<Order>(at.orders(), "date", paging.page())
}
