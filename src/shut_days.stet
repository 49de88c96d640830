// A shop's seller, or the office, says when it's shut.
import json { AsText }
import server/db { Tx }
import server/http
import server/verbs { Verbs }
import ./access { AtShop }
import ./calendar { ShutDays }

pub fn add_routes(edit router: http.Router<Text>) {
  router.change("PUT /shops/:shop/shut-days", set_shut_days)
  router.query("GET /shops/:shop/shut-days", show_shut_days)
}

fn set_shut_days(at: AtShop, edit tx: Tx, new: ShutDays) -> ShutDays {
  days = ShutDays { weekdays: Set.of(new.weekdays).keys(), periods: new.periods }
  tx.execute("""
    insert into {at.calendar_to_set()} (shop_id, shut_days) values ({at.shop_id}, {AsText(days)})
    on conflict (shop_id) do update set shut_days = excluded.shut_days
    """)
  days
}

fn show_shut_days(at: AtShop, edit tx: Tx) -> ShutDays {
  tx.one<AsText<ShutDays>>("select shut_days from {at.calendar()}")?.value else ShutDays {}
}
