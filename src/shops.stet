// The newsstands that the paper supplies.
import json { Json }
import sql { Row }
import server/db { Page, Tx }
import server/http { Created, SignedIn, Staff }
import server/row
import server/row_ids { Id }
import server/verbs { Verbs }
import ./access { AtShop, Shops }
import ./billing
import ./values { Copies, Name, Paging }

pub fn add_routes(edit router: http.Router<Text>) {
  router.change("POST /shops", add_shop)
  router.read("GET /shops", list_shops)
  router.query("GET /shops/:shop", show_shop)
}

data NewShop is Json { name: Name, starting_copies: Copies }
pub data Shop is Json, Row { id: Id<Shops>, name: Text, starting_copies: Copies }

fn add_shop(office: Staff<Text>, edit tx: Tx, new: NewShop) -> Created<Shop> {
  Created(row.required(tx.execute_one<Shop>("""
    insert into {access.all_shops(office)} (name, starting_copies, bill_closes_at)
    values ({new.name}, {new.starting_copies}, {billing.first_closing(Clock.now())}) returning *
    """)))
}

fn list_shops(caller: SignedIn<Text>, paging: Paging) -> Page<Shop> {
  db.page<Shop>(access.shops(caller), "id", paging.page())
}

fn show_shop(at: AtShop, edit tx: Tx) -> Shop {
  row.required(tx.one<Shop>("select * from {at.shop()}"))
}
