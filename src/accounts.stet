// The office adds accounts, and hands out their tokens.
import error
import json { Json }
import sql { Row }
import server/auth
import server/db { Page, Tx }
import server/http { Created, Staff }
import server/row
import server/verbs { Verbs }
import ./access { Role }
import ./values { Name, Paging }

pub fn add_routes(edit router: http.Router<Text>) {
  router.change("POST /accounts", add_account)
  router.read("GET /accounts", list_accounts)

  // A token is never stored, so a retry can't be sent the same one. It gets a new one.
  router.change("POST /accounts/:id/token", replace_token, key: :ignored)
}

data NewAccount is Json { name: Name, role: Role, shop_id: Int? }
data Added is Json, Row { id: Int }

fn add_account(office: Staff<Text>, edit tx: Tx, new: NewAccount) -> Created<Added> {
  error.check(
    (new.role == :seller) == (new.shop_id is not none),
    "a seller needs a shop_id, and nobody else has one",
  )

  if new.shop_id is some(id) {
    _ = error.found(tx.one<Int>("select id from {access.all_shops(office)} where id = {id}"))
  }

  Created(row.required(tx.execute_one<Added>("""
    insert into {access.accounts(office)} (name, role, shop_id)
    values ({new.name}, {new.role}, {new.shop_id}) returning id
    """)))
}

data Account is Json, Row { id: Int, name: Text, role: Role, shop_id: Int? }

fn list_accounts(office: Staff<Text>, paging: Paging) -> Page<Account> {
  db.page<Account>(access.accounts(office), "id", paging.page())
}

// The account's last token stops working. `must_change` fails with 404 if no row matches.
fn replace_token(office: Staff<Text>, edit tx: Tx, id: Int) -> http.Response {
  if id == access.admin_id {
    fail error.conflict("to replace that token, change ADMIN_TOKEN", code: "token_is_a_setting")
  }

  token = auth.new_token()
  tx.must_change("update {access.accounts(office)} set token_hash = {token.hash} where id = {id}")
  http.json_with_token(201, "token", token)
}
