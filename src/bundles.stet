// Bundles of unsold copies. Each comes from one shop, and may mix any of its issues.
import error
import json { Json }
import sql { Row }
import time
import server/db { Page, Tx }
import server/http { Created }
import server/row
import server/verbs { Verbs }
import ./access { AtShop }
import ./ledger
import ./values { Copies, Day, Paging }

pub fn add_routes(edit router: http.Router<Text>) {
  router.change("POST /shops/:shop/bundles", declare_bundle)
  router.query("GET /shops/:shop/bundles", list_bundles)
  router.query("GET /shops/:shop/bundles/:id", show_bundle)
}

const max_issues = 366

type Contents = Map<Day, Copies> where it.size <= max_issues

data Summary is Json, Row { id: Int, declared_at: Moment }
data Bundle is Json { id: Int, declared_at: Moment, declared: Map<Day, Copies> }
data Line is Row { bundle_id: Int, shop_id: Int, issue: Day, copies: Copies }

data Declaration is Json { declared: Contents }

fn declare_bundle(at: AtShop, edit tx: Tx, new: Declaration) -> Created<Bundle> {
  id = row.required(tx.execute_one<Int>("""
    insert into {at.bundles()} (shop_id, declared_at) values ({at.shop_id}, now()) returning id
    """))

  error.check(not new.declared.is_empty(), "a bundle needs at least one issue")
  for issue, copies in new.declared {
    ledger.record(edit tx, at.stocks_to_return(), at.shop_id, issue, :returns(copies))
  }

  add_lines(at, edit tx, id, new.declared)
  Created(show_bundle(at, edit tx, id))
}

fn add_lines(at: AtShop, edit tx: Tx, bundle_id: Int, contents: Contents) {
  // Otherwise a mistyped date would be credited as soon as that issue was delivered.
  today = time.date(Clock.now())
  if contents.any((issue, _) => issue > today) {
    fail error.bad_request("an issue can't come back before its date", code: "future_issue")
  }

  lines = contents.map((issue, copies) => Line { bundle_id, shop_id: at.shop_id, issue, copies })
  _ = tx.insert_all(at.bundle_lines(), lines)
}

fn list_bundles(at: AtShop, edit tx: Tx, paging: Paging) -> Page<Summary> {
  tx.page<Summary>(at.bundles(), "id desc", paging.page())
}

fn show_bundle(at: AtShop, edit tx: Tx, id: Int) -> Bundle {
  summary = error.found(tx.find<Summary>(at.bundles(), id))
  lines = tx.all<Line>("select * from {at.bundle_lines()} where bundle_id = {id} order by issue")
  Bundle {
    id,
    declared_at: summary.declared_at,
    declared: Map.of(lines, line => (line.issue, line.copies)),
  }
}
