// Bundles of unsold copies. Each comes from one shop, and may mix any of its issues.
import error
import json { Json }
import sql { Row }
import time
import server/db { Page, Tx }
import server/http { Created }
import server/row
import server/verbs { Verbs }
import ./access { AtShop }
import ./ledger
import ./returns { Contents }
import ./stock { Change }
import ./values { Copies, Day, Paging }

pub fn add_routes(edit router: http.Router<Text>) {
  router.change("POST /shops/:shop/bundles", declare_bundle)
  router.change("PUT /shops/:shop/bundles/:id", correct_bundle)
  router.change("PUT /shops/:shop/bundles/:id/count", count_bundle)
  router.query("GET /shops/:shop/bundles", list_bundles)
  router.query("GET /shops/:shop/bundles/:id", show_bundle)
}

const max_issues = 366
const max_earlier = 10

type Report = Contents where it.size <= max_issues

type Source = declared | counted
Source is Row

data Line is Row { bundle_id: Int, shop_id: Int, source: Source, issue: Day, copies: Copies }

data EarlierLine is Row {
  bundle_id: Int,
  shop_id: Int,
  number: Int,
  replaced_at: Moment,
  issue: Day,
  copies: Copies,
}

// A declaration that a correction replaced.
data Earlier is Json { declared: Contents, replaced_at: Moment }

data Summary is Json, Row {
  id: Int,
  declared_at: Moment,
  corrected_at: Moment?,
  counted_at: Moment?,
}

// The declaration is kept beside the count, so that the seller can see what was corrected.
data Bundle is Json {
  id: Int,
  declared_at: Moment,
  declared: Contents,
  earlier: List<Earlier>,
  corrected_at: Moment?,
  counted_at: Moment?,
  counted: Contents?,
}

data Declaration is Json { declared: Report }

fn Declaration.must_name_an_issue(self) {
  error.check(not @declared.is_empty(), "a bundle needs at least one issue")
}

fn declare_bundle(at: AtShop, edit tx: Tx, new: Declaration) -> Created<Bundle> {
  stocks = at.stocks_to_return(edit tx)
  id = row.required(tx.execute_one<Int>("""
    insert into {at.bundles()} (shop_id, declared_at) values ({at.shop_id}, now()) returning id
    """))

  new.must_name_an_issue()
  ledger.record(edit tx, stocks, at.shop_id, stock_changes(Map(), new.declared))
  add_lines(at, edit tx, id, :declared, new.declared)
  Created(show_bundle(at, edit tx, id))
}

// A correction replaces the whole declaration, which is kept as an earlier one.
fn correct_bundle(at: AtShop, edit tx: Tx, id: Int, new: Declaration) -> Bundle {
  stocks = at.stocks_to_return(edit tx)
  before = show_bundle(at, edit tx, id)
  if before.counted is not none {
    fail error.conflict("that bundle has been counted", code: "already_counted")
  }

  new.must_name_an_issue()

  // `now()` is from before the wait for the shop's lock, so it could put corrections out of order.
  corrected_at = row.required(tx.execute_one<Moment>("""
    update {at.bundles()} set corrected_at = clock_timestamp() where id = {id}
    returning corrected_at
    """))

  if new.declared != before.declared {
    ledger.record(edit tx, stocks, at.shop_id, stock_changes(before.declared, new.declared))
    tx.execute("delete from {at.bundle_lines()} where bundle_id = {id} and source = 'declared'")
    add_lines(at, edit tx, id, :declared, new.declared)
    keep_declaration(at, edit tx, before, corrected_at)
  }

  show_bundle(at, edit tx, id)
}

fn keep_declaration(at: AtShop, edit tx: Tx, bundle: Bundle, replaced_at: Moment) {
  number = bundle.earlier.size + 1
  if number > max_earlier {
    fail error.conflict(
      "that bundle has been corrected {max_earlier} times",
      code: "too_many_corrections",
    )
  }

  lines = bundle.declared.map((issue, copies) => {
    EarlierLine { bundle_id: bundle.id, shop_id: at.shop_id, number, replaced_at, issue, copies }
  })

  _ = tx.insert_all(at.earlier_lines(), lines)
}

data Count is Json { counted: Report }

// A count is of the whole bundle. It replaces the declaration, or an earlier count.
fn count_bundle(at: AtShop, edit tx: Tx, id: Int, count: Count) -> Bundle {
  bundles = at.bundles_to_count()
  stocks = at.stocks_to_return(edit tx)
  before = show_bundle(at, edit tx, id)
  believed = before.counted else before.declared
  ledger.record(edit tx, stocks, at.shop_id, stock_changes(believed, count.counted))

  tx.must_change("update {bundles} set counted_at = clock_timestamp() where id = {id}")
  tx.execute("delete from {at.bundle_lines()} where bundle_id = {id} and source = 'counted'")
  add_lines(at, edit tx, id, :counted, count.counted)
  show_bundle(at, edit tx, id)
}

fn stock_changes(believed: Contents, found: Contents) -> Map<Day, Change> {
  corrections = returns.corrections(believed, found)
  Map.of_pairs(corrections.map((issue, copies) => (issue, Change.returns(copies))))
}

fn add_lines(at: AtShop, edit tx: Tx, bundle_id: Int, source: Source, contents: Contents) {
  // Otherwise a mistyped date would be credited as soon as that issue was delivered.
  today = time.date(Clock.now())
  if contents.any((issue, _) => issue > today) {
    fail error.bad_request("an issue can't come back before its date", code: "future_issue")
  }

  lines =
    contents.map((issue, copies) => Line { bundle_id, shop_id: at.shop_id, source, issue, copies })
  _ = tx.insert_all(at.bundle_lines(), lines)
}

fn list_bundles(at: AtShop, edit tx: Tx, paging: Paging) -> Page<Summary> {
  tx.page<Summary>(at.bundles(), "id desc", paging.page())
}

fn show_bundle(at: AtShop, edit tx: Tx, id: Int) -> Bundle {
  summary = error.found(tx.find<Summary>(at.bundles(), id))
  lines = tx.all<Line>("select * from {at.bundle_lines()} where bundle_id = {id} order by issue")
  Bundle {
    id,
    declared_at: summary.declared_at,
    declared: contents_from(lines, :declared),
    earlier: earlier_declarations(at, edit tx, id),
    corrected_at: summary.corrected_at,
    counted_at: summary.counted_at,
    counted: summary.counted_at.map(_ => contents_from(lines, :counted)),
  }
}

fn earlier_declarations(at: AtShop, edit tx: Tx, id: Int) -> List<Earlier> {
  lines = tx.all<EarlierLine>(
    "select * from {at.earlier_lines()} where bundle_id = {id} order by number, issue"
  )
  lines.chunks_by(line => line.number).map(same => Earlier {
    declared: Map.of(same, line => (line.issue, line.copies)),
    replaced_at: same[0].replaced_at,
  })
}

fn contents_from(lines: [Line], source: Source) -> Contents {
  Map.of(lines.filter(line => line.source == source), line => (line.issue, line.copies))
}
