// Bundles of unsold copies. Each comes from one shop, and may mix any of its issues.
import error
import json { Json }
import sql { Row }
import time
import server/db { Page, Tx }
import server/http { Created }
import server/row
import server/verbs { Verbs }
import ./access { AtShop }
import ./ledger
import ./returns { Contents }
import ./stock { Change }
import ./values { Copies, Day, Paging }

pub fn add_routes(edit router: http.Router<Text>) {
  router.change("POST /shops/:shop/bundles", declare_bundle)
  router.change("PUT /shops/:shop/bundles/:id", correct_bundle)
  router.change("PUT /shops/:shop/bundles/:id/count", count_bundle)
  router.query("GET /shops/:shop/bundles", list_bundles)
  router.query("GET /shops/:shop/bundles/:id", show_bundle)
}

const max_issues = 366
const max_earlier = 10

type Report = Contents where it.size <= max_issues

type Source = declared | counted
Source is Row

data Line is Row { bundle_id: Int, shop_id: Int, source: Source, issue: Day, copies: Copies }

data EarlierLine is Row {
  bundle_id: Int,
  shop_id: Int,
  number: Int,
  replaced_at: Moment,
  issue: Day,
  copies: Copies,
}

// A declaration that a correction replaced.
data Earlier is Json { declared: Contents, replaced_at: Moment }

data Summary is Json, Row {
  id: Int,
  declared_at: Moment,
  corrected_at: Moment?,
  counted_at: Moment?,
}

// The declaration is kept beside the count, so that the seller can see where they differ.
data Bundle is Json {
  id: Int,
  declared_at: Moment,
  declared: Contents,
  earlier: List<Earlier>,
  corrected_at: Moment?,
  counted_at: Moment?,
  counted: Contents?,
}

// ## Declaring, correcting and counting
// Each of these makes its checks before it changes any stock or line, and the first check that
// fails gives the answer. The limit on an issue's bundles comes after them all, since the database
// checks that at the commit.

data Declaration is Json { declared: Report }

fn declare_bundle(at: AtShop, edit tx: Tx, new: Declaration) -> Created<Bundle> {
  stocks = at.stocks_to_return(edit tx)

  // A bundle takes its number first, so one that's refused leaves a gap in the ids.
  id = row.required(tx.execute_one<Int>("""
    insert into {at.bundles()} (shop_id, declared_at) values ({at.shop_id}, now()) returning id
    """))

  new.must_name_an_issue()
  update = check_issues(at, edit tx, stocks, believed: Map(), found: new.declared)

  ledger.save(edit tx, stocks, update)
  add_lines(at, edit tx, id, :declared, new.declared)
  Created(load_bundle(at, edit tx, id))
}

// A correction replaces the whole declaration, which is kept as an earlier one.
fn correct_bundle(at: AtShop, edit tx: Tx, id: Int, new: Declaration) -> Bundle {
  stocks = at.stocks_to_return(edit tx)
  before = load_bundle(at, edit tx, id)
  before.must_be_uncounted()
  new.must_name_an_issue()

  // Declaring the same again replaces nothing, so it's accepted even at the limit.
  if new.declared == before.declared {
    _ = mark_corrected(at, edit tx, id)
    return load_bundle(at, edit tx, id)
  }

  update = check_issues(at, edit tx, stocks, believed: before.declared, found: new.declared)
  before.must_have_room_for_a_correction()

  corrected_at = mark_corrected(at, edit tx, id)
  ledger.save(edit tx, stocks, update)
  tx.execute("delete from {at.bundle_lines()} where bundle_id = {id} and source = 'declared'")
  add_lines(at, edit tx, id, :declared, new.declared)
  keep_declaration(at, edit tx, before, corrected_at)
  load_bundle(at, edit tx, id)
}

data Count is Json { counted: Report }

// A count is of the whole bundle. It replaces the declaration, or an earlier count.
fn count_bundle(at: AtShop, edit tx: Tx, id: Int, count: Count) -> Bundle {
  bundles = at.bundles_to_count()
  stocks = at.stocks_to_return(edit tx)
  before = load_bundle(at, edit tx, id)
  believed = before.counted else before.declared
  update = check_issues(at, edit tx, stocks, believed, found: count.counted)

  ledger.save(edit tx, stocks, update)
  tx.must_change("update {bundles} set counted_at = clock_timestamp() where id = {id}")
  tx.execute("delete from {at.bundle_lines()} where bundle_id = {id} and source = 'counted'")
  add_lines(at, edit tx, id, :counted, count.counted)
  load_bundle(at, edit tx, id)
}

// ## Refusals

fn Bundle.must_be_uncounted(self) {
  if @counted is not none {
    fail error.conflict("that bundle has been counted", code: "already_counted")
  }
}

fn Declaration.must_name_an_issue(self) {
  error.check(not @declared.is_empty(), "a bundle needs at least one issue")
}

// Refuses an issue that doesn't exist, and then one that isn't out yet. The ledger finds the first
// kind as it reads the stock, so this also returns what the stock becomes, for the caller to save.
fn check_issues(
  at: AtShop,
  edit tx: Tx,
  stocks: ledger.LockedStocks,
  believed: Contents,
  found: Contents,
) -> ledger.Update {
  update = ledger.prepare(edit tx, stocks, at.shop_id, stock_changes(believed, found))

  // Otherwise a mistyped date would be credited as soon as that issue was delivered.
  today = time.date(Clock.now())
  if found.any((issue, _) => issue > today) {
    fail error.bad_request("an issue can't come back before its date", code: "future_issue")
  }

  update
}

fn stock_changes(believed: Contents, found: Contents) -> Map<Day, Change> {
  differences = returns.differences(believed, found)
  Map.of_pairs(differences.map((issue, copies) => (issue, Change.returns(copies))))
}

fn Bundle.must_have_room_for_a_correction(self) {
  if @earlier.size >= max_earlier {
    fail error.conflict(
      "that bundle has been corrected {max_earlier} times",
      code: "too_many_corrections",
    )
  }
}

// ## Saving

// `now()` is from before the wait for the shop's lock, so it could put corrections out of order.
fn mark_corrected(at: AtShop, edit tx: Tx, id: Int) -> Moment {
  row.required(tx.execute_one<Moment>("""
    update {at.bundles()} set corrected_at = clock_timestamp() where id = {id}
    returning corrected_at
    """))
}

fn add_lines(at: AtShop, edit tx: Tx, bundle_id: Int, source: Source, contents: Contents) {
  lines =
    contents.map((issue, copies) => Line { bundle_id, shop_id: at.shop_id, source, issue, copies })
  _ = tx.insert_all(at.bundle_lines(), lines)
}

fn keep_declaration(at: AtShop, edit tx: Tx, bundle: Bundle, replaced_at: Moment) {
  number = bundle.earlier.size + 1
  lines = bundle.declared.map((issue, copies) => {
    EarlierLine { bundle_id: bundle.id, shop_id: at.shop_id, number, replaced_at, issue, copies }
  })

  _ = tx.insert_all(at.earlier_lines(), lines)
}

// ## Reading

fn list_bundles(at: AtShop, edit tx: Tx, paging: Paging) -> Page<Summary> {
  tx.page<Summary>(at.bundles(), "id desc", paging.page())
}

fn show_bundle(at: AtShop, edit tx: Tx, id: Int) -> Bundle { load_bundle(at, edit tx, id) }

// Fails with 404 unless the bundle is this shop's.
fn load_bundle(at: AtShop, edit tx: Tx, id: Int) -> Bundle {
  summary = error.found(tx.find<Summary>(at.bundles(), id))
  lines = tx.all<Line>("select * from {at.bundle_lines()} where bundle_id = {id} order by issue")
  Bundle {
    id,
    declared_at: summary.declared_at,
    declared: contents_from(lines, :declared),
    earlier: earlier_declarations(at, edit tx, id),
    corrected_at: summary.corrected_at,
    counted_at: summary.counted_at,
    counted: summary.counted_at.map(_ => contents_from(lines, :counted)),
  }
}

fn earlier_declarations(at: AtShop, edit tx: Tx, id: Int) -> List<Earlier> {
  lines = tx.all<EarlierLine>(
    "select * from {at.earlier_lines()} where bundle_id = {id} order by number, issue"
  )
  lines.chunks_by(line => line.number).map(same => Earlier {
    declared: Map.of(same, line => (line.issue, line.copies)),
    replaced_at: same[0].replaced_at,
  })
}

fn contents_from(lines: [Line], source: Source) -> Contents {
  Map.of(lines.filter(line => line.source == source), line => (line.issue, line.copies))
}
