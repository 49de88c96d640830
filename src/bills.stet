// Closes and shows weekly bills.
import error
import json { Json }
import sql { Row }
import server/db { Page, Tx }
import server/http { Created }
import server/row
import server/verbs { Verbs }
import ./access { AtShop, Books }
import ./billing { Line, Unbilled, Week }
import ./values { Money, Paging }

pub fn add_routes(edit router: http.Router<Text>) {
  router.change("POST /shops/:shop/bills", close_bill)
  router.query("GET /shops/:shop/bills", list_bills)
  router.query("GET /shops/:shop/bills/:week", show_bill)
  router.background(() => access.closing_times().when_due(close_on_time))
}

// A negative total is owed to the shop.
data Summary is Json, Row { week: Week, closed_at: Moment, total: Money }
data Bill is Json { week: Week, closed_at: Moment, total: Money, lines: List<Line> }

data Closing is Json { week: Week }

fn close_bill(at: AtShop, edit tx: Tx, closing: Closing) -> Created<Bill> {
  close(edit tx, at.books(), closing.week) catch billing.Refusal(refusal) {
    fail match refusal {
      :not_over => error.conflict("that week isn't over", code: "not_over")
      :already_closed => error.conflict("that week is closed", code: "already_closed")
    }
  }

  Created(show_bill(at, edit tx, closing.week))
}

// This goes forward one week, so after an outage it runs again until it has caught up.
fn close_on_time(_: Text, edit tx: Tx, shop_id: Str) {
  books = access.books_for_job(shop_id.to_int() else panic("a shop's id is a number"))
  closing = row.required(tx.one<Moment>("select bill_closes_at from {books.shop()}"))
  close(edit tx, books, billing.week_closing_at(closing)) catch billing.Refusal(refusal) {
    match refusal {
      :already_closed => {}  // The office has closed it early.
      :not_over => panic("a week is over before it's due to close")
    }
  }

  tx.must_change("update {books.shop()} set bill_closes_at = {billing.next_closing(closing)}")
}

data StoredLine is Row { shop_id: Int, week: Week, line: Line }

fn close(edit tx: Tx, books: Books, week: Week) {
  stocks = books.stocks(edit tx)
  last_closed = tx.one<Week>("select week from {books.bills()} order by week desc limit 1")
  if billing.refusal(week, last_closed, Clock.now()) is some(refusal) { fail refusal }

  due = stocks.where("not is_billed and issue < {week}::date + 7")
  unbilled = tx.all<Unbilled>("""
    select stock.issue, issue.price, delivered, transferred, returned, before.*
    from {due}
      join {access.issues()} on issue.date = stock.issue
      cross join lateral (
        select coalesce(sum(bill_line.charged), 0)::bigint as charged,
          coalesce(sum(bill_line.credited), 0)::bigint as credited
        from {books.bill_lines()} where bill_line.issue = stock.issue) before
    order by stock.issue
    """)
  lines = unbilled.map(item => item.line()).filter(line => not line.is_empty())

  tx.execute("""
    insert into {books.bills()} (shop_id, week, closed_at, line_count, total)
    values ({books.shop_id}, {week}, now(), {lines.size}, {lines.sum(line => line.amount)})
    """)
  stored = lines.map(line => StoredLine { shop_id: books.shop_id, week, line })
  _ = tx.insert_all(books.bill_lines(), stored)
  tx.execute("update {due} set is_billed = true")
}

fn list_bills(at: AtShop, edit tx: Tx, paging: Paging) -> Page<Summary> {
  tx.page<Summary>(at.bills(), "week desc", paging.page())
}

fn show_bill(at: AtShop, edit tx: Tx, week: Week) -> Bill {
  summary = error.found(tx.one<Summary>("select * from {at.bills()} where week = {week}"))
  lines = tx.all<Line>("select * from {at.bill_lines()} where week = {week} order by issue")
  Bill { week, closed_at: summary.closed_at, total: summary.total, lines }
}
