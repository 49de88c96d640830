// Each shop's stock of each issue, as it's stored. Deliveries, transfers and returns all change it
// through `prepare` and `save`.
import error
import json { Json }
import sql { Row }
import server/db { Page, Tx }
import server/http
import server/verbs { Verbs }
import ./access { AtShop, Stocks }
import ./stock { Change, Stock }
import ./values { Day, Paging, Price }

pub fn add_routes(edit router: http.Router<Text>) {
  router.query("GET /shops/:shop/issues", list_standings)
}

data IssueStock is Row { issue: Day, stock: Stock }

// What `access` gives a transaction once it has locked the shop.
pub type LockedStocks = sql.Writable<Stocks, sql.Everyone>

// What a shop's stock of some issues will be once it's saved.
pub type Update { shop_id: Int, issues: List<Day>, after: List<Stock> }

// However many issues change, this takes two statements, so that the shop isn't locked for long.
pub fn record(edit tx: Tx, stocks: LockedStocks, shop_id: Int, changes: Map<Day, Change>) {
  update = prepare(edit tx, stocks, shop_id, changes)
  save(edit tx, stocks, update)
}

// This writes nothing. It refuses the first issue that doesn't exist, or has too few copies.
pub fn prepare(
  edit tx: Tx,
  stocks: LockedStocks,
  shop_id: Int,
  changes: Map<Day, Change>,
) -> Update {
  issues = changes.keys()
  found = tx.all<IssueStock>("""
    select date as issue, coalesce(delivered, 0) as delivered,
      coalesce(transferred, 0) as transferred, coalesce(returned, 0) as returned
    from {access.issues()}
      left join {stocks.where("shop_id = {shop_id} and issue in ({issues})")}
        on stock.issue = issue.date
    where date in ({issues})
    """)
  before = Map.of(found, item => (item.issue, item.stock))

  after = changes.map((issue, change) => {
    stock = before.get(issue) else fail no_such_issue(issue)
    stock.after(change) catch e {
      fail error.conflict(
        "the shop would have passed on {e.short_by} more than it had",
        code: "not_enough_copies",
      )
    }
  })

  Update { shop_id, issues, after }
}

pub fn save(edit tx: Tx, stocks: LockedStocks, update: Update) {
  Update { shop_id, issues, after } = update

  // On a large paper's table, `insert_all` would make a delivery take three times as long.
  tx.execute("""
    insert into {stocks} (shop_id, issue, delivered, transferred, returned)
    select {shop_id}, issue, delivered, transferred, returned
    from unnest(
      {issues}::date[],
      {after.map(stock => stock.delivered)}::bigint[],
      {after.map(stock => stock.transferred)}::bigint[],
      {after.map(stock => stock.returned)}::bigint[]
    ) changed (issue, delivered, transferred, returned)
    on conflict (shop_id, issue) do update set
      delivered = excluded.delivered,
      transferred = excluded.transferred,
      returned = excluded.returned,
      is_billed = false
    """)
}

// An error's sentence can hold numbers, but no date or other text.
fn no_such_issue(issue: Day) -> error.Error {
  year: error.Sentence = "{two_digits(issue.year / 100)}{two_digits(issue.year % 100)}"
  error.new(
    404,
    "there's no issue of {year}-{two_digits(issue.month)}-{two_digits(issue.day)}",
    code: "no_such_issue",
  )
}

fn two_digits(number: Int) -> error.Sentence { "{number / 10}{number % 10}" }

data PricedStock is Row { issue: Day, price: Price, stock: Stock }

// Where a shop stands on one issue. `credited` is less than `returned` if it sent back more than it
// received.
data Standing is Json {
  issue: Day,
  price: Price,
  delivered: Int,
  received: Int,
  returned: Int,
  credited: Int,
  sold: Int,
}

fn PricedStock.standing(self) -> Standing {
  Standing {
    issue: @issue,
    price: @price,
    delivered: @stock.delivered,
    received: @stock.received(),
    returned: @stock.returned,
    credited: @stock.credited(),
    sold: @stock.sold(),
  }
}

fn list_standings(at: AtShop, edit tx: Tx, paging: Paging) -> Page<Standing> {
  rows: sql.Rows<PricedStock> = """
    select stock.issue, price, delivered, transferred, returned
    from {at.stocks()} join {access.issues()} on issue.date = stock.issue
    """
  page = tx.page<PricedStock>(rows, "issue desc", paging.page())
  Page { items: page.items.map(item => item.standing()), next: page.next }
}
