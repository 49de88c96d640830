// Who is calling, and which rows they may reach. A statement takes each table from one of these
// functions, so a handler can't forget whose rows it may use.

import error
import json { AsText, Json }
import keys
import sql { Row }
import server/auth
import server/db { Tx }
import server/http { SignedIn, Staff }
import server/jobs_sql
import server/rate
import server/row_ids
import server/tables
import server/verbs
import ./allotment { Basis }
import ./calendar { ShutDays }
import ./demand { PastDay }
import ./values { Copies, Count, Day }

// ## Callers

// The library knows a role by its number, and takes the highest, the office, as its `Staff`.
pub type Role = seller | driver | depot | office
pub Role is Json
pub Role is Row

// A type can't name a role, so this is its number.
const lowest_employee_role = 1
expect Role.all[lowest_employee_role] == :driver

// The newspaper's own people, who are every role above a seller.
pub type Employee = verbs.HasRole<Text, lowest_employee_role>

// The first migration adds this account, which is the office's.
pub const admin_id = 1

data TokenOwner is Row { id: Int, role: Role }

// A request may hold one of the database's connections while it waits for its shop, so a seller is
// held to fewer than there are. main.stet gives this to the server as `calls_per_tenant`.
pub const seller_requests_at_once = 4

// The server applies that limit to every account, multiplied by what it calls the tenant's size.
// The newspaper's own people get the largest size that it allows, which in effect is no limit.
const seller_tenant_size = 1
const employee_tenant_size = 1_000_000

// The admin's token is a setting. Every other is stored, as its hash.
pub fn sign_in(request: http.SignInRequest, admin_token: keys.Key) -> auth.SignIn<Text> {
  proof = auth.verify_key("ADMIN_TOKEN", request.bearer(), admin_token) catch e {
    return auth.key_unavailable(e)
  }

  var role = Role.office
  signed_in = if proof is not none {
    auth.by_proof_lookup(proof, _ => :found("{admin_id}", Int(role)))
  } else {
    auth.by_hash(request.bearer(), hash => {
      owner = Accounts.whole().find_by_token<TokenOwner>("token_hash", hash) else return :unknown
      role = owner.role
      :found("{owner.id}", Int(role))
    })
  }

  signed_in.with_tenant_size(_ => if role == :seller {
    seller_tenant_size
  } else {
    employee_tenant_size
  })
}

// A caller who may see the shop in the request's path. Any other gets 404, as if it didn't exist.
pub check AtShop { pub shop_id: Int, role: Role }

data ShopInPath { shop: Int }

// Sellers are outsiders, and even a bundle that's refused keeps the database busy.
const seller_writes = rate.Rate { name: "seller_writes", n: 1, per: 5s, burst: 120 }

pub AtShop is verbs.Caller<Text> {
  checks = ["sees the shop"]

  fn enter(by: SignedIn<Text>, request: http.Request) {
    if by.role == Int(Role.seller) and request.may_write() { rate.enforce(seller_writes, by.id) }
  }

  fn admit(take by: SignedIn<Text>, given: ShopInPath, edit tx: Tx) -> AtShop {
    shop_id = error.found(tx.one<Int>("select id from {shops(by)} where id = {given.shop}"))
    AtShop { shop_id, role: Role.all[by.role] }
  }
}

// The office may do all that any other role may.
fn AtShop.must_be(self, roles: [Role]) {
  if @role != :office and not roles.has(@role) { fail error.forbidden() }
}

// ## Accounts

pub type Accounts {}

Accounts is tables.OfMember {
  name = "account"
  member_column = "id"
}

pub fn accounts(office: Staff<Text>) -> sql.Writable<Accounts, sql.Everyone> {
  Accounts.whole().for_staff(office)
}

// ## Shops

pub type Shops {}
Shops is tables.Shared { name = "shop" }

pub Shops is row_ids.Table {
  Key = Int
  fn column() -> row_ids.Column { Shops.whole().ids_in("id") }
}

// A seller sees their own shop, and the newspaper's people see them all.
pub fn shops(caller: SignedIn<Text>) -> sql.Rows<Shops> {
  all = Shops.rows().read_only()
  if caller.role != Int(Role.seller) { return all }
  all.where("id in (select account.shop_id from {Accounts.readable(caller.owner())})")
}

pub fn AtShop.shop(self) -> sql.Rows<Shops> { Shops.rows().where("id = {@shop_id}").read_only() }

pub fn all_shops(_: Staff<Text>) -> sql.Writable<Shops, sql.Everyone> { Shops.rows() }

// ## Shut days

pub type Calendars {}
Calendars is tables.Shared { name = "calendar" }

pub fn AtShop.calendar(self) -> sql.Rows<Calendars> {
  Calendars.rows().where("shop_id = {@shop_id}").read_only()
}

pub fn AtShop.calendar_to_set(self) -> sql.Writable<Calendars, sql.Everyone> {
  @must_be([:seller])
  Calendars.rows().restrict_to("shop_id = {@shop_id}")
}

// ## Firm orders

pub type Orders {}
Orders is tables.Shared { name = "firm_order" }

pub fn AtShop.orders(self) -> sql.Rows<Orders> {
  Orders.rows().where("shop_id = {@shop_id}").read_only()
}

pub fn AtShop.orders_to_place(self) -> sql.Writable<Orders, sql.Everyone> {
  @must_be([:office])
  Orders.rows().restrict_to("shop_id = {@shop_id}")
}

// ## Issues

pub type Issues {}
Issues is tables.Shared { name = "issue" }

pub fn issues() -> sql.Rows<Issues> { Issues.rows().read_only() }

pub fn issues_to_price(_: Staff<Text>) -> sql.Writable<Issues, sql.Everyone> { Issues.rows() }

// ## Stock

pub type Stocks {}
Stocks is tables.Shared { name = "stock" }

pub fn AtShop.stocks(self) -> sql.Rows<Stocks> {
  @must_be([:seller])
  Stocks.rows().where("shop_id = {@shop_id}").read_only()
}

// All stock that's written comes from here, before the transaction reads or writes any of the
// shops' stock, bundles or bills. Only this lock keeps those from changing until it commits. The
// shops are locked in order of id, so their rows can then be written in any order without a
// deadlock.
fn lock_stocks(edit tx: Tx, shop_ids: [Int]) -> sql.Writable<Stocks, sql.Everyone> {
  _ = tx.all<Int>(
    "select id from {Shops.rows()} where id = any({shop_ids}) order by id for no key update"
  )
  Stocks.rows().restrict_to("shop_id = any({shop_ids})")
}

pub fn AtShop.stocks_to_supply(self, edit tx: Tx) -> sql.Writable<Stocks, sql.Everyone> {
  @must_be([:driver])
  lock_stocks(edit tx, [@shop_id])
}

pub fn AtShop.stocks_to_transfer(
  self,
  edit tx: Tx,
  to_shop_id: Int,
) -> sql.Writable<Stocks, sql.Everyone> {
  @must_be([:driver])
  lock_stocks(edit tx, [@shop_id, to_shop_id])
}

pub fn AtShop.stocks_to_return(self, edit tx: Tx) -> sql.Writable<Stocks, sql.Everyone> {
  @must_be([:seller, :depot])
  lock_stocks(edit tx, [@shop_id])
}

// ## Transfers

pub type Transfers {}
Transfers is tables.Shared { name = "transfer" }

pub fn AtShop.transfers(self) -> sql.Rows<Transfers> {
  @must_be([:seller, :driver])
  Transfers.rows().where_any(["from_shop_id = {@shop_id}", "to_shop_id = {@shop_id}"]).read_only()
}

pub fn AtShop.transfers_to_record(self) -> sql.Writable<Transfers, sql.Everyone> {
  @must_be([:driver])
  Transfers.rows().restrict_to("from_shop_id = {@shop_id}")
}

pub fn AtShop.other_shops(self) -> sql.Rows<Shops> {
  @must_be([:driver])
  Shops.rows().where("id <> {@shop_id}").read_only()
}

// ## Bundles

pub type Bundles {}
Bundles is tables.Shared { name = "bundle" }

pub type BundleLines {}
BundleLines is tables.Shared { name = "bundle_line" }

pub type EarlierLines {}
EarlierLines is tables.Shared { name = "earlier_line" }

// The depot may declare a bundle too, for one that turns up unannounced.
pub fn AtShop.bundles(self) -> sql.Writable<Bundles, sql.Everyone> {
  @must_be([:seller, :depot])
  Bundles.rows().restrict_to("shop_id = {@shop_id}")
}

pub fn AtShop.bundle_lines(self) -> sql.Writable<BundleLines, sql.Everyone> {
  @must_be([:seller, :depot])
  BundleLines.rows().restrict_to("shop_id = {@shop_id}")
}

pub fn AtShop.earlier_lines(self) -> sql.Writable<EarlierLines, sql.Everyone> {
  @must_be([:seller, :depot])
  EarlierLines.rows().restrict_to("shop_id = {@shop_id}")
}

pub fn AtShop.bundles_to_count(self) -> sql.Writable<Bundles, sql.Everyone> {
  @must_be([:depot])
  @bundles()
}

// ## Bills

pub type Bills {}
Bills is tables.Shared { name = "bill" }

pub type BillLines {}
BillLines is tables.Shared { name = "bill_line" }

pub fn AtShop.bills(self) -> sql.Rows<Bills> {
  @must_be([:seller])
  Books { shop_id: @shop_id }.bills().read_only()
}

pub fn AtShop.bill_lines(self) -> sql.Rows<BillLines> {
  @must_be([:seller])
  Books { shop_id: @shop_id }.bill_lines().read_only()
}

// The right to close one shop's bills.
pub check Books { pub shop_id: Int }

pub fn AtShop.books(self) -> Books {
  @must_be([:office])
  Books { shop_id: @shop_id }
}

// These two have no caller. package.stet lets only bills.stet use them.
pub fn books_for_job(shop_id: Int) -> Books { Books { shop_id } }

pub fn closing_times() -> jobs_sql.Times<Shops, tables.Nobody> {
  jobs_sql.times(Shops.whole(), "bill_closes_at", key: "id")
}

pub fn Books.shop(self) -> sql.Writable<Shops, sql.Everyone> {
  Shops.rows().where("id = {@shop_id}")
}

pub fn Books.stocks(self, edit tx: Tx) -> sql.Writable<Stocks, sql.Everyone> {
  lock_stocks(edit tx, [@shop_id])
}

pub fn Books.bills(self) -> sql.Writable<Bills, sql.Everyone> {
  Bills.rows().restrict_to("shop_id = {@shop_id}")
}

pub fn Books.bill_lines(self) -> sql.Writable<BillLines, sql.Everyone> {
  BillLines.rows().restrict_to("shop_id = {@shop_id}")
}

// ## Sales
// Whoever sees a shop may have its quantities worked out from these. No route shows them as they
// are.

pub data ShopDay { shop_id: Int, day: PastDay }
pub ShopDay is Row

fn sales_of(seen: sql.Rows<Shops>) -> sql.Rows<ShopDay> {
  """
    select stock.shop_id, stock.issue, delivered, transferred, returned, share.copies as share, basis,
      returned = 0 and exists (
        select 1 from {BundleLines.rows()}
        where bundle_line.shop_id = stock.shop_id and bundle_line.issue = stock.issue
          and bundle_line.source = 'declared' and bundle_line.copies = 0) as is_declared_sold_out
    from {Stocks.rows()} join {seen} on shop.id = stock.shop_id
      left join {Shares.rows()} on share.issue = stock.issue and share.shop_id = stock.shop_id
    """
}

pub fn sales(caller: SignedIn<Text>) -> sql.Rows<ShopDay> { sales_of(shops(caller)) }

pub fn AtShop.sales(self) -> sql.Rows<ShopDay> { sales_of(@shop()) }

// ## Dispatches

pub type Dispatches {}
Dispatches is tables.Shared { name = "dispatch" }

pub type Shares {}
Shares is tables.Shared { name = "share" }

pub fn dispatches(_: Employee) -> sql.Rows<Dispatches> { Dispatches.rows().read_only() }

pub data DispatchedIssue { issue: Day }
pub DispatchedIssue is Row

// Anyone may know which issues have been dispatched, though a seller may not see the totals.
pub fn dispatched_issues() -> sql.Rows<DispatchedIssue> { "select issue from {Dispatches.rows()}" }

pub fn dispatches_to_fix(_: Staff<Text>) -> sql.Writable<Dispatches, sql.Everyone> {
  Dispatches.rows()
}

pub fn shares_to_fix(_: Staff<Text>) -> sql.Writable<Shares, sql.Everyone> { Shares.rows() }

pub data Shortfall { shop_id: Int, name: Text, copies: Int, delivered: Int }
pub Shortfall is Json, Row

pub fn shortfalls(_: Employee, issue: Day) -> sql.Rows<Shortfall> {
  """
    select share.shop_id, name, copies, coalesce(delivered, 0) as delivered
    from {Shares.rows()}
      join {Shops.rows()} on shop.id = share.shop_id
      left join {Stocks.rows()} on stock.shop_id = share.shop_id and stock.issue = share.issue
    where share.issue = {issue} and coalesce(delivered, 0) < copies
    """
}

// ## Plans

// A shop, with what's been said about one day.
pub data PlannedShop {
  id: Int,
  name: Text,
  starting_copies: Copies,
  shut_days: AsText<ShutDays>?,
  ordered: Copies?,
}

pub PlannedShop is Row

pub fn planned_shops(caller: SignedIn<Text>, date: Day) -> sql.Rows<PlannedShop> {
  """
    select shop.id, name, starting_copies, shut_days, firm_order.copies as ordered
    from {shops(caller)}
      left join {Calendars.rows()} on calendar.shop_id = shop.id
      left join {Orders.rows()} on firm_order.shop_id = shop.id and firm_order.date = {date}
    """
}

// A shop has no share of an issue that was dispatched before it was added.
pub data ShopShare { id: Int, name: Text, basis: Basis?, copies: Count? }
pub ShopShare is Row

pub fn shop_shares(caller: SignedIn<Text>, issue: Day) -> sql.Rows<ShopShare> {
  """
    select shop.id, name, basis, copies
    from {shops(caller)}
      left join {Shares.rows()} on share.shop_id = shop.id and share.issue = {issue}
    """
}
