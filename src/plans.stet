// A day's plan, which drivers deliver to. Until the day is dispatched it has what each shop wants,
// which is worked out when it's asked for. From then on it has the shares that were fixed.
import json { Json }
import time { Date }
import server/db { Page, Tx }
import server/http { SignedIn, Staff }
import server/verbs { Verbs }
import ./access { PlannedShop, ShopDay, ShopShare }
import ./allotment { Basis, Want }
import ./calendar { ShutDays }
import ./demand { PastDay }
import ./values { Day, Paging }

pub fn add_routes(edit router: http.Router<Text>) {
  router.query("GET /delivery-plans/:date", show_plan)
}

data PlannedDelivery is Json { shop_id: Int, name: Text, copies: Int, basis: Basis }

type Plan = Page<PlannedDelivery>

fn show_plan(caller: SignedIn<Text>, edit tx: Tx, date: Day, paging: Paging) -> Plan {
  if is_dispatched(edit tx, date) { return fixed_plan(caller, edit tx, date, paging) }
  tune_for_histories(edit tx)
  wanted_plan(caller, edit tx, date, paging)
}

pub fn is_dispatched(edit tx: Tx, date: Day) -> Bool {
  tx.one<Day>("select issue from {access.dispatched_issues()} where issue = {date}") is not none
}

fn fixed_plan(caller: SignedIn<Text>, edit tx: Tx, date: Day, paging: Paging) -> Plan {
  shops = tx.page<ShopShare>(access.shop_shares(caller, date), "id", paging.page())

  // A shop that was added since the dispatch has no share, and is shown as getting nothing.
  items = shops.items.map(shop => PlannedDelivery {
    shop_id: shop.id,
    name: shop.name,
    copies: shop.copies else 0,
    basis: shop.basis else :sales,
  })

  Page { items, next: shops.next }
}

fn wanted_plan(caller: SignedIn<Text>, edit tx: Tx, date: Day, paging: Paging) -> Plan {
  shops = tx.page<PlannedShop>(access.planned_shops(caller, date), "id", paging.page())
  wants = wants_of(caller, edit tx, shops.items, date, time.date(Clock.now()))
  items = List.filled_by(wants.size, index => {
    (shop, want) = (shops.items[index], wants[index])
    PlannedDelivery { shop_id: shop.id, name: shop.name, copies: want.wanted, basis: want.basis }
  })

  Page { items, next: shops.next }
}

// Postgres would compile each read of the shops' histories and start workers for it, which doubles
// its time. This turns both off for the rest of the transaction, so it's for a handler to call.
pub fn tune_for_histories(edit tx: Tx) {
  _ = tx.one<Text>("""
    select set_config('jit', 'off', true)
      || set_config('max_parallel_workers_per_gather', '0', true)
    """)
}

// Enough that a large paper needs few statements, and few enough that their history is soon read.
const shops_per_read = 100

// Returns what every shop wants of an issue as things stand, even if it has been dispatched before.
pub fn all_wants(office: Staff<Text>, edit tx: Tx, date: Day) -> List<Want> {
  (caller, today) = (http.caller_of_staff(office), time.date(Clock.now()))
  shops = tx.all<PlannedShop>("select * from {access.planned_shops(caller, date)}")
  var wants = List<Want>()
  for batch in shops.chunks(shops_per_read) {
    wants.append(wants_of(caller, edit tx, batch, date, today))
  }

  wants
}

// Returns what each of `shops` wants, in the same order.
fn wants_of(
  caller: SignedIn<Text>,
  edit tx: Tx,
  shops: [PlannedShop],
  date: Day,
  today: Date,
) -> List<Want> {
  var histories = read_histories(caller, edit tx, shops.map(shop => shop.id), date)
  shops.map(shop => want_of(shop, histories.swap_remove(shop.id) else [], date, today))
}

// Returns each shop's earlier days of that weekday, oldest first. A shop with none is left out.
fn read_histories(
  caller: SignedIn<Text>,
  edit tx: Tx,
  shop_ids: [Int],
  date: Day,
) -> Map<Int, List<PastDay>> {
  sales = tx.all<ShopDay>("""
    select * from {access.sales(caller)}
    where shop_id = any({shop_ids})
      and extract(isodow from issue)::int = {date.weekday()} and issue < {date}
    order by shop_id, issue
    """)

  var histories = Map<Int, List<PastDay>>()
  for sale in sales { histories.get_or_insert(sale.shop_id, []).push(sale.day) }
  histories
}

fn want_of(shop: PlannedShop, history: [PastDay], date: Day, today: Date) -> Want {
  quantity = demand.recommended(shop.starting_copies, history, date.weekday(), today)
  allotment.want(shop.id, date, shop.ordered, shop.shut_days?.value else ShutDays {}, quantity)
}
