// Each shop's quantities by weekday, and the plan that drivers deliver to. They're worked out when
// they're asked for, so they take in every correction, except that a dispatch fixes its day's plan.
import json { Json }
import time
import server/db { Page, Tx }
import server/http { SignedIn }
import server/row
import server/verbs { Verbs }
import ./access { AtShop, PlannedShop, ShopDay }
import ./allotment { Basis, Portion, Want }
import ./calendar { ShutDays, Weekday }
import ./demand { PastDay }
import ./values { Day, Paging }

pub fn add_routes(edit router: http.Router<Text>) {
  router.query("GET /shops/:shop/recommendations", recommend_week)
  router.query("GET /delivery-plans/:date", plan_deliveries)
}

fn recommend_week(at: AtShop, edit tx: Tx) -> Map<Text, Int> {
  starting_copies = row.required(tx.one<Int>("select starting_copies from {at.shop()}"))
  history = tx.all<PastDay>("select * from {at.sales()} order by issue")
  today = time.date(Clock.now())

  Map.of(Weekday.all, weekday => {
    ("{weekday.name}", demand.recommended(starting_copies, history, Int(weekday) + 1, today))
  })
}

// Enough that a large paper needs few statements, and few enough that their history is soon read.
const shops_per_read = 100

// Returns what each of `shops` wants, in the same order.
pub fn wants_of(
  caller: SignedIn<Text>,
  edit tx: Tx,
  shops: [PlannedShop],
  date: Day,
) -> List<Want> {
  // Postgres would compile each of these reads and start workers for it, which doubles its time.
  _ = tx.one<Text>("""
    select set_config('jit', 'off', true)
      || set_config('max_parallel_workers_per_gather', '0', true)
    """)

  today = time.date(Clock.now())
  var wants = List<Want>()
  for batch in shops.chunks(shops_per_read) {
    sales = tx.all<ShopDay>("""
      select * from {access.sales(caller)}
      where shop_id = any({batch.map(shop => shop.id)})
        and extract(isodow from issue)::int = {date.weekday()} and issue < {date}
      order by shop_id, issue
      """)
    var histories = Map<Int, List<PastDay>>()
    for sale in sales { histories.get_or_insert(sale.shop_id, []).push(sale.day) }

    for shop in batch {
      history = histories.swap_remove(shop.id) else []
      quantity = demand.recommended(shop.starting_copies, history, date.weekday(), today)
      shut_days = shop.shut_days?.value else ShutDays {}
      wants.push(allotment.want(shop.id, date, shop.ordered, shut_days, quantity))
    }
  }

  wants
}

fn portions_of(
  caller: SignedIn<Text>,
  edit tx: Tx,
  shops: [PlannedShop],
  date: Day,
) -> List<Portion> {
  if shops.any(shop => shop.is_dispatched) { return shops.map(shop => shop.portion) }
  wants = wants_of(caller, edit tx, shops, date)
  wants.map(want => Portion { basis: want.basis, copies: want.wanted })
}

data PlannedDelivery is Json { shop_id: Int, name: Text, copies: Int, basis: Basis }

fn plan_deliveries(
  caller: SignedIn<Text>,
  edit tx: Tx,
  date: Day,
  paging: Paging,
) -> Page<PlannedDelivery> {
  shops = tx.page<PlannedShop>(access.planned_shops(caller, date), "id", paging.page())
  portions = portions_of(caller, edit tx, shops.items, date)
  items = List.filled_by(portions.size, index => {
    shop = shops.items[index]
    Portion { basis, copies } = portions[index]
    PlannedDelivery { shop_id: shop.id, name: shop.name, copies, basis }
  })

  Page { items, next: shops.next }
}
