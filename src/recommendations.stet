// Each shop's quantities by weekday, and the plan that drivers deliver to. They're worked out when
// they're asked for, so they take in every correction, except that a dispatch fixes its day's plan.
import json { Json }
import time
import server/db { Page, Tx }
import server/http { SignedIn }
import server/row
import server/verbs { Verbs }
import ./access { AtShop, PlannedShop }
import ./allotment { Basis, Portion, Want }
import ./calendar { ShutDays, Weekday }
import ./demand { PastDay }
import ./values { Day, Paging }

pub fn add_routes(edit router: http.Router<Text>) {
  router.query("GET /shops/:shop/recommendations", recommend_week)
  router.query("GET /delivery-plans/:date", plan_deliveries)
}

fn recommend_week(at: AtShop, edit tx: Tx) -> Map<Text, Int> {
  starting_copies = row.required(tx.one<Int>("select starting_copies from {at.shop()}"))
  history = tx.all<PastDay>("select * from {at.sales()} order by issue")
  today = time.date(Clock.now())

  Map.of(Weekday.all, weekday => {
    ("{weekday.name}", demand.recommended(starting_copies, history, Int(weekday) + 1, today))
  })
}

// One shop's history is read at a time, so that a long one doesn't hold up other requests.
pub fn want_of(caller: SignedIn<Text>, edit tx: Tx, shop: PlannedShop, date: Day) -> Want {
  days = tx.all<PastDay>("""
    select * from {access.sales(caller)}
    where shop_id = {shop.id} and extract(isodow from issue)::int = {date.weekday()}
      and issue < {date}
    order by issue
    """)
  quantity = demand.recommended(shop.starting_copies, days, date.weekday(), time.date(Clock.now()))
  allotment.want(shop.id, date, shop.ordered, shop.shut_days?.value else ShutDays {}, quantity)
}

fn planned_portion(caller: SignedIn<Text>, edit tx: Tx, shop: PlannedShop, date: Day) -> Portion {
  if shop.is_dispatched { return shop.portion }
  want = want_of(caller, edit tx, shop, date)
  Portion { basis: want.basis, copies: want.wanted }
}

data PlannedDelivery is Json { shop_id: Int, name: Text, copies: Int, basis: Basis }

fn plan_deliveries(
  caller: SignedIn<Text>,
  edit tx: Tx,
  date: Day,
  paging: Paging,
) -> Page<PlannedDelivery> {
  shops = tx.page<PlannedShop>(access.planned_shops(caller, date), "id", paging.page())
  items = shops.items.map(shop => {
    Portion { basis, copies } = planned_portion(caller, edit tx, shop, date)
    PlannedDelivery { shop_id: shop.id, name: shop.name, copies, basis }
  })

  Page { items, next: shops.next }
}
