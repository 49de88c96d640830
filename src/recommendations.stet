// Each shop's quantities by weekday. They're worked out when they're asked for, so they take in
// every correction.
import time
import server/db { Tx }
import server/http
import server/row
import server/verbs { Verbs }
import ./access { AtShop }
import ./calendar { Weekday }
import ./demand { PastDay }

pub fn add_routes(edit router: http.Router<Text>) {
  router.query("GET /shops/:shop/recommendations", recommend_week)
}

fn recommend_week(at: AtShop, edit tx: Tx) -> Map<Text, Int> {
  starting_copies = row.required(tx.one<Int>("select starting_copies from {at.shop()}"))
  history = tx.all<PastDay>("select * from {at.sales()} order by issue")
  today = time.date(Clock.now())

  Map.of(Weekday.all, weekday => {
    ("{weekday.name}", demand.recommended(starting_copies, history, Int(weekday) + 1, today))
  })
}
