// The paper's issues. Each is known by its date, and has the price that shops pay for a copy.
import error
import json { Json }
import sql { Row }
import server/db { Page, Tx }
import server/http { SignedIn, Staff }
import server/verbs { Verbs }
import ./access
import ./values { Day, Paging, Price }

pub fn add_routes(edit router: http.Router<Text>) {
  router.change("PUT /issues/:date", price_issue)
  router.read("GET /issues", list_issues)
}

data Pricing is Json { price: Price }
data Issue is Json, Row { date: Day, price: Price }

fn price_issue(office: Staff<Text>, edit tx: Tx, date: Day, pricing: Pricing) -> Issue {
  _ = tx.try_execute("""
    insert into {access.issues_to_price(office)} (date, price) values ({date}, {pricing.price})
    on conflict (date) do update set price = excluded.price
    """) catch error.Error { cause: :foreign_key("at_the_issue_price"), .. } {
    fail error.conflict("that issue has been billed, so its price can't change")
  }

  Issue { date, price: pricing.price }
}

fn list_issues(_: SignedIn<Text>, paging: Paging) -> Page<Issue> {
  db.page<Issue>(access.issues(), "date desc", paging.page())
}
