// A dispatch fixes each shop's share of an issue's print run.
import error
import json { Json }
import sql { Row }
import server/db { Page, Tx }
import server/http { Staff }
import server/verbs { Verbs }
import ./access { Employee, Shortfall }
import ./allotment { Share }
import ./cutoff
import ./plans
import ./values { Day, Paging }

pub fn add_routes(edit router: http.Router<Text>) {
  // A dispatch reads every shop's history, so it takes longer as the paper grows and ages.
  router.with(http.Options { time_limit: 10m, cpu: 5s }, slow => {
    slow.change("PUT /dispatches/:issue", dispatch_issue)
  })

  router.query("GET /dispatches/:issue", show_dispatch)
  router.query("GET /dispatches/:issue/shortfalls", list_shortfalls)
}

type PrintRun = Int where 0 <= it <= 10_000_000

data NewDispatch is Json { print_run: PrintRun? }
data Dispatch is Json, Row { issue: Day, print_run: Int, wanted: Int, allotted: Int, spare: Int }
data StoredShare is Row { issue: Day, share: Share }

fn dispatch_issue(office: Staff<Text>, edit tx: Tx, issue: Day, new: NewDispatch) -> Dispatch {
  cutoff.must_be_in_time_to_dispatch(edit tx, issue)

  plans.tune_for_histories(edit tx)
  wants = plans.all_wants(office, edit tx, issue)
  wanted = wants.sum(want => want.wanted)
  print_run = new.print_run else wanted
  shares = allotment.allot(wants, print_run) catch e {
    fail error.conflict("the firm orders alone need {e.ordered} copies", code: "too_few_for_orders")
  }

  allotted = shares.sum(share => share.copies)
  tx.execute("""
    insert into {access.dispatches_to_fix(office)} (issue, print_run, wanted, allotted)
    values ({issue}, {print_run}, {wanted}, {allotted})
    on conflict (issue) do update set
      print_run = excluded.print_run,
      wanted = excluded.wanted,
      allotted = excluded.allotted
    """)
  stored = access.shares_to_fix(office)
  tx.execute("delete from {stored} where issue = {issue}")
  _ = tx.insert_all(stored, shares.map(share => StoredShare { issue, share }))
  Dispatch { issue, print_run, wanted, allotted, spare: print_run - allotted }
}

fn show_dispatch(employee: Employee, edit tx: Tx, issue: Day) -> Dispatch {
  error.found(tx.one<Dispatch>("""
    select *, print_run - allotted as spare from {access.dispatches(employee)} where issue = {issue}
    """))
}

fn list_shortfalls(employee: Employee, edit tx: Tx, issue: Day, paging: Paging) -> Page<Shortfall> {
  _ = show_dispatch(employee, edit tx, issue)  // An issue with no dispatch gets 404.
  tx.page<Shortfall>(access.shortfalls(employee, issue), "shop_id", paging.page())
}
