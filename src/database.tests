// No route should be able to break these rules, so the tests write to the database directly.
import keys { KeyChecks }
import sql
import server/scenarios
import server/test_db
import ./scenes {
  boxing_day, close_week, correct, declarations, declare, deliver, dispatch, earlier, figures,
  last_saturday, last_sunday, last_week, new_shop, office, order, set_price, supplied_shop,
  test_keys, this_week, transfer, with_database, with_server, with_three_shops,
}

with scenarios
with Keys, KeyChecks = test_keys()

fn refusal_of(statement: Sql) -> Text {
  with db.Pool = db.new_pool(), db.Db = test_db.of_scene() {
    _ = db.execute(db.unchecked(statement)) catch e {
      return if e.cause is :foreign_key(name) | :constraint(name) {
        copy name
      } else {
        "{e.server_line()}"
      }
    }
  }

  "it was saved"
}

fn with_billed_shop(scene: fn()) {
  with_server(() => {
    shop = supplied_shop()
    expect declare(shop, [(last_sunday, 2)]).status() == 201
    expect transfer(shop, supplied_shop("Station"), last_sunday, 1).status() == 201
    expect close_week(shop, "2026-12-21").int_at("lines.size") == 0
    expect close_week(shop, last_week).int_at("lines.size") == 2
    scene()
  })
}

test "the database refuses any change to a closed bill" {
  with_billed_shop(() => {
    expect refusal_of("update bill set closed_at = now()").contains("bill_is_final")
    expect refusal_of("delete from bill where line_count = 0").contains("bill_is_kept")
    expect refusal_of("update bill_line set price = price").contains("bill_line_is_final")
    expect refusal_of("delete from bill_line").contains("bill_line_is_kept")
    expect refusal_of("insert into bill_line values (1, '2026-12-21', '2027-01-03', 1.5, 0, 0, 0)")
      .contains("bill_adds_up")
  })
}

test "the database keeps stock in step with transfers, bundles and bills" {
  with_billed_shop(() => {
    expect refusal_of("delete from transfer").contains("transfers_add_up")
    expect refusal_of("update bundle set counted_at = now()").contains("returns_follow_the_count")
    expect refusal_of("update stock set is_billed = true").contains("billed_stock_is_on_bills")
    expect refusal_of("update stock set delivered = 99").contains("billed_stock_is_on_bills")
    expect refusal_of("insert into bill_line values (1, '2026-12-21', '2027-01-03', 9, 0, 0, 0)")
      .contains("at_the_issue_price")
  })
}

// Adds a bill that adds up, with one line for Sunday's issue.
fn refusal_of_bill(shop: Int, week: Str, charged: Int, credited: Int) -> Text {
  refusal_of("""
    with added as (
      insert into bill
      values ({shop}, {week}::text::date, now(), 1, 1.5 * {charged - credited}::bigint) returning *)
    insert into bill_line
    select shop_id, week, '2027-01-03', 1.5, {charged}, {credited}, total from added
    """)
}

test "the database holds credits to charges, and charges to stock, while stock is unbilled" {
  with_billed_shop(() => {
    // The kiosk has been charged for 9 copies and credited for 2. The station has 11, and no bill.
    (kiosk, station) = (1, 2)
    expect declare(kiosk, [(last_sunday, 20)]).status() == 201

    for (charged, credited) in [(0, 8), (-8, 0), (0, -3)] {
      expect refusal_of_bill(kiosk, this_week, charged, credited)
        .contains("credits_stay_within_charges")
    }

    // Neither a later bill's charges nor another shop's can cover a credit.
    expect refusal_of_bill(kiosk, "2026-12-14", 0, 1).contains("credits_stay_within_charges")
    expect refusal_of_bill(station, this_week, 0, 1).contains("credits_stay_within_charges")

    expect refusal_of_bill(kiosk, this_week, 1, 8).contains("charges_stay_within_stock")
    expect refusal_of_bill(kiosk, this_week, 0, 7) == "it was saved"
    expect refusal_of_bill(station, this_week, 11, 11) == "it was saved"
  })
}

test "the database stores no token for the admin" {
  with_server(() => {
    expect refusal_of("update account set token_hash = 'x'").contains("admin_has_no_stored_token")
  })
}

fn delivered_issues() -> List<Text> {
  test_db.rows("select date from issue where was_delivered order by date").filter_map(row => row[0])
}

test "an issue is marked by its first delivered copy, for good" {
  with_server(() => {
    shop = new_shop()
    for issue in [last_saturday, last_sunday] { _ = set_price(issue, "0.80") }
    expect deliver(shop, last_sunday, 0).status() == 204
      and declare(shop, [(last_saturday, 3)]).status() == 201
    expect delivered_issues().is_empty()

    expect deliver(shop, last_sunday, 1).status() == 204
      and deliver(shop, last_sunday, 0).status() == 204
    expect delivered_issues() == [last_sunday]
    expect refusal_of("update issue set was_delivered = false").contains("delivered_mark_is_final")
  })
}

// The migrations of an older database, up to the one whose statement has these words.
fn steps_before(words: Str) -> [db.Step] {
  first_missing =
    Migrations.steps.find_where(step => { step.statement().with_placeholders().contains(words) })

  Migrations.steps[..(first_missing else panic("no migration says that"))]
}

// The 1st was delivered. The 2nd was billed and the 3rd passed on, before they were corrected to 0.
// The 4th was missed, and the 5th has no record.
const rows_before_dispatches: Sql = """
  insert into shop (name, starting_copies, bill_closes_at)
  values ('A', 20, '2030-01-02'), ('B', 10, '2030-01-02');
  insert into issue select '2026-06-01'::date + days, 1 from generate_series(0, 4) days;
  insert into stock values
    (1, '2026-06-01', 5, 0, 0), (1, '2026-06-02', 5, 0, 0), (1, '2026-06-03', 0, 0, 0),
    (2, '2026-06-03', 0, 0, 0), (1, '2026-06-04', 0, 0, 0);
  insert into transfer (issue, from_shop_id, to_shop_id, copies)
  values ('2026-06-03', 1, 2, 1), ('2026-06-03', 2, 1, 1);
  with added as (insert into bill values (1, '2026-06-01', now(), 1, 5))
  insert into bill_line values (1, '2026-06-01', '2026-06-02', 1, 5, 0, 5);
  update stock set delivered = 0 where issue = '2026-06-02'
  """

test "an older database's issues are marked by whatever shows that they were delivered" {
  // Shut days came first of the steps that brought in dispatches.
  with_database(steps_before("create table calendar"), [rows_before_dispatches], () => {
    expect delivered_issues() == ["2026-06-01", "2026-06-02", "2026-06-03"]
  })
}

const rows_before_corrections: Sql = """
  insert into shop (name, starting_copies, bill_closes_at) values ('A', 20, '2030-01-02');
  insert into issue values ('2027-01-02', 0.80);
  with stocked as (insert into stock values (1, '2027-01-02', 20, 0, 16)),
    sent as (insert into bundle (shop_id, declared_at) values (1, '2027-01-03'))
  insert into bundle_line values (1, 1, '2027-01-02', 16)
  """

test "an older database's bundle has no corrections, and can be corrected" {
  with_database(steps_before("add column corrected_at"), [rows_before_corrections], () => {
    before = office().get("/shops/1/bundles/1")
    expect before.json_at("declared") == `{"2027-01-02":16}` and not before.contains("corrected_at")
    expect earlier(before).is_empty()
    expect correct(1, 1, [(last_saturday, 6)]).contains("corrected_at")
      and figures(1, "returned") == [6]
    expect declarations(1, 1) == [`{"2027-01-02":16}`, `{"2027-01-02":6}`]
  })
}

test "the database refuses to lose a declaration" {
  with_server(() => {
    shop = supplied_shop()
    bundle = declare(shop, [(last_sunday, 2)]).int_at("id")
    expect correct(shop, bundle, [(last_sunday, 0)]).status() == 200

    expect refusal_of("delete from bundle_line").contains("declaration_is_kept")
    expect refusal_of("update bundle_line set issue = '2027-01-02'")
      .contains("bundle_line_is_final")
    expect refusal_of("update earlier_line set copies = 0").contains("earlier_line_is_final")
    expect refusal_of("delete from earlier_line").contains("earlier_line_is_kept")
  })
}

test "the database holds a dispatch's shares to the print run and to what's wanted" {
  with_three_shops((_, _, c) => {
    _ = order(c, boxing_day, 12)
    expect dispatch(boxing_day, 22).status() == 200
    expect refusal_of("update dispatch set print_run = 23").contains("allots_all_it_can")
    expect refusal_of("update dispatch set wanted = 43").contains("shares_add_up")
    expect refusal_of("update dispatch set print_run = 23, allotted = 23").contains("shares_add_up")
    expect refusal_of("delete from share where shop_id = 1").contains("shares_add_up")
    expect refusal_of("update share set copies = 21 where shop_id = 1").contains("share_is_wanted")
    expect refusal_of("update share set copies = 11 where shop_id = 3").contains("order_is_met")
  })
}

test "the database refuses any change to a dispatch once a copy has been delivered" {
  with_three_shops((a, b, _) => {
    _ = order(b, boxing_day, 0)
    expect dispatch(boxing_day).status() == 200 and new_shop("D") == 4
    for issue in [boxing_day, last_saturday] { expect deliver(a, issue, 1).status() == 204 }

    expect refusal_of("update dispatch set print_run = 99").contains("dispatch_is_final")
    expect refusal_of("update share set basis = 'sales'").contains("share_is_final")
    expect refusal_of("delete from share where copies = 0").contains("share_is_kept")
    expect refusal_of("with gone as (delete from share) delete from dispatch").contains("_is_kept")
    expect refusal_of("insert into share values ('2026-12-26', 4, 'shut', 0, 0)")
      .contains("share_precedes_delivery")
    expect refusal_of("insert into dispatch values ('2027-01-02', 0, 0, 0)")
      .contains("dispatch_precedes_delivery")
  })
}

test "the database refuses an order once its issue has been dispatched and delivered" {
  with_three_shops((a, _, _) => {
    expect order(a, boxing_day, 5).status() == 200 and dispatch(boxing_day).status() == 200
    expect deliver(a, boxing_day, 1).status() == 204
    expect refusal_of("update firm_order set copies = 6").contains("order_is_replaced_in_time")
    expect refusal_of("insert into firm_order values (2, '2026-12-26', 6)")
      .contains("order_is_placed_in_time")
  })
}
