// The tables, and the rules that the database keeps whichever route or job writes to them.
import server/db
import server/db_rules
import server/idempotency_sql
import server/jobs_sql

pub type Migrations {}

// These are part of the steps that use them, so they mustn't be edited either.
const new_is_undelivered: Literal = "(select not was_delivered from issue where date = new.issue)"
const old_is_undelivered: Literal = "(select not was_delivered from issue where date = old.issue)"

const new_order_is_in_time: Literal = """
  not exists (select 1 from dispatch where issue = new.date)
    or not exists (select 1 from issue where date = new.date and was_delivered)
  """

// At startup the server runs any of these that it hasn't run before. To change a table, add a step
// at the end, and never edit one that has run.
pub Migrations is db.Schema {
  steps = [
    // Another app has another id, so neither starts on the other's database.
    db.app_id("2f88bf354669b117"),
    idempotency_sql.create_table,
    db.step(
      "create_account",
      """
        create table account (
          id bigserial primary key,
          name text not null,
          role text not null,
          token_hash bytea unique);
        insert into account (name, role) values ('admin', 'office')
        """,
    ),
    db.step(
      "create_shop",
      """
        create table shop (
          id bigserial primary key,
          name text not null,
          starting_copies bigint not null check (starting_copies >= 0));
        alter table account
          add column shop_id bigint references shop,
          add constraint seller_has_shop check ((role = 'seller') = (shop_id is not null))
        """,
    ),
    db.step(
      "create_issue",
      """
        create table issue (
          date date primary key,
          price numeric(8, 2) not null check (price >= 0))
        """,
    ),
    db.step(
      "create_stock",
      """
        create table stock (
          shop_id bigint not null references shop,
          issue date not null references issue,
          delivered bigint not null check (delivered >= 0),
          transferred bigint not null,
          returned bigint not null check (returned >= 0),
          primary key (shop_id, issue),
          constraint had_what_it_passed_on check (delivered + transferred >= 0));
        create index stock_by_issue on stock (issue)
        """,
    ),
    db_rules.on_update(
      "charged_price_is_final",
      "issue",
      """
        new.price = old.price
          or not exists (select 1 from stock where stock.issue = new.date and delivered > 0)
        """,
      message: "Copies of that issue have been charged, so its price can't change.",
    ),
    db.step(
      "create_transfer",
      """
        create table transfer (
          id bigserial primary key,
          issue date not null,
          from_shop_id bigint not null,
          to_shop_id bigint not null check (to_shop_id <> from_shop_id),
          copies bigint not null check (copies > 0),
          foreign key (from_shop_id, issue) references stock,
          foreign key (to_shop_id, issue) references stock);
        create index transfer_out on transfer (from_shop_id, issue);
        create index transfer_in on transfer (to_shop_id, issue)
        """,
    ),
    db_rules.always(
      "transfers_add_up",
      "stock",
      """
        transferred =
          (select coalesce(sum(copies), 0) from transfer
            where to_shop_id = stock.shop_id and issue = stock.issue)
          - (select coalesce(sum(copies), 0) from transfer
            where from_shop_id = stock.shop_id and issue = stock.issue)
        """,
    ),
    db.step(
      "create_bundle",
      """
        create table bundle (
          id bigserial primary key,
          shop_id bigint not null references shop,
          declared_at timestamptz not null,
          unique (shop_id, id));
        create table bundle_line (
          bundle_id bigint not null,
          shop_id bigint not null,
          issue date not null,
          copies bigint not null check (copies >= 0),
          primary key (bundle_id, issue),
          foreign key (shop_id, bundle_id) references bundle (shop_id, id),
          foreign key (shop_id, issue) references stock);
        create index bundle_line_by_stock on bundle_line (shop_id, issue)
        """,
    ),
    db.step(
      "count_bundles",
      """
        alter table bundle add column counted_at timestamptz;
        alter table bundle_line
          add column source text not null default 'declared'
            check (source in ('declared', 'counted')),
          drop constraint bundle_line_pkey,
          add primary key (bundle_id, source, issue)
        """,
    ),
    db_rules.always(
      "returns_follow_the_count",
      "stock",
      """
        returned = (
          select coalesce(sum(bundle_line.copies), 0)
          from bundle_line join bundle on bundle.id = bundle_line.bundle_id
          where bundle_line.shop_id = stock.shop_id and bundle_line.issue = stock.issue
            and (bundle_line.source = 'counted') = (bundle.counted_at is not null))
        """,
    ),
    db.step(
      "create_bill",
      """
        alter table issue add unique (date, price);
        alter table stock add column is_billed boolean not null default false;
        create index unbilled_stock on stock (shop_id, issue) where not is_billed;
        create table bill (
          shop_id bigint not null references shop,
          week date not null check (extract(isodow from week) = 1),
          closed_at timestamptz not null,
          line_count bigint not null,
          total numeric(18, 2) not null,
          primary key (shop_id, week));
        create table bill_line (
          shop_id bigint not null,
          week date not null,
          issue date not null,
          price numeric(8, 2) not null,
          charged bigint not null,
          credited bigint not null,
          amount numeric(18, 2) not null check (amount = price * (charged - credited)),
          primary key (shop_id, week, issue),
          foreign key (shop_id, week) references bill,
          foreign key (shop_id, issue) references stock,
          constraint at_the_issue_price foreign key (issue, price) references issue (date, price));
        create index bill_line_by_stock on bill_line (shop_id, issue)
        """,
    ),
    db_rules.on_update("bill_is_final", "bill", "false"),
    db_rules.on_delete("bill_is_kept", "bill", "false"),
    db_rules.on_update("bill_line_is_final", "bill_line", "false"),
    db_rules.on_delete("bill_line_is_kept", "bill_line", "false"),
    // With the count, not even a line that comes to nothing can be added later.
    db_rules.always(
      "bill_adds_up",
      "bill",
      """
        line_count =
            (select count(*) from bill_line where shop_id = bill.shop_id and week = bill.week)
          and total = (select coalesce(sum(amount), 0) from bill_line
            where shop_id = bill.shop_id and week = bill.week)
        """,
    ),
    db_rules.always(
      "billed_stock_is_on_bills",
      "stock",
      """
        not is_billed or (
          delivered + transferred = (
            select coalesce(sum(charged), 0) from bill_line
            where shop_id = stock.shop_id and issue = stock.issue)
          and least(returned, delivered + transferred) = (
            select coalesce(sum(credited), 0) from bill_line
            where shop_id = stock.shop_id and issue = stock.issue))
        """,
    ),
    jobs_sql.create_calls_table,
    db.step(
      "schedule_bills",
      """
        alter table shop add column bill_closes_at timestamptz not null;
        create index shop_by_closing on shop (bill_closes_at, id)
        """,
    ),
    db.step(
      "index_weekdays",
      "create index stock_by_weekday on stock (shop_id, (extract(isodow from issue)::int), issue)",
    ),
    // These two hold whether or not the stock is marked as billed. They're on the lines, so that a
    // delivery or a return doesn't have to check them.
    db_rules.always(
      "credits_stay_within_charges",
      "bill_line",
      """
        (select sum(so_far.credited) between 0 and sum(so_far.charged) from bill_line so_far
          where so_far.shop_id = bill_line.shop_id and so_far.issue = bill_line.issue
            and so_far.week <= bill_line.week)
        """,
    ),
    // A late record may lower what was received, so this can only hold as a line is added.
    db_rules.on_insert(
      "charges_stay_within_stock",
      "bill_line",
      """
        (select sum(charged) from bill_line where shop_id = new.shop_id and issue = new.issue)
          <= (select delivered + transferred from stock
            where shop_id = new.shop_id and issue = new.issue)
        """,
    ),
    // Every bundle names an issue, so this bounds all that a seller can store, and the lines that
    // `returns_follow_the_count` has to add up.
    db_rules.on_insert(
      "declarations_are_limited",
      "bundle_line",
      """
        new.source = 'counted' or 100 >= (
          select count(*) from bundle_line
          where shop_id = new.shop_id and issue = new.issue and source = 'declared')
        """,
      message: "One of those issues has been declared in 100 of this shop's bundles already.",
    ),
    // A stored token would outlast a change of ADMIN_TOKEN.
    db.step(
      "admin_has_no_stored_token",
      """
        update account set token_hash = null where id = 1;
        alter table account
          add constraint admin_has_no_stored_token check (id <> 1 or token_hash is null)
        """,
    ),
    db.step(
      "create_calendar",
      """
        create table calendar (
          shop_id bigint primary key references shop,
          shut_days jsonb not null)
        """,
    ),
    db.step(
      "create_firm_order",
      """
        create table firm_order (
          shop_id bigint not null references shop,
          date date not null,
          copies bigint not null check (copies >= 0),
          primary key (shop_id, date))
        """,
    ),
    // A delivery can be corrected to 0, so the stock doesn't show whether an issue has gone out. A
    // trigger keeps this mark, so that it also covers an older copy of the server during a deploy.
    db.step(
      "create_delivered_mark",
      "alter table issue add column was_delivered boolean not null default false",
    ),
    db.step(
      "mark_new_deliveries",
      """
        create function mark_delivered() returns trigger language plpgsql as $$
          begin
            update issue set was_delivered = true where date = new.issue and not was_delivered;
            return null;
          end $$;
        create trigger mark_delivered after insert or update of delivered on stock
          for each row when (new.delivered > 0) execute function mark_delivered()
        """,
    ),
    // A bill or a transfer is the only trace of a delivery that was corrected to 0 before now.
    db.step(
      "mark_old_deliveries",
      """
        update issue set was_delivered = true
        where date in (
          select issue from stock where delivered > 0
          union select issue from bill_line
          union select issue from transfer)
        """,
    ),
    db_rules.on_update(
      "delivered_mark_is_final",
      "issue",
      "new.was_delivered >= old.was_delivered",
    ),
    db.step(
      "create_dispatch",
      """
        create table dispatch (
          issue date primary key references issue,
          print_run bigint not null,
          wanted bigint not null,
          allotted bigint not null,
          constraint allots_all_it_can check (allotted = least(print_run, wanted)));
        create table share (
          issue date not null references dispatch,
          shop_id bigint not null references shop,
          basis text not null check (basis in ('order', 'shut', 'sales')),
          wanted bigint not null,
          copies bigint not null,
          primary key (issue, shop_id),
          constraint share_is_wanted check (copies between 0 and wanted),
          constraint order_is_met check (basis <> 'order' or copies = wanted))
        """,
    ),
    db_rules.always(
      "shares_add_up",
      "dispatch",
      """
        allotted = (select coalesce(sum(copies), 0) from share where issue = dispatch.issue)
          and wanted = (select coalesce(sum(wanted), 0) from share where issue = dispatch.issue)
        """,
    ),
    db_rules.on_insert("dispatch_precedes_delivery", "dispatch", new_is_undelivered),
    db_rules.on_update("dispatch_is_final", "dispatch", old_is_undelivered),
    db_rules.on_delete("dispatch_is_kept", "dispatch", old_is_undelivered),
    db_rules.on_insert("share_precedes_delivery", "share", new_is_undelivered),
    db_rules.on_update("share_is_final", "share", "false"),
    db_rules.on_delete("share_is_kept", "share", old_is_undelivered),
    db.step("index_shares", "create index share_by_shop on share (shop_id, issue)"),
    db.step("correct_bundles", "alter table bundle add column corrected_at timestamptz"),
    // The lines of each declaration that a correction replaced. A bundle numbers those from 1.
    db.step(
      "create_earlier_line",
      """
        create table earlier_line (
          bundle_id bigint not null,
          shop_id bigint not null,
          number bigint not null check (number between 1 and 10),
          replaced_at timestamptz not null,
          issue date not null,
          copies bigint not null check (copies >= 0),
          primary key (bundle_id, number, issue),
          foreign key (shop_id, bundle_id) references bundle (shop_id, id));
        create index earlier_line_by_stock on earlier_line (shop_id, issue, bundle_id)
        """,
    ),
    db_rules.on_update("earlier_line_is_final", "earlier_line", "false"),
    db_rules.on_delete("earlier_line_is_kept", "earlier_line", "false"),
    db_rules.on_update("bundle_line_is_final", "bundle_line", "false"),
    db_rules.on_delete(
      "declaration_is_kept",
      "bundle_line",
      """
        old.source = 'counted' or exists (
          select 1 from earlier_line
          where shop_id = old.shop_id and issue = old.issue and bundle_id = old.bundle_id
            and copies = old.copies)
        """,
    ),
    // If a correction freed a bundle's place, a seller could store earlier lines without end.
    db_rules.on_insert(
      "bundles_of_an_issue_are_limited",
      "bundle_line",
      """
        new.source = 'counted' or 100 >= (
          select count(*) from (
            select bundle_id from bundle_line
            where shop_id = new.shop_id and issue = new.issue and source = 'declared'
            union
            select bundle_id from earlier_line
            where shop_id = new.shop_id and issue = new.issue) declaring)
        """,
      message: "One of those issues has been declared in 100 of this shop's bundles already.",
    ),
    db_rules.drop("declarations_are_limited"),
    db_rules.on_insert("order_is_placed_in_time", "firm_order", new_order_is_in_time),
    db_rules.on_update("order_is_replaced_in_time", "firm_order", new_order_is_in_time),
  ]
}
