// The tables, and the rules that the database keeps whichever route or job writes to them.
import server/db
import server/idempotency_sql

pub type Migrations {}

// At startup the server runs any of these that it hasn't run before. To change a table, add a step
// at the end, and never edit one that has run.
pub Migrations is db.Schema {
  steps = [
    // Another app has another id, so neither starts on the other's database.
    db.app_id("2f88bf354669b117"),
    idempotency_sql.create_table,
    db.step(
      "create_account",
      """
        create table account (
          id bigserial primary key,
          name text not null,
          role text not null,
          token_hash bytea unique);
        insert into account (name, role) values ('admin', 'office')
        """,
    ),
    db.step(
      "create_shop",
      """
        create table shop (
          id bigserial primary key,
          name text not null,
          starting_copies bigint not null check (starting_copies >= 0));
        alter table account
          add column shop_id bigint references shop,
          add constraint seller_has_shop check ((role = 'seller') = (shop_id is not null))
        """,
    ),
    db.step(
      "create_issue",
      """
        create table issue (
          date date primary key,
          price numeric(8, 2) not null check (price >= 0))
        """,
    ),
  ]
}
