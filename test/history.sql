-- Fills an empty database with :shops shops, and two years of issues before :today, on the
-- :weekdays days of the week that begin with tomorrow's. Each shop had a share and a delivery of 20
-- of each, and returned 2 in that week's bundle. The last week that was due is still open,
-- and so are those after it, but none is set to close yet.
set timezone = 'UTC';
begin;

-- Checking row by row would take hours. The foreign keys are checked as they're put back.
create temp table foreign_key on commit drop as
  select conrelid::regclass as owner, conname, pg_get_constraintdef(oid) as definition
  from pg_constraint where contype = 'f' and connamespace = current_schema()::regnamespace;
select format('alter table %s drop constraint %I', owner, conname) from foreign_key \gexec
select distinct format('alter table %s disable trigger user', owner) from foreign_key \gexec

select date_trunc('week', :'today'::date - 9)::date as first_open_week \gset

insert into shop (name, starting_copies, bill_closes_at)
select 'Shop ' || number, 20, :'first_open_week'::date + 16 from generate_series(1, :shops) number;

insert into issue (date, price, was_delivered)
select :'today'::date - ago, 0.80, true from generate_series(732, 1, -1) ago
where (734 - ago) % 7 < :weekdays;

create temp view sale as
  select shop.id as shop_id, date as issue, date_trunc('week', date)::date as week
  from issue, shop order by date, shop.id;

insert into dispatch (issue, print_run, wanted, allotted)
select date, 20 * :shops, 20 * :shops, 20 * :shops from issue;
insert into share (issue, shop_id, basis, wanted, copies)
select issue, shop_id, 'sales', 20, 20 from sale;
insert into stock (shop_id, issue, delivered, transferred, returned, is_billed)
select shop_id, issue, 20, 0, 2, week < :'first_open_week' from sale;

insert into bundle (shop_id, declared_at)
select shop_id, week from sale group by week, shop_id order by week, shop_id;
insert into bundle_line (bundle_id, shop_id, issue, copies)
select id, shop_id, date, 2 from bundle join issue on date_trunc('week', date) = declared_at
order by id, date;

insert into bill (shop_id, week, closed_at, line_count, total)
select shop_id, week, week + 9, count(*), 14.40 * count(*) from sale
where week < :'first_open_week' group by week, shop_id;
insert into bill_line (shop_id, week, issue, price, charged, credited, amount)
select shop_id, week, issue, 0.80, 20, 2, 14.40 from sale where week < :'first_open_week';

select distinct format('alter table %s enable trigger user', owner) from foreign_key \gexec
select format('alter table %s add constraint %I %s', owner, conname, definition)
from foreign_key \gexec
commit;
vacuum analyze shop, issue, dispatch, share, stock, bundle, bundle_line, bill, bill_line;
