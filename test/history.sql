-- Fills an empty database with :shops shops, and two years of issues before :today, on the
-- :weekdays days of the week that begin with tomorrow's. Each shop had a share and a delivery of 20
-- of each, and returned 2 in that week's bundle. The last week that was due is still open, and so
-- are those after it, but none is set to close yet.
set timezone = 'UTC';

-- At least two years, whether or not they have a leap day.
select 2 * 366 as days_of_history \gset

-- A week is due to close on the Wednesday after it, which is this many days after its Monday.
\set days_until_due 9

begin;

-- Checking row by row would take hours, so the keys and rules apply only to later writes.
create temp table foreign_key on commit drop as
  select conrelid::regclass as owner, conname, pg_get_constraintdef(oid) as definition
  from pg_constraint where contype = 'f' and connamespace = current_schema()::regnamespace;
select format('alter table %s drop constraint %I', owner, conname) from foreign_key \gexec
select distinct format('alter table %s disable trigger user', owner) from foreign_key \gexec

select date_trunc('week', :'today'::date - :days_until_due)::date as first_open_week \gset

-- This is a week later than that one was due, so it's still to come. large_paper.py takes the week
-- off again when it wants the closing to start.
select :'first_open_week'::date + :days_until_due + 7 as next_closing \gset

insert into shop (name, starting_copies, bill_closes_at)
select 'Shop ' || number, 20, :'next_closing'::date from generate_series(1, :shops) number;

insert into issue (date, price, was_delivered)
select :'today'::date - ago, 0.80, true from generate_series(:days_of_history, 1, -1) ago
-- The issue is `ago + 1` days before tomorrow, so this is how far its weekday is after tomorrow's.
where (7 - (ago + 1) % 7) % 7 < :weekdays;

insert into dispatch (issue, print_run, wanted, allotted)
select date, 20 * :shops, 20 * :shops, 20 * :shops from issue;

-- Adding a week at a time lays the rows out as a real paper's are, and keeps each sort small.
create procedure pg_temp.add_week(monday date, due date, is_closed boolean) language sql as $$
  with sale as (
    select shop.id as shop_id, date as issue from issue, shop
    where date between monday and monday + 6 order by date, shop.id
  ), shares as (
    insert into share (issue, shop_id, basis, wanted, copies)
    select issue, shop_id, 'sales', 20, 20 from sale
  ), stocks as (
    insert into stock (shop_id, issue, delivered, transferred, returned, is_billed)
    select shop_id, issue, 20, 0, 2, is_closed from sale
  ), bundles as (
    insert into bundle (shop_id, declared_at) select id, monday from shop returning id, shop_id
  ), bundle_lines as (
    insert into bundle_line (bundle_id, shop_id, issue, copies)
    select id, shop_id, issue, 2 from bundles join sale using (shop_id) order by id, issue
  ), bills as (
    insert into bill (shop_id, week, closed_at, line_count, total)
    select shop_id, monday, due, count(*), 14.40 * count(*) from sale
    where is_closed group by shop_id
  )
  insert into bill_line (shop_id, week, issue, price, charged, credited, amount)
  select shop_id, monday, issue, 0.80, 20, 2, 14.40 from sale
  where is_closed order by shop_id, issue
$$;

select format(
  'call pg_temp.add_week(%L, %L, %L)',
  monday, monday + :days_until_due, monday < :'first_open_week')
from (select distinct date_trunc('week', date)::date as monday from issue) week
order by monday \gexec

select distinct format('alter table %s enable trigger user', owner) from foreign_key \gexec
select format('alter table %s add constraint %I %s not valid', owner, conname, definition)
from foreign_key \gexec
commit;
vacuum analyze shop, issue, dispatch, share, stock, bundle, bundle_line, bill, bill_line;
