# Reviews

## 2027-01-08, of commit 7b7ab8f

**No bug found.** I ran the built server on Postgres, and tried these:
- Odd input: prices with three decimals, years 0 to 10000, a date given twice in a bundle, misspelled fields, NUL in a name, huge ids and made-up page cursors. Each was refused or handled rightly, with no 500.
- No token, a wrong one, another shop's seller, and an `Idempotency-Key` reused with another body, shop or account. Of 1,000 writes by one seller over 16 connections, exactly 120 got in.
- 46 days of random orders, shut days, dispatches and deliveries, with 16 bundles, corrections, counts, transfers and closings racing on each day. Plans, shares, credits, quantities and the sum of each shop's bills agreed with a model of my own.
- Killing one of two copies four times, while weeks closed and 2,000 bundles were retried with keys. Each bundle was credited once, and each shop got one bill.
- 2,000 shops with two years of daily history, loaded by SQL. A dispatch took 3 s, a page of the plan 0.14 s, a bundle of 366 issues 0.5 s, and closing a week for every shop about 25 s.

### For the owner to decide
I saw each of these, and each could hurt a user. None breaks a written rule.

1. **At that size, a dispatch can take half a minute and then get 503.** I dispatched two issues at once, while one bundle a second arrived. Each took 16 to 28 s in place of 3, and in 3 runs of 7 one got 503, "it can't be done now". A single dispatch sent as the weeks closed by themselves took 24 s in two runs, and got 503 after 30 s in a third, where bundles were arriving too. Weeks close at 00:00 UTC on Wednesday, when a morning paper may be dispatching. Sent again by itself, the dispatch worked, so I don't count this as a bug. Is that wait acceptable?
2. **A seller can erase a declaration that the depot has caught out** (the open question in NOTES.md). Declare 16, have 6 counted, and correct it to 6: the bundle now shows 6 and 6, and the 16 is kept nowhere. Such a correction can also move a quantity, which NOTES.md doesn't say. With 20 delivered, 6 declared and none counted, correcting to 0 raised it from 20 to 24. Should a counted bundle be correctable?
3. **A seller can raise an old, uncounted bundle to everything that was delivered.** With 20 delivered, 2 declared and the week billed, a correction to 20 was credited in full. The depot may no longer have that bundle to count, and the first figure is gone from it. Should earlier declarations be kept?
4. **Without a dispatch, a short delivery does lower the quantity.** A shop at 20 that got 2 and returned 1 fell to 11. The ticket on dispatches asked for that, but rule 11 in NOTES.md reads as if it never happens. Once a copy is delivered, it's too late to dispatch that issue and protect the shop.
5. **One mistyped date from a driver blocks that issue's dispatch for every shop, for good.** On January 8, a delivery of January 16 was accepted and then set to 0. Dispatching the 16th got 409, as that ticket asked. Should a delivery that's days ahead of its issue be refused?

## 2027-01-08, a second review, of commit fb2a098

### One bug: a large paper can't dispatch at all once it has some history
- **Input:** 13,000 shops, each with two years of daily issues (2025-01-06 to 2027-01-07). Every day has a share and a delivery of 20, and every finished week has a bundle that returns 0 to 4 of each issue, and a closed bill. I loaded that by SQL and ran `vacuum analyze`. Then, with no other caller, `PUT /issues/2027-03-13` with `{"price": 1}`, and `PUT /dispatches/2027-03-13` with `{}`.
- **The right answer:** 200, with the shares fixed. That's a national paper of about 260,000 copies a day. README.md allows a print run of 10,000,000, and nothing limits the shops or the years. Only a dispatch shares out a short print run, and keeps a short delivery or a firm order from distorting a shop's quantity.
- **What it did:** 503, "it can't be done now", after 30 s, in 10 tries of 10, one of them with a `print_run`. Nothing was saved, and that day's plan could still be read. Unlike case 1 above, sending it again by itself doesn't help.

| Shops | History | A dispatch, with no other caller |
|-|-|-|
| 15,000 | none | 1 s |
| 2,000 | two years | 4 to 5 s |
| 10,000 | two years | 27 to 29 s, and 503 in 1 try of 4 |
| 13,000 | two years | always 503 |

So a paper that can dispatch on its first day loses that as its history grows. These times are of `stet run --release` with its development Postgres, on four shared cores. A faster machine would meet the limit later.

### Tried, with no bug found
- Paging a shop's orders, issues, transfers, bundles and bills past 100 items, and by 1 and 7, with dates from year 1 to 9999.
- A query string that contradicts the path, `..` in a path, empty and null bodies, repeated fields, exponents and half a surrogate pair. Repricing an issue after it's delivered, and after it's billed.
- A keyed correction or delivery replayed after a newer one, a key reused after a refusal, and 32 copies of one keyed transfer over 16 connections.
- 15,000 shops' deliveries and then their bundles, over 16, 64 and 200 connections. None of the 90,000 writes failed.
- One dispatch of 2,000 shops amid deliveries, bundles, corrections or reads of the plan. All succeeded, most in 4 to 7 s.
- Four overdue weeks closing for 60 shops, some already closed by hand, while bundles arrived and the database dropped every connection twice a second. Each bundle was credited once, no week was skipped, and the bills added up with what was still unbilled.

### For the owner to decide
I saw each of these. None breaks a written rule.

1. **A seller can take another shop's copies in a short print run, and then undo the figure that did it.** A and B each got 20 and declared 16, so a print run of 24 gave them 12 each. When A corrected its bundle to 0 before the dispatch, and back to 16 after it, A got 16 and B got 8. Both were still billed 3.20, and the bundle showed only a `corrected_at`. Should earlier declarations be kept?
2. **A firm order that comes too late is accepted with no warning.** Once the issue had been dispatched and a copy delivered, an order of 100 got 200 and was listed. The shop's share stayed 8, it wasn't among the shortfalls once it had those 8, and the issue couldn't be dispatched again. Should such an order be refused?
3. **One seller can slow everyone, within the limits.** While one sent 20 or 120 bundles of 366 issues at once, other shops' deliveries and reads took up to 7 s, for half a minute. Most of those bundles got 503, and one got 500 from the server's limit on processor time. Reads have no limit: while a seller read their quantities over 64 connections, a dispatch of 2,000 shops took 9 to 21 s. Should a seller be held to a few requests at a time?
