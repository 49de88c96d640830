# Reviews

## 2027-01-08, of commit 7b7ab8f

**No bug found.** I ran the built server on Postgres, and tried these:
- Odd input: prices with three decimals, years 0 to 10000, a date given twice in a bundle, misspelled fields, NUL in a name, huge ids and made-up page cursors. Each was refused or handled rightly, with no 500.
- No token, a wrong one, another shop's seller, and an `Idempotency-Key` reused with another body, shop or account. Of 1,000 writes by one seller over 16 connections, exactly 120 got in.
- 46 days of random orders, shut days, dispatches and deliveries, with 16 bundles, corrections, counts, transfers and closings racing on each day. Plans, shares, credits, quantities and the sum of each shop's bills agreed with a model of my own.
- Killing one of two copies four times, while weeks closed and 2,000 bundles were retried with keys. Each bundle was credited once, and each shop got one bill.
- 2,000 shops with two years of daily history, loaded by SQL. A dispatch took 3 s, a page of the plan 0.14 s, a bundle of 366 issues 0.5 s, and closing a week for every shop about 25 s.

### For the owner to decide
I saw each of these, and each could hurt a user. None breaks a written rule.

1. **At that size, a dispatch can take half a minute and then get 503.** I dispatched two issues at once, while one bundle a second arrived. Each took 16 to 28 s in place of 3, and in 3 runs of 7 one got 503, "it can't be done now". A single dispatch sent as the weeks closed by themselves took 24 s in two runs, and got 503 after 30 s in a third, where bundles were arriving too. Weeks close at 00:00 UTC on Wednesday, when a morning paper may be dispatching. Sent again by itself, the dispatch worked, so I don't count this as a bug. Is that wait acceptable?
2. **A seller can erase a declaration that the depot has caught out** (the open question in NOTES.md). Declare 16, have 6 counted, and correct it to 6: the bundle now shows 6 and 6, and the 16 is kept nowhere. Such a correction can also move a quantity, which NOTES.md doesn't say. With 20 delivered, 6 declared and none counted, correcting to 0 raised it from 20 to 24. Should a counted bundle be correctable?
3. **A seller can raise an old, uncounted bundle to everything that was delivered.** With 20 delivered, 2 declared and the week billed, a correction to 20 was credited in full. The depot may no longer have that bundle to count, and the first figure is gone from it. Should earlier declarations be kept?
4. **Without a dispatch, a short delivery does lower the quantity.** A shop at 20 that got 2 and returned 1 fell to 11. The ticket on dispatches asked for that, but rule 11 in NOTES.md reads as if it never happens. Once a copy is delivered, it's too late to dispatch that issue and protect the shop.
5. **One mistyped date from a driver blocks that issue's dispatch for every shop, for good.** On January 8, a delivery of January 16 was accepted and then set to 0. Dispatching the 16th got 409, as that ticket asked. Should a delivery that's days ahead of its issue be refused?
