# Unsold Newspaper Credits

This is a newspaper's circulation service. Shops pay only for the papers that they sell, and send the rest back days later. The service credits those returns, closes each shop's weekly bill, and works out from its sales how many copies it should get next. It's an HTTP API that keeps its data in Postgres.

- An **issue** is one day's paper. It's known by its date, and has a price.
- A **bundle** is a parcel of unsold copies from one shop, and may mix several issues. The shop's seller *declares* what's in it, and can *correct* that declaration until the depot *counts* the bundle.
- A shop's **quantity** is the number of copies that the service recommends for it on a weekday. A **firm order** takes the place of that on one date.
- A **share** is the number of copies of an issue that's set aside for one shop.
- A **dispatch** is the office's division of an issue's print run into shares.
- A day's **plan** tells the drivers how many copies to leave at each shop. They record those deliveries, and any transfers of copies between shops.

NOTES.md has the rules that must always hold, and the details that this page leaves out.

## Running it

You need Stet, curl, and Postgres 14 or later. These commands build the server, start it on a development database in data/, and wait until it answers. `ADMIN_TOKEN` is the token with which the office signs in.

    stet build
    export ADMIN_TOKEN=$(openssl rand -hex 16)
    kit/bin/with-database tmp/main > server.log 2>&1 &
    curl -fs --retry 30 --retry-delay 1 --retry-connrefused 127.0.0.1:8080/healthz > /dev/null || cat server.log
    api() { curl -sS -X "$1" "127.0.0.1:8080$2" -H "Authorization: Bearer $ADMIN_TOKEN" ${3:+--json} ${3:+"$3"}; echo; }

The example below needs a new database, and shows the answers that matter as comments. Two shops want 30 copies of a Saturday's issue, but only 24 are printed, so the dispatch gives them 16 and 8.

    api POST /shops '{"name": "Kiosk", "starting_copies": 20}'
    api POST /shops '{"name": "Pier", "starting_copies": 10}'
    api PUT /issues/2026-12-26 '{"price": 0.80}'
    api PUT /dispatches/2026-12-26 '{"print_run": 24}'
    # {"issue":"2026-12-26","print_run":24,"wanted":30,"allotted":24,"spare":0}
    api GET /delivery-plans/2026-12-26
    # {"items":[{"shop_id":1,"name":"Kiosk","copies":16,"basis":"sales"},{"shop_id":2,"name":"Pier","copies":8,"basis":"sales"}]}

The kiosk gets its 16 and declares 6 unsold, but the depot counts 5. So it's billed 8.80 for the other 11, and its Saturday quantity falls from 20 to 16.

    api PUT /shops/1/deliveries/2026-12-26 '{"copies": 16}'
    api POST /shops/1/bundles '{"declared": {"2026-12-26": 6}}'
    api PUT /shops/1/bundles/1/count '{"counted": {"2026-12-26": 5}}'
    api POST /shops/1/bills '{"week": "2026-12-21"}'
    # {"week":"2026-12-21","closed_at":"…","total":8.80,"lines":[{"issue":"2026-12-26","price":0.80,"charged":16,"credited":5,"amount":8.80}]}
    api GET /shops/1/recommendations
    # {"monday":20,"tuesday":20,"wednesday":20,"thursday":20,"friday":20,"saturday":16,"sunday":20}

To stop the server and its database, run `kill $!`.

For a database of your own, set `DATABASE_URL` and run `tmp/main`, which creates its tables. Several copies of the server can share a database. `HOST` and `PORT` change the server's address, and `HOSTS` lists the names that it answers to.

## Routes

An account's role is `seller`, `driver`, `depot` or `office`. The office may use every route, and a seller reaches only their own shop.

| Route | Who | What it takes or gives |
|-|-|-|
| `POST /accounts` | office | `{name, role}`, and a seller's `shop_id` |
| `GET /accounts` | office | The accounts |
| `POST /accounts/:id/token` | office | A new bearer token |
| `POST /shops` | office | `{name, starting_copies}` |
| `GET /shops`, `GET /shops/:shop` | all | The shops, or one of them |
| `PUT /shops/:shop/shut-days` | seller | `{weekdays: ["sunday"], periods: [{from, to}]}` |
| `GET /shops/:shop/shut-days` | all | The days on which it's shut |
| `PUT /shops/:shop/orders/:date`, `DELETE` | office | `{copies}`, as a firm order |
| `GET /shops/:shop/orders` | all | Each `{date, copies}`, earliest first |
| `PUT /issues/:date` | office | `{price}` of a copy |
| `GET /issues` | all | Each `{date, price}`, newest first |
| `PUT /shops/:shop/deliveries/:issue` | driver | `{copies}` in all |
| `POST /shops/:shop/transfers` | driver | `{to_shop_id, issue, copies}` |
| `GET /shops/:shop/transfers` | seller, driver | Its transfers, both in and out |
| `POST /shops/:shop/bundles` | seller, depot | `{declared: {date: copies}}` |
| `PUT /shops/:shop/bundles/:id` | seller, depot | `{declared: {date: copies}}`, as a correction |
| `PUT /shops/:shop/bundles/:id/count` | depot | `{counted: {date: copies}}` |
| `GET /shops/:shop/bundles` | seller, depot | Each bundle's id and times |
| `GET /shops/:shop/bundles/:id` | seller, depot | Its times, `declared`, `earlier` and `counted` |
| `GET /shops/:shop/issues` | seller | Copies delivered, received, returned, credited and sold |
| `POST /shops/:shop/bills` | office | `{week}`, the Monday of a week to close |
| `GET /shops/:shop/bills`, `…/bills/:week` | seller | Each bill's total, or one bill with its lines |
| `GET /shops/:shop/recommendations` | all | Its quantity for each weekday |
| `GET /delivery-plans/:date` | all | Each shop's `copies`, and their `basis` |
| `PUT /dispatches/:issue` | office | `{print_run}`, or `{}` for all that's wanted |
| `GET /dispatches/:issue` | driver, depot | `{issue, print_run, wanted, allotted, spare}` |
| `GET /dispatches/:issue/shortfalls` | driver, depot | Each `{shop_id, name, copies, delivered}` |

A `PUT` replaces all that the last one sent. A list gives up to 100 `items`, and a `next` to pass as `?after=`. A refusal has an `error`, and may have a `code`.

Send an `Idempotency-Key` header with a bundle or a transfer, so that a retry within a day isn't recorded twice. Send one with a correction too, so that a late retry can't undo a newer one.

**Tokens.** A new token ends the account's last one. The admin's token is replaced only by changing `ADMIN_TOKEN`.

**Plans and dispatches.** In a plan, a shop's `basis` is `order` if it has a firm order, `shut` if it's shut that day, and otherwise `sales`. An order can be placed before its issue exists. A dispatch fixes that day's plan, and its shortfalls are the shops that were delivered less than their share.

An issue can be dispatched afresh until a copy of it is recorded as delivered. A firm order that's placed after a dispatch is met only if the issue is dispatched again. After that first copy, a dispatch gets 409 `already_delivered`, and so does an order if the issue has been dispatched. That's for good, even if the delivery was a mistake and is then set to 0, so dispatch an issue before the drivers set out.

**Deliveries.** A delivery of 0 is a missed one. Any more copies of an issue that's dated after tomorrow, in UTC, get 400 `future_issue`.

**Bundles.** Declaring 0 of an issue says that it sold out. A bundle's `earlier` has each declaration that a correction replaced, as `{declared, replaced_at}`, oldest first.

**Bills.** Each week closes by itself on the following Wednesday, which leaves time for the weekend's records, and the office can close a finished week sooner. A bill has a line for each issue, and a negative total is owed to the shop.

## Limits

- A shop's number of copies or a price can be up to 100,000, and a print run up to 10,000,000.
- A shop can have up to 50 shut periods.
- A bundle can mix up to 366 issues.
- A bundle keeps up to 10 declarations in `earlier`. A correction that would add another gets 409 `too_many_corrections`.
- A shop can declare an issue in up to 100 bundles. Each counts once however often it's corrected, even if the issue is now only in its `earlier`. After that, only the depot's count or a correction of one of those bundles can add to the issue's returns.
- Each copy of the server lets a seller have 4 requests under way at a time, reads included, and send 120 writes in a burst and then one every 5 seconds. Beyond either limit it answers 429, and saves nothing.

## How long a dispatch takes

A dispatch reads every shop's history for that weekday, so its time grows with the shops and the years. It's allowed 10 minutes, and no other request makes it start again. `slow/large_paper.sh` measured these, with a share, a delivery, a return and a bill for each shop's every daily issue of two years. It ran two copies of the server and an untuned Postgres 15 on four shared cores, where times vary by a factor of two.

| Shops | Alone | Two at once, amid a bundle a second | The same, during Wednesday's closing |
|-|-|-|-|
| 2,000 | 2 s | 1 to 2 s | 3 s |
| 13,000 | 9 s | 5 to 10 s | 8 to 9 s |

## What's proved, and what isn't

**These are proved** of the calculations:
- A shop's credit for an issue is the lesser of what it sent back and what it received after transfers. It can't pass on more than it had.
- With its earlier bills, an issue's line on a bill charges a shop for exactly the copies that it sold. It's never left credited for more copies than it was charged for.
- Once a bundle is counted, it adds just what was counted to each issue's returns.
- After a declaration is corrected, the returns are what they'd be had the bundle been declared that way at first.
- A weekday's quantity follows the rule in NOTES.md, from that weekday's issues alone.
- The quantity is more than the shop sold of that weekday's latest issue, if it had any copies. That leaves out an issue whose returns are still awaited, or that was dispatched as `shut` or `order`.
- A missed delivery, a sellout or a delivery below the shop's share never leaves a quantity lower than it would be without that day. Only a dispatch gives a share, so without one a small delivery can lower the quantity.
- A day that was dispatched as `shut` or `order` changes no quantity.
- A shop wants its firm order if it has one. Otherwise it wants nothing on a day when it's shut, and its quantity on any other.
- A print run is refused exactly when the firm orders exceed it. Otherwise each shop gets one share, and they add up to the lesser of the print run and all that's wanted. No share is more than its shop wants, and every firm order is met.
- If the print run is short, the shops without an order split what the orders leave, in proportion to what they want, rounded down. The copies left over go one each to the largest fractions, and on a tie to the lower shop id.
- A week may close exactly when its Sunday is over and it's later than the last one closed.
- Every week, from the one in which a shop was added, is due to close at the start of the following Wednesday. It's never refused then as unfinished.

Each proof says that a calculation's answer is right for the figures that it's given. Finding those figures isn't proved, such as what earlier bills said, which days were declared sold out, and the order of a shop's issues. Nor is saving the answer, or that a route or the closing job uses the calculation.

**The database checks these** at each commit:
- A closed bill never changes, and adds up. Each line is at its issue's price, which can't change once it's charged.
- Up to any one of its bills, a shop has been credited for no more copies of an issue than it has been charged for.
- A new line never leaves a shop charged for more copies than it has received. A late record can lower what it received or returned, and the next bill then takes back the difference.
- A shop's totals agree with its transfers and bundles, and with its bills for each issue that has nothing left to bill.
- A dispatch's shares add up to the lesser of its print run and what was wanted. None is more than was wanted, and one that's marked `order` is met in full.
- Once a copy of an issue has been recorded as delivered, its dispatch and shares can't be added to, changed or removed. If it has a dispatch, no order for it can then be placed or replaced.
- A line of a declaration can't be changed, and is removed only if its bundle has the same line in `earlier`. Nothing in `earlier` is changed or removed.
- No new bundle or correction declares an issue that 100 of its shop's other bundles declare or have in `earlier`, and the admin has no stored token.

**These are only tested:**
- The server reads the right rows and saves the answers, bills each issue in the right week, and closes weeks on time. To test that, random sequences of requests and passing days are run against a plain model. It checks each bill's lines, each issue's figures, the quantities, the plans, and each dispatch's totals and shortfalls.
- Credits and quantities follow a correction, which the model checks too. A refused correction changes nothing, a counted bundle can't be corrected, and `earlier` shows every declaration in order.
- When a bundle or a dispatch could be refused for several reasons, the same one always wins.
- Each role can do only its own work. Nothing that a seller is sent depends on another shop's figures, apart from their share of a short print run.
- A dispatch takes in the oldest issues, and finishes at its first try amid other work. A delivery that's dated too far ahead is refused, and an order that's accepted can still be met.
- Races, retries and crashes lose nothing and record nothing twice. Writes that arrive at once don't deadlock, and generated requests get no 500.
- An upgrade finds the issues that were delivered before there were dispatches.
- A seller is held to the limits on requests, and a flood of them doesn't hold up another shop's delivery.

`stet prove` checks the proofs, and `stet test --scripts` runs the tests.
