# Unsold Newspaper Credits

A newspaper's circulation service, as an HTTP API on Postgres. Drivers record deliveries and transfers, sellers declare bundles of unsold copies and can correct them, and the depot counts some of them. The service credits returns by issue, closes each shop's weekly bill, and recommends its deliveries by weekday. The office dispatches each issue, which shares out its print run by those quantities, shut days and firm orders. NOTES.md has the rules.

## Running it

    stet build
    export ADMIN_TOKEN=$(openssl rand -hex 16)
    kit/bin/with-database tmp/main &

That serves http://127.0.0.1:8080 on a development database, and needs Postgres 14 or later to be installed. For a database of your own, set `DATABASE_URL` and run `tmp/main`, which creates its tables. `HOST` and `PORT` change the address, and `HOSTS` lists the names that it answers to. Several copies can share a database.

`ADMIN_TOKEN` signs in the office. This supplies 20 copies, has 6 declared and 5 counted, and bills 12.00 for the other 15:

    api() { curl -s -X "$1" "127.0.0.1:8080$2" -H "Authorization: Bearer $ADMIN_TOKEN" ${3:+--json} ${3:+"$3"}; echo; }
    api POST /shops '{"name": "Station kiosk", "starting_copies": 20}'
    api PUT /issues/2026-12-26 '{"price": 0.80}'
    api PUT /shops/1/deliveries/2026-12-26 '{"copies": 20}'
    api POST /shops/1/bundles '{"declared": {"2026-12-26": 6}}'
    api PUT /shops/1/bundles/1/count '{"counted": {"2026-12-26": 5}}'
    api POST /shops/1/bills '{"week": "2026-12-21"}'
    api GET /shops/1/recommendations

## Routes

An account's role is `seller`, `driver`, `depot` or `office`. The office may use every route, and a seller reaches only their own shop.

| Route | Who | What it takes or gives |
|-|-|-|
| `POST /accounts` | office | `{name, role}`, and a seller's `shop_id` |
| `GET /accounts` | office | |
| `POST /accounts/:id/token` | office | A new bearer token, which ends the last one. The admin's is replaced only by changing `ADMIN_TOKEN` |
| `POST /shops` | office | `{name, starting_copies}` |
| `GET /shops`, `GET /shops/:shop` | all | |
| `PUT /shops/:shop/shut-days` | seller | `{weekdays: ["sunday"], periods: [{from, to}]}`, replacing what was there. Up to 50 periods, and a null `to` is for good |
| `GET /shops/:shop/shut-days` | all | |
| `PUT /shops/:shop/orders/:date`, `DELETE` | office | `{copies}` as a firm order, replacing any earlier one. The issue needn't exist yet |
| `GET /shops/:shop/orders` | all | `{date, copies}`, earliest first |
| `PUT /issues/:date` | office | `{price}` that shops pay for a copy |
| `GET /issues` | all | |
| `PUT /shops/:shop/deliveries/:issue` | driver | `{copies}` in all, replacing any earlier figure. 0 is a missed delivery. Any more, of an issue dated after tomorrow in UTC, gets 400 `future_issue` |
| `POST /shops/:shop/transfers` | driver | `{to_shop_id, issue, copies}` |
| `GET /shops/:shop/transfers` | seller, driver | Both in and out |
| `POST /shops/:shop/bundles` | seller, depot | `{declared: {date: copies}}`. 0 declares a sellout |
| `PUT /shops/:shop/bundles/:id` | seller, depot | `{declared: {date: copies}}`, replacing the whole declaration, and sets `corrected_at`. Gets 409 `already_counted` after a count, and `too_many_corrections` if it would add an 11th to `earlier` |
| `PUT /shops/:shop/bundles/:id/count` | depot | `{counted: {date: copies}}` for the whole bundle |
| `GET /shops/:shop/bundles`, `…/bundles/:id` | seller, depot | The list has each bundle's times. One bundle also has what was `declared` and `counted`, and `earlier`: each declaration that a correction replaced, as `{declared, replaced_at}`, oldest first |
| `GET /shops/:shop/issues` | seller | Copies delivered, received, returned, credited and sold |
| `POST /shops/:shop/bills` | office | `{week}`, a Monday. Closes a finished week without waiting for Wednesday |
| `GET /shops/:shop/bills`, `…/bills/:week` | seller | A line for each issue. A negative total is owed to the shop |
| `GET /shops/:shop/recommendations` | all | Copies for each weekday |
| `GET /delivery-plans/:date` | all | Each shop's `copies` on that day, and their `basis`: `order`, `shut` or `sales` |
| `PUT /dispatches/:issue` | office | `{print_run}`, up to 10,000,000, or `{}` for all that's wanted. Fixes that day's plan, and can be repeated until a copy is delivered |
| `GET /dispatches/:issue` | driver, depot | `{issue, print_run, wanted, allotted, spare}` |
| `GET /dispatches/:issue/shortfalls` | driver, depot | `{shop_id, name, copies, delivered}` for each shop that was delivered less than its share |

An issue can be dispatched afresh until a copy of it is recorded as delivered. A firm order that's placed after a dispatch is met only if the issue is dispatched again. After that first copy, a dispatch gets 409 `already_delivered`, and so does an order if the issue has been dispatched. That's for good, even if the delivery was a mistake and is then set to 0, so dispatch an issue before the drivers set out.

Send an `Idempotency-Key` header with a bundle or a transfer, so that a retry within a day isn't recorded twice, and with a correction, so that a late retry can't undo a newer one. A list gives up to 100 `items`, and a `next` to pass as `?after=`. A refusal has an `error`, and may have a `code`. A shop's number of copies or a price can be up to 100,000, and a bundle can mix up to 366 issues. A shop can declare an issue in up to 100 bundles, each counting once however often it's corrected, even if the issue is now only in its `earlier`. After that, only the depot's count or a correction of one of those can add to it.

Each copy of the server lets a seller have 4 requests under way at a time, reads included, and send 120 writes in a burst and then one every 5 seconds. Beyond either limit it answers 429, and saves nothing.

## How long a dispatch takes

A dispatch reads every shop's history for that weekday, so its time grows with the shops and the years. It's allowed 10 minutes, and no other request makes it start again. `slow/large_paper.sh` measured these, with a share, a delivery, a return and a bill for each shop's every daily issue of two years. It ran two copies of the server and an untuned Postgres 15 on four shared cores, where times vary by a factor of two.

| Shops | Alone | Two at once, amid a bundle a second | The same, during Wednesday's closing |
|-|-|-|-|
| 2,000 | 2 s | 1 to 2 s | 3 s |
| 13,000 | 9 s | 5 to 10 s | 8 to 9 s |

## What's proved, and what isn't

**Proved,** of the calculations:
- A shop's credit for an issue is the lesser of what it sent back and what it received after transfers. It can't pass on more than it had.
- With its earlier bills, an issue's line on a bill charges a shop for exactly the copies that it sold. It's never left credited for more copies than it was charged for.
- Once a bundle is counted, it adds just what was counted to each issue's returns.
- After a declaration is corrected, the returns are what they'd be had the bundle been declared that way at first.
- A weekday's quantity follows the rule in NOTES.md, from that weekday's issues alone.
- The quantity is more than the shop sold of that weekday's latest issue, if it had any copies. That leaves out an issue whose returns are still awaited, or that was dispatched as `shut` or `order`.
- A missed delivery, a sellout or a delivery below the shop's share never leaves a quantity lower than it would be without that day. Only a dispatch gives a share, so without one a small delivery can lower the quantity.
- A day that was dispatched as `shut` or `order` changes no quantity.
- A shop wants its firm order if it has one. Otherwise it wants nothing on a day when it's shut, and its quantity on any other.
- A print run is refused exactly when the firm orders exceed it. Otherwise each shop gets one share, and they add up to the lesser of the print run and all that's wanted. No share is more than its shop wants, and every firm order is met.
- If the print run is short, the shops without an order split what the orders leave, in proportion to what they want, rounded down. The copies left over go one each to the largest fractions, and on a tie to the lower shop id.
- A week may close exactly when its Sunday is over and it's later than the last one closed.
- Every week, from the one in which a shop was added, is due to close at the start of the following Wednesday. It's never refused then as unfinished.

Each proof says that a calculation's answer is right for the figures that it's given. Finding those figures isn't proved, such as what earlier bills said, which days were declared sold out, and the order of a shop's issues. Nor is saving the answer, or that a route or the closing job uses the calculation.

**Checked by the database** at each commit:
- A closed bill never changes, and adds up. Each line is at its issue's price, which can't change once it's charged.
- Up to any one of its bills, a shop has been credited for no more copies of an issue than it has been charged for.
- A new line never leaves a shop charged for more copies than it has received. A late record can lower what it received or returned, and the next bill then takes back the difference.
- A shop's totals agree with its transfers and bundles, and with its bills for each issue that has nothing left to bill.
- A dispatch's shares add up to the lesser of its print run and what was wanted. None is more than was wanted, and one that's marked `order` is met in full.
- Once a copy of an issue has been recorded as delivered, its dispatch and shares can't be added to, changed or removed. If it has a dispatch, no order for it can then be placed or replaced.
- A line of a declaration can't be changed, and is removed only if its bundle has the same line in `earlier`. Nothing in `earlier` is changed or removed.
- No new bundle or correction declares an issue that 100 of its shop's other bundles declare or have in `earlier`, and the admin has no stored token.

**Only tested:**
- Reading the right rows and saving the answers, which week an issue is billed in, and the closing job. Random sequences of requests and passing days are run against a plain model, which checks each bill's lines, each issue's figures, the weekday quantities, the delivery plans, and each dispatch's totals and shortfalls.
- That credits and quantities follow a correction, which the model checks too, and that a refused correction changes nothing. That a counted bundle can't be corrected, and that `earlier` shows every declaration in order.
- Who may do what, and that nothing a seller is sent depends on another shop's figures, apart from their share of a short print run.
- That a dispatch takes in the oldest issues, and finishes at its first try amid other work. That a delivery which is dated too far ahead is refused, and that an order which is accepted can still be met.
- Races, retries and crashes, that writes which arrive at once don't deadlock, and that generated requests get no 500.
- That the issues which were delivered before there were dispatches are found on upgrading.
- The limits on a seller's requests, and that a flood of them doesn't hold up another shop's delivery.
