# Notes

## Rules that must always hold
1. A shop is never credited for more copies of an issue than it ended up receiving.
2. A copy is credited at the price that was charged for it.
3. A closed bill never changes.
4. A shop's bills add up to the copies that it sold: nothing is billed twice, and nothing that's reported late is lost.
5. Where the depot's count contradicts a declaration, the count stands. A bundle that's been counted can't be corrected.
6. After a correction, however often it's sent, a shop's returns, credits and quantities are what they'd be if the bundle had been declared that way in the first place.
7. Whatever a bundle declares stays visible to its seller, the depot and the office. What a correction replaced before there was an `earlier` is gone.
8. A sellout, a missed delivery or a short delivery never lowers a shop's recommended quantity. A delivery is short only when it's below the share that a dispatch gave the shop, so any other small delivery can lower it.
9. A dispatch's shares add up to exactly the lesser of the print run and all that's wanted. No shop's share is more than it wants, and every firm order is met.
10. A dispatch's shares go by all that was recorded before it was asked for, however old the issue. What's recorded while it's running may or may not count.
11. Once a copy of an issue has been delivered, its dispatch never changes.
12. A seller sees, declares, corrects bundles and sets shut days for their own shop alone. They see their own share of a dispatch, although it depends on other shops, but never its totals.
13. An account has at most one token that works.
14. A refused request changes no record.

## Other rules

### Bundles and returns
- There's no deadline for returns. A copy is credited however late it comes back.
- A return of more than was received is accepted, and the excess is credited if a delivery or a transfer turns up to cover it.
- A bundle is credited as declared until it's counted. An issue that the count leaves out gets nothing, and the latest count stands.
- An issue that a correction leaves out is no longer declared in that bundle, even as a sellout. It stays in the shop's list of issues, with figures of 0 if the shop never had it.
- Every correction that's accepted sets `corrected_at`, even one that declares the same, and so adds nothing to `earlier`. The order of the issues makes no difference, but a 0 that's added or left out does.
- A declaration, a correction or a count is refused whole, for the first of these that applies:
  1. It corrects a counted bundle (409 `already_counted`).
  2. It's a declaration or a correction that names no issue (400).
  3. It names an issue that doesn't exist (404 `no_such_issue`).
  4. It names an issue that's dated after today (400 `future_issue`).
  5. It's over the limit on a bundle's corrections, or else the one on an issue's bundles (409).
- Bundles and transfers are numbered across all shops, so the gaps in a seller's own ids show how many others there were, though not whose or what they held.

### Deliveries and transfers
- Drivers may record any number of copies, whatever the share, and bills go by what was recorded.
- A delivery has to be recorded before a transfer from it. A wrong transfer is undone by one in the other direction.
- A transfer moves the charge for its copies to the shop that gets them.

### Prices and bills
- An issue has one price for every shop. To change it once copies are charged, every delivery of that issue has to be set to 0 first. A wrong price that has reached a closed bill can't be put right here.
- Weeks run from Monday to Sunday, in UTC.
- A bill has all that's still unbilled for issues up to its Sunday. A later change to those issues goes on the next bill, which may take back a charge or a credit.
- Closing a week also closes those before it. Otherwise a shop gets a bill for every week, even if it's empty or the shop is shut for good.

### Quantities
- Each weekday's quantity begins at the shop's `starting_copies`, and follows that weekday's issues in order. After a day with returns it falls halfway to what was sold, rounded up, but is at least one more than that. After a sellout it rises to a fifth more than was sold, if it was lower.
- An issue with no returns counts as a sellout once a bundle declares 0 of it, or it's 14 days old. Until then it's left out. A count that finds none of it doesn't show a sellout, since the copies may still be at the shop.
- A day with no delivery recorded counts as missed. Copies that a shop borrows don't make up a missed or short delivery, but what it sells on such a day can raise its quantity.
- A shop that got its whole share and had copies left has shown its demand, even if the print run cut that share. So one that wants 20, is allotted 2, gets both and returns 1 falls to 11.
- A shut day or a firm order leaves a day out of a shop's quantities only if that day's dispatch went by it.
- Correcting a delivery downward also withdraws any rise that the wrong figure had caused.

### Plans and dispatches
- A shut period includes both of its dates, and with a `to` that's null or left out it's for good. That's how a shop stops trading. A list that's left out of the shut days is empty, and a weekday that's repeated counts once.
- A firm order may be for 0 copies. Withdrawing one that isn't there gets 404.
- Until it's dispatched, a day's plan has what each shop wants. That goes by the earlier issues of its weekday, as they're now known, and never by that day's own sales.
- Once it's dispatched, the plan has the fixed shares and bases, whatever changes later. A shop that was added since has 0, with basis `sales`.
- A print run that's null or left out is all that's wanted, even if that's over 10,000,000.
- While an issue is being dispatched, its first delivery, an order for it or another dispatch of it waits.
- A delivery of 0 doesn't stop a dispatch. Nor does one that was corrected to 0 before there were dispatches, unless it had been billed or passed on, since nothing else recorded it.
