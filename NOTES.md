# Notes

## Open questions
None.

## Rules that must always hold
1. A shop is never credited for more copies of an issue than it ended up receiving.
2. A copy is credited at the price that was charged for it.
3. A closed bill never changes.
4. A shop's bills add up to the copies that it sold: nothing is billed twice, and nothing that's reported late is lost.
5. Where the depot's count contradicts a declaration, the count stands. A bundle that's been counted can't be corrected.
6. A day with a missed delivery never lowers a shop's recommended quantity, and nor does a sellout.
7. A seller sees, declares, corrects bundles and sets shut days for their own shop alone. They see their own share of a dispatch, although it depends on other shops, but never its totals.
8. An account has at most one token that works.
9. A dispatch's shares add up to exactly the lesser of the print run and all that's wanted. No shop's share is more than it wants, and every firm order is met.
10. Once a copy of an issue has been delivered, its dispatch never changes.
11. A short delivery never lowers a shop's quantity.
12. After a correction, a shop's returns, credits and quantities are what they'd be if the bundle had been declared that way in the first place.
13. A refused request changes no record, and sending the same correction again changes no figure.
14. A dispatch's shares go by all that was recorded before it was asked for, however old the issue.
15. Whatever a bundle declares stays visible to its seller, the depot and the office. What a correction replaced before there was an `earlier` is gone.

## Other rules

### Decided by the owner
- There's no deadline for returns. A copy is credited however late it comes back.
- An issue has one price for every shop, which is fixed once copies are charged. To correct it before a bill closes, every delivery of that issue has to be set to 0 first. A wrong price that has reached a closed bill can't be put right here.
- Weeks run from Monday to Sunday, in UTC. The service closes each at the start of the next Wednesday, so that the weekend's records have time to arrive.
- A sellout could have sold a fifth more.
- A count that finds none of an issue doesn't show a sellout, since the copies may still be at the shop. The quantity rises only once the issue is 14 days old, while a declaration of 0 raises it at once.
- The limits on what a seller may send are those in README.md.
- Bundles and transfers are numbered across all shops, so the gaps in a seller's own ids show how many others there were, though not whose or what they held.
- A shop that got its whole share and had copies left has shown its demand, even if the print run cut that share. So one that wants 20, is allotted 2, gets both and returns 1 falls to 11.
- A shop that's shut for good still gets bills. They're empty once nothing changes.

### Returns, transfers and bills
- A return of more than was received is accepted, but the excess isn't credited unless a delivery or a transfer turns up to cover it.
- A bundle that names an issue which doesn't exist, or is dated after today, is refused whole.
- A bundle is credited as declared until it's counted. An issue that the count leaves out gets nothing, and the latest count stands.
- A correction replaces a bundle's whole declaration, and is refused for whatever a new bundle would be. An issue that it leaves out is no longer declared there, even as a sellout. What's in `earlier` affects no credit or quantity.
- A counted bundle's `already_counted` comes before any refusal of the issues that a correction names, and `too_many_corrections` comes after those that get 400 or 404.
- Every correction that's accepted sets `corrected_at`, even one that declares the same, and so adds nothing to `earlier`. The order of the issues makes no difference, but a 0 that's added or left out does.
- An issue that a correction takes out stays in the shop's list of issues, with figures of 0 if the shop never had it.
- A shop can't pass on more than it received, so a delivery has to be recorded before a transfer from it. A wrong transfer is undone by one in the other direction.
- A transfer moves the charge for its copies to the shop that gets them.
- A bill has all that's still unbilled for issues up to its Sunday. A later change to those issues goes on the next bill, which may take back a charge or a credit.
- Closing a week also closes those before it. Otherwise a shop gets a bill for each week from the one in which it was added, even an empty one.

### Quantities
- Each weekday's quantity begins at the shop's `starting_copies`, and follows that weekday's issues in order. After a day with returns it falls halfway to what was sold, rounded up, but is at least one more than that. After a sellout it rises to a fifth more than was sold, if it was lower.
- An issue with no returns counts as a sellout once a bundle declares 0 of it, or it's 14 days old. Until then it's left out.
- A day with no delivery recorded counts as missed. Selling borrowed copies on such a day can raise the quantity.
- A day that its dispatch marks `shut` or `order` for a shop is left out of that shop's quantities. Without a dispatch, shut days and orders leave nothing out.
- Otherwise a delivery below the shop's share is short, whatever it borrowed later. Like a missed one, it can raise the quantity but can't lower it.
- Correcting a delivery downward also withdraws any rise that the wrong figure had caused.

### Plans and dispatches
- A shop wants its firm order (`order`), even one of 0 or on a shut day. Otherwise it wants nothing if it's shut (`shut`), and else its quantity (`sales`).
- A shut period includes both of its dates, and with a `to` that's null or left out it's for good. That's how a shop stops trading. A list that's left out of the shut days is empty, and a weekday that's repeated counts once.
- Until it's dispatched, a day's plan has what each shop wants. That goes by the earlier issues of its weekday, as they're now known, and never by that day's own sales.
- Once it's dispatched, the plan has the fixed shares and bases, whatever changes later. A shop that was added since has 0, with basis `sales`.
- If the print run is short, firm orders are met in full, and the `sales` shops split the rest in proportion to what they want, rounded down. The copies left over go one each to the largest fractions, and on a tie to the lower shop id. A print run below the firm orders is refused.
- What's recorded while a dispatch is running may or may not count toward it. The issue's first delivery, an order for it or another dispatch of it waits for it to finish.
- A print run that's null or left out is all that's wanted, even if that's over 10,000,000.
- An issue can be dispatched afresh until a copy of it is recorded as delivered, and never after that, even if the delivery is corrected to 0. A delivery of 0 doesn't stop it. Nor does one that was corrected to 0 before there were dispatches, unless it had been billed or passed on, since nothing else recorded it.
- Drivers may record any number of copies, whatever the share, and bills go by what was recorded.
- An order that's placed between a dispatch and the first delivery is accepted, but is met only if the issue is dispatched again. After that delivery it's refused, even if the delivery is corrected to 0.
- Withdrawing an order that isn't there gets 404.
