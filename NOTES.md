# Notes

## Open questions
- **Is there a deadline for returns?** The spec gives none, so a copy is credited however late it comes back.
- **Do shops pay different prices?** The spec doesn't say so. An issue has one price for every shop, which is fixed once copies are charged. To correct it before a bill closes, every delivery of that issue has to be set to 0 first. A wrong price that has reached a closed bill can't be put right here.
- **When does a week close?** Weeks run from Monday to Sunday, in UTC. The service closes each at the start of the next Wednesday, so that the weekend's records have time to arrive.
- **How much more could a sellout have sold?** It's taken to be a fifth more.
- **Does a count that finds none of an issue show a sellout?** It's taken not to, since the copies may still be at the shop, so the quantity rises only once the issue is 14 days old. A declaration of 0 raises it at once.
- **Is a short delivery a missed one?** Only a delivery of 0 is. So a shop that should have had 20, gets 2 and returns 1 falls to 11. To prevent that, the service would have to judge each delivery against its plan.
- **Should a day's plan be kept as it was given out?** It's worked out afresh each time, so a late return can change the plan of a past day.
- **How much may a seller send?** The spec doesn't say. The limits in README.md are meant to be far above a real shop's needs.
- **What happens when a shop stops trading?** The spec doesn't say, so a shop can't be removed, and stays on the delivery plans.
- **May a seller know how busy the other shops are?** Bundles and transfers are numbered across all shops, so the gaps in a seller's own ids show how many others there were, though not whose or what they held.

## Rules that must always hold
1. A shop is never credited for more copies of an issue than it ended up receiving.
2. A copy is credited at the price that was charged for it.
3. A closed bill never changes.
4. A shop's bills add up to the copies that it sold: nothing is billed twice, and nothing that's reported late is lost.
5. Where the depot's count contradicts a declaration, the count stands.
6. A day with a missed delivery never lowers a shop's recommended quantity, and nor does a sellout.
7. A seller sees and declares for their own shop alone.
8. An account has at most one token that works.

## Other rules
- A return of more than was received is accepted, but the excess isn't credited unless a delivery or a transfer turns up to cover it.
- A bundle that names an issue which doesn't exist, or is dated after today, is refused whole.
- A bundle is credited as declared until it's counted. An issue that the count leaves out gets nothing, and the latest count stands. Only a count can correct a declaration.
- A shop can't pass on more than it received, so a delivery has to be recorded before a transfer from it. A wrong transfer is undone by one in the other direction.
- A transfer moves the charge for its copies to the shop that gets them.
- A bill has all that's still unbilled for issues up to its Sunday. A later change to those issues goes on the next bill, which may take back a charge or a credit.
- Closing a week also closes those before it. Otherwise a shop gets a bill for each week from the one in which it was added, even an empty one.
- Each weekday's quantity begins at the shop's `starting_copies`, and follows that weekday's issues in order. After a day with returns it falls halfway to what was sold, rounded up, but is at least one more than that. After a sellout it rises to a fifth more than was sold, if it was lower.
- An issue with no returns counts as a sellout once a bundle declares 0 of it, or it's 14 days old. Until then it's left out.
- A day with no delivery recorded counts as missed. Selling borrowed copies on such a day can raise the quantity.
- Correcting a delivery to 0 also withdraws any rise that the wrong figure had caused.
- A day's plan goes by the earlier issues of its weekday, as they're now known, and never by that day's own sales.
