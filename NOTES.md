# Notes

## Open questions
- **Is there a deadline for returns?** The spec gives none, so a copy is credited however late it comes back.
- **Do shops pay different prices?** The spec doesn't say so. An issue has one price for every shop, which is fixed once copies are charged. A wrong price that has reached a closed bill can't be put right here.
- **When does a week close?** Weeks run from Monday to Sunday, in UTC. The service closes each at the start of the next Wednesday, so that the weekend's records have time to arrive.
- **How much more could a sellout have sold?** It's taken to be a fifth more.

## Rules that must always hold
1. A shop is never credited for more copies of an issue than it ended up receiving.
2. A copy is credited at the price that was charged for it.
3. A closed bill never changes.
4. A shop's bills add up to the copies that it sold: nothing is billed twice, and nothing that's reported late is lost.
5. Where the depot's count contradicts a declaration, the count stands.
6. A day with a missed delivery never lowers a shop's recommended quantity, and nor does a sellout.
7. A seller sees and declares for their own shop alone.
