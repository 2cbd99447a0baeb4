# Notes

## Open questions about the spec
- Should a name that no command line can carry be refused? A name may hold U+0000, or be longer than the system lets an argument be. The full report lists that member, but `--member` can't be given the name, so rule 16 can't reach them. For now such a name is accepted, since refusing it would stop files that are read today.

## Rules that must always hold
1. I hold the highest tier that any of my unexpired claims supports.
2. A yearly review never drops my earned tier by more than one level.
3. A refund without an amount takes back exactly what's left of what its purchase earned, from the year that earned it. No refund is taken twice.
4. The shortfalls that I'm shown are exact until I get a refund or another offer starts: what I buy by my tier's last day keeps that tier, or gives me a higher one, if it completes one of my renewal's routes, and not otherwise.
5. Buying more never leaves me in a lower tier, and a purchase that I returned gains me nothing.
6. Time alone never takes my lifetime status away.
7. The shortfalls that I'm shown for my earned tier are as exact as those for the tier that I hold.
8. I'm told of every day on which refunds lowered my tier, and of no other.
9. The same accepted activity gives me the same standing, in whatever order it was recorded.
10. A part refund takes back exactly its amount, from the year that earned it, and my visit goes only when nothing of the purchase is left.
11. However a purchase's refunds are split or ordered, together they never take back more than it earned.
12. A purchase below the visit minimum earns me its whole amount, and never a visit.
13. A visit minimum of 0 gives me the same reports as no minimum.
14. The shortfalls that I'm shown for moving up from my earned tier are exact, and no loan hides one.
15. I'm never told that I lost a tier above the one that I held the day before.
16. `--member` finds every member that the full report lists, and shows nobody else.

## Other rules
- Amounts are in one currency, with at most two decimal places, and can't be negative. A member's purchases, including refunded ones, can't add up to more than 92,233,720,368,547,758.07.
- Dates are whole days in the years 1 to 9996, and a claim or an offer includes its last day. A claim or a route can run past 9996, though nothing can be bought then.
- All members share one qualifying year, which is named by the calendar year in which it starts. Surplus credit doesn't carry over.
- A standing leaves out every purchase, refund and offer that's dated after its day. So an offer isn't shown before it starts.
- A threshold needs both its spending and its visits.
- A purchase is a visit if it's made for the terms' `visit_minimum` or more, even if it's the member's second that day. Each is judged alone, so small ones never add up to a visit.
- The one minimum applies to yearly thresholds, lifetime thresholds, trials' targets and the credit that's shown. It's an amount, is 0 if it's left out, and can't be null.
- A shortfall is the threshold or target less the credit, so its spending can be less than its visits will cost.
- Where the minimum is above 0, the report in words gives it straight after "Lifetime:". The JSON report never does.
- Every offer has a last day. A won trial lasts as if it were earned in that day's qualifying year.
- A refund's `amount` or `id` can be left out, but can't be null. So a missing value is never taken for a whole refund.
- A refund that's refused doesn't use up its id. One that repeats an id is refused for that, whatever else it clashes with.
- A purchase of 0 can't have a part refund. Where the minimum is 0, it's a visit until it's refunded without an amount.
- A refund gets no soft landing. From its day, all claims and past reviews are worked out as if the purchase had been made for what's left of it, or never made if nothing is, lifetime status included. But a purchase that was a visit stays one while any of it is left, even less than the minimum.
- Tier names are unique. Compared with a lower tier, a higher one has to ask for more of something and less of nothing, both yearly and for life.
- A purchase counts toward its year, lifetime status and every open trial at once.
- A trial that lapses gets no soft landing. A won trial does.
- If several claims support the tier, its basis is the one that lasts longest, and then an earned one before a loan. After that it's the oldest, and of two trials that still tie, the one whose id is first in byte order. That order also breaks ties between trials among the claims and the routes.
- A renewal includes a route to a higher tier where that's another way to keep this one: the lowest lifetime threshold above a tier that has none, or a yearly threshold whose soft landing would cover the day of the fall. The report says which tier such a route earns.
- A renewal's routes close no later than the tier's last day, so that following one leaves no gap.
- A renewal lists its routes by the tier that they earn, lowest first, with a tier's trials before its yearly threshold. A lifetime threshold comes last.
- The earned tier is the highest that an unexpired claim other than a loan supports, or else the base tier. While a loan holds the member above it, it has a renewal of its own, unless it's the base tier or held for life.
- In the earned tier's renewal, loans neither keep the tier nor count toward the one that it falls to. Winning an open trial is a route wherever that would keep the earned tier, by a soft landing too.
- The upgrades are listed by tier, lowest first. A tier's open trials come first, in the byte order of their ids, then its yearly threshold, and then its lifetime one. A route is listed there even if a renewal has it too.
- A loss is a day on which the member's tier was lower both than on the day before and than it would have been without that day's refunds. It's "in place of" the lower of those two. That's what rule 8 means by refunds lowering a tier.
- A loss names all the purchases refunded that day, in the byte order of their ids. A refund on its purchase's own day, whole or part, is neither named nor put back.
- A refund that leaves that day's tier alone is no loss, even if it lowers the earned tier or shortens a claim.
- A loss gives the total that its day's refunds took of a purchase wherever that's less than the original amount. So a refund without an amount is shown with one, if a part came back on an earlier day.
- Activity that's dated after a loss never changes it, though a late record of earlier activity can. A loss changes no tier, claim, credit or route, and is the only trace of a refunded purchase.
- Losses are listed oldest first. Without `--history`, the report in words has only those from this qualifying year and the one before. JSON always has them all.
- A member can't have two purchases, or two trials, with the same id. Names and ids are compared exactly.
- The command skips blank lines, and a byte-order mark at the start of a line.
- One bad line makes the command refuse the whole file. It lists members in the byte order of their names.
