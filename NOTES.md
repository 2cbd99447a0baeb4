# Notes

## Rules that must always hold
1. I hold the highest tier that any of my unexpired claims supports.
2. A yearly review never drops my earned tier by more than one level.
3. A refund takes back exactly its amount, or all that's left if it has none, from the year that earned it. My visit goes just when nothing of the purchase is left. No refund is taken twice, and however a purchase's refunds are split or ordered, they never take back more than it earned.
4. The shortfalls that I'm shown are exact until I get a refund or another offer starts. What I buy in time keeps my tier, keeps my earned tier or moves me up from it if it completes one of the routes that are shown for that, and not otherwise. No loan hides a way to move up.
5. Buying more never leaves me in a lower tier, and a purchase that I returned gains me nothing.
6. Time alone never takes my lifetime status away.
7. I'm told of every day on which refunds lowered my tier, as README.md defines a loss, and of no other. I'm never told that I lost a tier above the one that I held the day before.
8. The same accepted activity gives me the same standing, in whatever order it was recorded.
9. A purchase below the visit minimum earns me its whole amount, and never a visit.
10. `--member` finds every member that the full report lists, if an argument can carry their name, and shows nobody else.

## Other rules
These are the ones that neither SPEC.md nor README.md gives.

### Terms and activity
- Amounts are in one currency, with at most two decimal places, and can't be negative. A member's purchases, including refunded ones, can't add up to more than 92,233,720,368,547,758.07.
- Dates are whole days in the years 1 to 9996, and a claim or an offer includes its last day. A claim or a route can run past 9996, though nothing can be bought then.
- Compared with a lower tier, a higher one has to ask for more of something and less of nothing, both yearly and for life.
- The terms' `visit_minimum`, and a refund's `amount` and `id`, can't be null. So a lost value is never taken for no minimum or for a whole refund.
- A member can't have two purchases, or two trials, with the same id. Names and ids are compared exactly.
- A refund that repeats an id is refused for that, whatever else it clashes with.
- The command skips blank lines, and a byte-order mark at the start of a line. One bad line makes it refuse the whole file.

### Credit and claims
- All members share one qualifying year, which is named by the calendar year in which it starts. Surplus credit doesn't carry over.
- A standing leaves out every purchase, refund and offer that's dated after its day. So an offer, which always has a first day and a last, isn't shown before it starts.
- A purchase counts toward its year, lifetime status and every open trial at once. It can be a visit even if it's the member's second that day.
- A purchase of 0 can't have a part refund. Where the minimum is 0, it's a visit until it's refunded without an amount.
- A won trial gets a soft landing, but a trial that lapses doesn't. Nor does a refund, since past reviews and lifetime status are worked out again from what it leaves.
- Of two claims that are equally good as a tier's basis, the older is chosen. Trials that still tie go by the byte order of their ids, there and in the lists of claims and routes.
- A late record of earlier activity can change a past loss. A loss itself changes no tier, claim, credit or route.

### Routes and reports
- A renewal's routes to a higher tier's thresholds are the lowest lifetime one above a tier that has none, and each yearly one whose soft landing would cover the day of the fall.
- Winning an open trial is a route in a renewal wherever that would keep the tier, by a soft landing too.
- A renewal's routes close no later than the tier's last day, so that following one leaves no gap.
- Routes are listed by the tier that they earn, lowest first, with a tier's trials before its yearly threshold. A lifetime threshold comes last in a renewal, and last within its tier in the upgrades.
- A route is listed among the upgrades even if a renewal has it too.
- Members are listed in the byte order of their names.
- The JSON report never gives the visit minimum.
