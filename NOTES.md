# Notes

## Open questions about the spec
- **Does a threshold need both its spending and its visits, or either one?** Both. An operator who wants only one leaves the other out.
- **What ends a trial that "lends a tier until a target is met"?** Meeting the target ends the loan, and the tier becomes an earned one. Every offer also has a last day. Without one, a member who never bought anything would keep the tier forever, and so do better than one who met the target.
- **How long does a won trial last?** As if it were earned in the qualifying year of the offer's last day. Counting from the day it was won would give a member who won in December a year less than one who waited until January.
- **Does "at most one level" soften a refund?** No, only a review. From the day of a refund, all claims and past reviews are worked out as if the purchase had never been made, lifetime status included. Otherwise buying and returning would earn years of status.
- **Can a refund be partial?** No. The spec has it remove exactly what its purchase earned, so a refund that gives an amount is refused.

## Rules that must always hold
1. I hold the highest tier that any of my unexpired claims supports.
2. A yearly review never drops my earned tier by more than one level.
3. A refund takes back exactly what its purchase earned, from the year that earned it, and only once.
4. The shortfalls that I'm shown are exact: what I buy by my tier's last day keeps that tier, or gives me a higher one, if it completes one of my renewal's routes, and not otherwise.
5. Buying more never leaves me in a lower tier, and a purchase that I returned gains me nothing.
6. Time alone never takes my lifetime status away.

## Other rules
- Each purchase is a visit, even if its amount is 0 or it's the member's second that day. So a refund always has a visit of its own to take back.
- Amounts are in one currency, with at most two decimal places, and can't be negative. A member's purchases can't add up to more than 92,233,720,368,547,758.07.
- Dates are whole days in the years 1 to 9996, and a claim or an offer includes its last day.
- All members share one qualifying year, which is named by the calendar year in which it starts. Surplus credit doesn't carry over.
- A standing leaves out every purchase, refund and offer that's dated after its day.
- Tier names are unique. Compared with a lower tier, a higher one has to ask for more of something and less of nothing, both yearly and for life.
- A purchase counts toward its year, lifetime status and every open trial at once.
- A trial that lapses gets no soft landing. A won trial does.
- If several claims support the tier, its basis is the one that lasts longest, and then an earned one before a loan.
- A renewal includes a route to a higher tier where that's another way to keep this one: the lowest lifetime threshold above a tier that has none, or a yearly threshold whose soft landing would cover the day of the fall. The report says which tier such a route earns.
- A renewal's routes close no later than the tier's last day, so that following one leaves no gap.
- A member can't have two purchases, or two trials, with the same id. Names and ids are compared exactly.
- The command skips blank lines, and a byte-order mark at the start of a line.
- One bad line makes the command refuse the whole file. It lists members in the byte order of their names.
