# Notes

## Open questions about the spec
- **Does a threshold need both its spending and its visits, or either one?** Both. An operator who wants only one leaves the other out.
- **What ends a trial that "lends a tier until a target is met"?** Meeting the target ends the loan, and the tier becomes an earned one. Every offer also has a last day. Without one, a member who never bought anything would keep the tier forever, and so do better than one who met the target.
- **How long does a won trial last?** As if it were earned in the qualifying year of the offer's last day. Counting from the day it was won would give a member who won in December a year less than one who waited until January. So an offer that's given a far-off last day, to leave it open, is as good as lifetime status once it's won.
- **Does "at most one level" soften a refund?** No, only a review. From the day of a refund, all claims and past reviews are worked out as if the purchase had never been made, lifetime status included. Otherwise buying and returning would earn years of status.
- **Can a refund be partial?** No. The spec has it remove exactly what its purchase earned, so a refund that gives an amount is refused.
- **Should a member be told that a refund cost them a tier?** They aren't. The claim disappears, even from `--history`, and only a standing for an earlier day shows it. The alternative is to list it as ended by the refund.
- **While a higher tier is on loan, should the earned tier's renewal be shown too?** Only the current tier's is. So a Gold member on a Platinum trial over the year's end isn't told that 10.00 more would keep Gold. The alternative is a second renewal.
- **Should a standing show an offer that hasn't started?** It doesn't, since an offer doesn't say when the member was told of it. So a renewal can ask for 1,000.00 on the day before a trial makes 50.00 enough. The alternative is to give offers a date of announcement.
- **Is every purchase a visit?** Yes, even if its amount is 0 or it's the member's second that day, so a refund always has a visit of its own to take back. But splitting one basket then meets any number of visits. The alternative is to count the days that have a purchase.

## Rules that must always hold
1. I hold the highest tier that any of my unexpired claims supports.
2. A yearly review never drops my earned tier by more than one level.
3. A refund takes back exactly what its purchase earned, from the year that earned it, and only once.
4. The shortfalls that I'm shown are exact until I get a refund or another offer starts: what I buy by my tier's last day keeps that tier, or gives me a higher one, if it completes one of my renewal's routes, and not otherwise.
5. Buying more never leaves me in a lower tier, and a purchase that I returned gains me nothing.
6. Time alone never takes my lifetime status away.

## Other rules
- Amounts are in one currency, with at most two decimal places, and can't be negative. A member's purchases, including refunded ones, can't add up to more than 92,233,720,368,547,758.07.
- Dates are whole days in the years 1 to 9996, and a claim or an offer includes its last day. A claim or a route can run past 9996, though nothing can be bought then.
- All members share one qualifying year, which is named by the calendar year in which it starts. Surplus credit doesn't carry over.
- A standing leaves out every purchase, refund and offer that's dated after its day.
- Tier names are unique. Compared with a lower tier, a higher one has to ask for more of something and less of nothing, both yearly and for life.
- A purchase counts toward its year, lifetime status and every open trial at once.
- A trial that lapses gets no soft landing. A won trial does.
- If several claims support the tier, its basis is the one that lasts longest, and then an earned one before a loan. After that it's the oldest, and of two trials that still tie, the one that was recorded first.
- A renewal includes a route to a higher tier where that's another way to keep this one: the lowest lifetime threshold above a tier that has none, or a yearly threshold whose soft landing would cover the day of the fall. The report says which tier such a route earns.
- A renewal's routes close no later than the tier's last day, so that following one leaves no gap.
- A member can't have two purchases, or two trials, with the same id. Names and ids are compared exactly.
- The command skips blank lines, and a byte-order mark at the start of a line.
- One bad line makes the command refuse the whole file. It lists members in the byte order of their names.
