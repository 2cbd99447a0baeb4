# Notes

## Open questions about the spec
- **Does a threshold need both its spending and its visits, or either one?** Both. An operator who wants only one leaves the other out.
- **What ends a trial that "lends a tier until a target is met"?** Meeting the target ends the loan, and the tier becomes an earned one. Every offer also has a last day. Without one, a member who never bought anything would keep the tier forever, and so do better than one who met the target.
- **How long does a won trial last?** As if it were earned in the qualifying year of the offer's last day. Counting from the day it was won would give a member who won in December a year less than one who waited until January.
- **Does "at most one level" soften a refund?** No, only a review. From the day of a refund, all claims and past reviews are worked out as if the purchase had never been made, lifetime status included. Otherwise buying and returning would earn years of status.
- **Can a refund be partial?** No. The spec has it remove exactly what its purchase earned, so a refund that gives an amount is refused.

## Rules that must always hold
1. I hold the highest tier that any of my unexpired claims supports.
2. A yearly review never drops my earned tier by more than one level.
3. A refund takes back exactly what its purchase earned, from the year that earned it, and only once.
4. The shortfall that I'm shown is exact: that much keeps my tier, and no less does.
5. Buying more never leaves me in a lower tier, and a purchase that I returned gains me nothing.
6. Time alone never takes my lifetime status away.
