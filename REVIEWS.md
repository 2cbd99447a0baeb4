# Reviews
The owner has since settled every question below. The first review's 6 and the second's 1 and 2 are fixed, as is `--member`, and README.md answers the second's 3. The others keep their rules.

## 2027-01-06, at 9315cbc
No bug was found.

### What was tried
- 43,200 generated standings, against a model written for this review. They had up to six tiers, any first month, amounts around the visit minimum, dates around the year's end, part and whole refunds, and overlapping trials. Tiers, credit, claims' dates and losses all agreed, and shuffling the lines changed nothing. Each of 56,438 renewal routes kept its tier in the model, whether it was followed on its first day or its last.
- Odd amounts, dates, names and terms, including the largest and smallest; null, repeated and misspelled fields; other encodings and line ends; a file that's cut short, doubled or behind a link; the report piped back in; and a full disk. Each was read rightly or refused.
- The library from another project, as README.md says to add it: refused calls, a copied member, 1,000 trials that tie, and terms and a standing through JSON and back.
- One member with 300,000 purchases and 600,000 refunds (1.3 s), with 9,000 years of history (1.9 s), and with 1,000 tiers (0.5 s). Time grows with one member's trials times their purchases, but only far beyond real use: 300 trials with 100,000 purchases take 0.3 s, and 30,000 of each take 13 s.

### For the owner to decide
These follow the rules as they're written, but could hurt a member or an operator. The worst is first. All use the demo's terms.

1. **Part refunds get around the visit minimum.** With a minimum of 10.00, buy for 3,000.00, 10.00 and 10.00, and get 9.99 back on each small one that day. The member is Platinum, with 3,000.02 in 3 visits. That's the trick that the minimum was meant to stop, for two cents. Should a visit go once less than the minimum is left? This is the open question in NOTES.md.
2. **New terms apply to the past, without warning.** Buy for 3,000.00, 5.00 and 5.00 in 2025. On 2026-06-01 the member is Platinum. Once the operator sets a minimum of 10.00, they're Silver that day, with no soft landing. Lifetime status that was earned by visits goes in the same way. Should a minimum, or any new terms, have a first day?
3. **A shortfall can show less spending than it will take.** With a minimum of 10.00, buy for 995.00. Gold says "spend 5.00 more and make 1 more visit", but a purchase of 5.00 leaves the member Silver. The report in words gives the minimum, and the JSON doesn't. Should the shortfall include what its visits cost?
4. **A won trial with a far-off last day is as good as lifetime status.** Every offer needs a last day, so an operator may write 9996-12-31 for "until the target is met". Meeting a target of 800.00 and 2 visits in 2026 then gives Platinum through 9997-12-31. Should a won trial count from the day that it's won?
5. **A refund under a loan can cost a tier with no loss shown.** Buy for 300.00 on 2026-02-01, and return it on 2026-05-10, while Platinum is lent from 2026-05-01 to 2026-07-31. On 2026-08-01 the member is Member in place of Silver, and even `--history` shows neither Silver nor the refund. Should a fall in the earned tier be a loss?
6. **An exchange can show the loss of a tier that was never held.** Buy for 600.00 on 2026-02-01. On 2026-03-01 return it, and buy for 600.00 again. The member is Silver on every day from the first purchase, but is told "Silver in place of Gold, after the refund". Should that be listed?
7. **A renewal can warn of a fall that won't come.** Record Platinum offers from 2026-05-01 to 2026-07-31 and from 2026-08-01 to 2026-09-30. On 2026-06-01 the member is told what to spend so as not to "drop to Member on 2026-08-01". They buy nothing, and are Platinum that day. Should a renewal know of offers that haven't started?

## 2027-01-06, at 637edf9
No bug was found. This review looked where the one above didn't.

### What was tried
- 30,000 generated reports in words, against their JSON as README.md says to word it. They had up to seven tiers and any first month, and half had `--history`. All agreed to the byte, including which older losses are left out.
- 71,508 routes of upgrades, renewals and earned renewals, each followed on its last day if it has one. Each gave a claim to the tier that it names, by the threshold or trial that it names. None of 100,046 tries that were a cent or a visit short gave that claim.
- 4,000 small files of refunds that may clash, with their lines and fields shuffled, against README.md's list of refusals. Each was accepted, or refused at the right line with no report.
- The command line: missing, swapped and repeated arguments, odd dates, pipes and folders in place of files, closed input or output, and input that stalls for 70 s. The exit codes are as README.md says, its sample report is right, and demo/example.stet runs.
- Names with Unicode line breaks, escapes and direction marks. None forges a line, and JSON gives each back unchanged. `--member` can't find a name with the private-use character U+10FE80, which no real name has.
- An activity file that's replaced, overwritten, added to or removed during a run. The command reported on the old contents, or exited with 2.
- A file of 4.4 GB, with 1,000,000 members of 20 purchases each. Every lifetime total was right, in 25 s and 9.5 GB of memory.

### For the owner to decide
These too follow the rules as they're written, but could hurt a member or an operator. The worst is first. All use the demo's terms, and the seven above are still open.

1. **A loan hides a lower tier that's within reach.** Buy for 240.00 on 2026-02-01, and be lent Platinum from 2026-11-01 to 2027-01-31, with a target of 800.00. On 2026-10-31 the report says "Silver: spend 10.00 more by 2026-12-31". On 2026-12-30 it doesn't mention Silver, and the cheapest way that it gives not to "drop to Member" costs 800.00. The member ends up Member for want of 10.00. Should "To move up" start from the earned tier?
2. **A higher trial hides a lower one's target.** Offer Gold from 2026-05-01 to 2026-06-30 with a target of 50.00, and Platinum from 2026-05-01 to 2026-07-31 with 800.00. On 2026-06-01 the 50.00 is in neither the words nor the JSON. Spending it gives Gold through 2027-12-31, and without it the member is Member on 2026-08-01. Should every open trial show its shortfall?
3. **An even exchange can cost a tier.** Win a Platinum trial that ends on 2026-07-31 by one purchase of 800.00, its target. On 2026-08-02 return it, and buy for 800.00 again. The member has spent the same, and falls from Platinum to Silver that day. An exchange in January of a December purchase can take a yearly tier in the same way. Should README.md tell operators to record only an exchange's difference?
4. **Splitting a bill makes visits.** With a minimum of 10.00, one purchase of 3,000.00 gives Silver, and three of 1,000.00 on that same day give Platinum. The minimum was meant to reward members who come back. Should a day count as one visit at most?
5. **One member's bad line stops everyone's report.** If b has a refund of a purchase that's too old to be in the file, even `--member a` exits with 1 and no report. Should the other members still be shown?
6. **Names and ids that look the same can differ, without warning.** Two purchases of 600.00 by "José", with the é as one character and as two, give two Silver members in place of one Gold. One purchase of 600.00 that's sent as `"p1"` and again as `"p1 "` counts twice, and gives Gold. Should such near matches be refused?
