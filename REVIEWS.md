# Reviews

## 2027-01-06, at 9315cbc
No bug was found.

### What was tried
- 43,200 generated standings, against a model written for this review. They had up to six tiers, any first month, amounts around the visit minimum, dates around the year's end, part and whole refunds, and overlapping trials. Tiers, credit, claims' dates and losses all agreed, and shuffling the lines changed nothing. Each of 56,438 renewal routes kept its tier in the model, whether it was followed on its first day or its last.
- Odd amounts, dates, names and terms, including the largest and smallest; null, repeated and misspelled fields; other encodings and line ends; a file that's cut short, doubled or behind a link; the report piped back in; and a full disk. Each was read rightly or refused.
- The library from another project, as README.md says to add it: refused calls, a copied member, 1,000 trials that tie, and terms and a standing through JSON and back.
- One member with 300,000 purchases and 600,000 refunds (1.3 s), with 9,000 years of history (1.9 s), and with 1,000 tiers (0.5 s). Time grows with one member's trials times their purchases, but only far beyond real use: 300 trials with 100,000 purchases take 0.3 s, and 30,000 of each take 13 s.

### For the owner to decide
These follow the rules as they're written, but could hurt a member or an operator. The worst is first. All use the demo's terms.

1. **Part refunds get around the visit minimum.** With a minimum of 10.00, buy for 3,000.00, 10.00 and 10.00, and get 9.99 back on each small one that day. The member is Platinum, with 3,000.02 in 3 visits. That's the trick that the minimum was meant to stop, for two cents. Should a visit go once less than the minimum is left? This is the open question in NOTES.md.
2. **New terms apply to the past, without warning.** Buy for 3,000.00, 5.00 and 5.00 in 2025. On 2026-06-01 the member is Platinum. Once the operator sets a minimum of 10.00, they're Silver that day, with no soft landing. Lifetime status that was earned by visits goes in the same way. Should a minimum, or any new terms, have a first day?
3. **A shortfall can show less spending than it will take.** With a minimum of 10.00, buy for 995.00. Gold says "spend 5.00 more and make 1 more visit", but a purchase of 5.00 leaves the member Silver. The report in words gives the minimum, and the JSON doesn't. Should the shortfall include what its visits cost?
4. **A won trial with a far-off last day is as good as lifetime status.** Every offer needs a last day, so an operator may write 9996-12-31 for "until the target is met". Meeting a target of 800.00 and 2 visits in 2026 then gives Platinum through 9997-12-31. Should a won trial count from the day that it's won?
5. **A refund under a loan can cost a tier with no loss shown.** Buy for 300.00 on 2026-02-01, and return it on 2026-05-10, while Platinum is lent from 2026-05-01 to 2026-07-31. On 2026-08-01 the member is Member in place of Silver, and even `--history` shows neither Silver nor the refund. Should a fall in the earned tier be a loss?
6. **An exchange can show the loss of a tier that was never held.** Buy for 600.00 on 2026-02-01. On 2026-03-01 return it, and buy for 600.00 again. The member is Silver on every day from the first purchase, but is told "Silver in place of Gold, after the refund". Should that be listed?
7. **A renewal can warn of a fall that won't come.** Record Platinum offers from 2026-05-01 to 2026-07-31 and from 2026-08-01 to 2026-09-30. On 2026-06-01 the member is told what to spend so as not to "drop to Member on 2026-08-01". They buy nothing, and are Platinum that day. Should a renewal know of offers that haven't started?
