# Loyalty Tier Standing

A Stet library that turns purchases, refunds and trial offers into loyalty tiers, with a small command that drives it. For any date, it gives a member's tier, why they hold it, and what they need to keep it or to move up.

## How tiers work
A purchase earns its amount, and one visit if it's made for the terms' visit minimum or more. Smaller ones never add up to a visit. A threshold is met when both its spending and its visits are. A member holds the highest tier among their unexpired claims, or the base tier if they have none.

| Claim | Starts | Ends |
|-|-|-|
| Qualified | when one qualifying year's credit meets the tier's threshold | with the next qualifying year |
| Soft landing | when a yearly review would drop an earned tier by two levels or more. It's for the tier one below | after a year |
| Trial | on the offer's first day | when its target is met, or on the offer's last day |
| Won trial | when purchases during the offer meet its target | with the qualifying year after the one in which the offer ends |
| Lifetime | when all years' credit meets the tier's lifetime threshold | never |

A member's *earned tier* is the highest among their unexpired claims other than loans. While a trial holds them above it, they're shown how to keep both, and how to move up from the earned one.

From the day of a part refund, everything is worked out as if its purchase had been made for that much less. But a visit stays while any of its purchase is left, even less than the minimum. From the day that refunds have taken it all, it's as if it had never been made.

A refund's one trace is the list of *losses*: the days on which the member's tier was lower both than on the day before and than it would have been without that day's refunds. The tier that was lost is the lower of those two. A refund that leaves that day's tier alone is no loss, even if it lowers the earned tier or shortens a claim. The renewal shows what to do about that.

### Exchanges
The activity can't tell an exchange from a return and a new purchase, so even an exchange at the same price can cost a tier if it's recorded as both. The refund takes credit from the old purchase's year and trials, and the new purchase counts only on its own date. That can undo a won trial whose offer has ended, or a tier that a December purchase earned if it's exchanged in January.

So record only an exchange's difference:
- nothing, if it's even;
- a part refund of the old purchase, if the new item costs less;
- a purchase, if it costs more.

## The command
    stet build
    tmp/main demo/terms.json demo/activity.jsonl --on 2026-06-01 --member ann

prints

    ann is Silver on 2026-06-01: dropped one level from Gold at the yearly review
      This year (2026-01-01 to 2026-12-31): spent 89.50 in 1 visit
      Lifetime: spent 1,139.50 in 3 visits
      Claims:
        Silver from 2026-01-01 through 2026-12-31: dropped one level from Gold at the yearly review
      To keep Silver, and not drop to Member on 2027-01-01:
        spend 160.50 more by 2026-12-31 (yearly threshold)
        or spend 3,860.50 more by 2026-12-31 (lifetime threshold)
      To move up:
        Gold: spend 910.50 more and make 1 more visit by 2026-12-31 (yearly threshold)
        Platinum: spend 2,910.50 more and make 2 more visits by 2026-12-31 (yearly threshold)

Where the visit minimum is above 0, one more line follows "Lifetime:":

      A visit is a purchase of 10.00 or more.

A higher tier can be the easiest way to keep this one, by its lifetime threshold or by the soft landing that follows it. Such a route is listed too, and ends with "which earns Gold".

Under a higher trial, a second renewal follows the first, unless the earned tier is the base or is held for life:

      To keep Gold as the earned tier, and not drop to Silver on 2027-01-01:
        spend 10.00 more by 2026-12-31 (yearly threshold)
        or spend 800.00 more by 2026-12-31 (target of trial winter), which earns Platinum

The upgrades are the routes to every tier above the earned one, including the target of each open trial of such a tier. While a loan holds the member above their earned tier, the heading names it:

      To move up from Member as the earned tier:
        Silver: spend 10.00 more by 2026-12-31 (yearly threshold)
        Silver: spend 4,760.00 more (lifetime threshold)
        Gold: spend 760.00 more and make 1 more visit by 2026-12-31 (yearly threshold)
        Platinum: spend 800.00 more by 2027-01-31 (target of trial winter)
        Platinum: spend 2,760.00 more and make 2 more visits by 2026-12-31 (yearly threshold)

Losses from this qualifying year and the one before follow the claims:

      Lost to refunds:
        2026-04-10: Silver in place of Gold, after the refund of e2
        2026-05-04: Member in place of Silver, after the refund of 400.00 of e1

An amount is the total of that day's refunds, where they took less than the purchase's original amount.

`--member` shows the member whose name has exactly the bytes given, so a name that isn't UTF-8 is unknown. Join a name that starts with a dash to the option, as in `--member=-x`. No argument can carry a name that holds U+0000, or one that's longer than the system allows. Such a name is accepted and is in the full report, but `--member` can't find it.

Without `--member` it shows everyone, and without `--on` it uses today's date in UTC. `--history` adds the claims that have ended and the older losses. `--json` prints a line of JSON for each member, with the whole standing: that includes `earned_tier`, any `earned_renewal`, and all the `refund_losses`. Each loss has `purchases`, and `parts` for those that are shown with an amount, as in `[{"purchase":"e1","amount":400.00}]`. It exits with 1 for bad data or an unknown member, and with 2 for a bad command line, a file that can't be read or output that can't be written.

The terms, as in [demo/terms.json](demo/terms.json), list the tiers from lowest to highest. `base` (the base tier's name), `first_month` (when a qualifying year starts), `visit_minimum` (an amount, 0 if it's left out) and a tier's `lifetime` are optional, and a threshold may leave out `spend` or `visits`.

The activity file, or `-` for standard input, has these lines in any order:

    {"type":"purchase","member":"ann","id":"a3","date":"2025-12-20","amount":300}
    {"type":"refund","member":"ann","purchase":"a3","date":"2026-01-08"}
    {"type":"refund","member":"ann","purchase":"a3","id":"r1","date":"2025-12-27","amount":40}
    {"type":"trial","member":"bob","id":"summer","tier":"Platinum","starts":"2026-05-01","ends":"2026-07-31","target":{"spend":800,"visits":2}}

A refund with an `amount` is a part refund. The amount is above 0, and it must have an `id`. A refund without an amount takes all that's left after any part refunds of the same day, and its `id` is optional. These refuse the file, whatever day it's asked about, and where refunds clash the last of their lines is named:
- a refund of an unknown purchase, or one that's dated before its purchase;
- two of a member's refunds with the same id;
- part refunds that add up to more than their purchase;
- a part refund that's dated after its purchase's refund without an amount;
- a refund without an amount, when the purchase has another or part refunds take all of it.

## The library
The library is src/loyalty/, and [loyalty.stet](src/loyalty/loyalty.stet) lists its types. It reads no files and no clock. To use it in another project, run `stet add THIS_FOLDER/src/loyalty rewards/loyalty` there, and import `rewards/loyalty`.

Make a `Program` from your terms and a `Member` for each person. Call `purchase`, `refund`, `refund_part` and `offer_trial`, and then `Standing.new(member, date)`. `refund(purchase_id, date)` takes the refund's id as an optional third argument, and a part refund is `refund_part(purchase_id, PartRefund { id, date, amount })`. [demo/example.stet](demo/example.stet) is a whole program to start from:

    stet build demo/example.stet -o tmp/example && tmp/example

## What's proved, and what's tested
Proved of the library, for every ladder, history and date:
- **Terms** are accepted exactly when their names differ and their thresholds rise. The program then has just the names, thresholds, first month and visit minimum that it was given.
- **A valid purchase or offer is accepted,** and so is a refund, unless it's one of those that are listed as refused under "The command". Nothing else is accepted, and whatever is refused changes nothing.
- **A purchase** adds its whole amount to its own year, from its date on, and one visit exactly when it's made for the minimum or more. One below the minimum never changes the visits of a year, a trial or a lifetime, however it's refunded.
- **A part refund** takes just its amount, from its purchase's year and no other, from the refund's date on. A visit goes exactly when nothing of its purchase is left, whatever the minimum. **A refund without an amount** takes just the rest and any visit, in the same way.
- **A purchase's refunds never take back more than it earned,** however they're split or ordered.
- **The claims** in a standing are those in the table above. A threshold or target that's met gives its claim, from the first day on which it's met to the day in the table, and one that isn't met gives none. A soft landing is given when it's due, and only then.
- **The tier** is the highest that any unexpired claim supports. Its basis is the claim that lasts longest, and then an earned one before a loan. The credit that's shown is that of the purchases that count on the day.
- **The earned tier** is the highest that an unexpired claim other than a loan supports. It has a renewal of its own exactly when a loan is above it, and it's neither the base tier nor held for life.
- **Unless a refund comes between two days,** an earned tier falls by at most one level for each review between them, and lifetime status lasts.
- **Buying** never lowers the tier.
- **A purchase that has all been refunded gains nothing.** From that day on, the tier, the earned tier and the credit are as if it had never been made.
- **A purchase that has been partly refunded** gives the tier, the earned tier and the credit of one for what's left. The exception is that a visit stays a visit, even if what's left is below the minimum.
- **A renewal is exact.** What a member buys by their tier's last day keeps that tier, or gives a higher one, exactly when it completes one of the routes. If they do nothing, they fall to the tier that's shown.
- **The earned tier's renewal is exact** too. Loans count neither as keeping that tier nor toward the one that it falls to.
- **An upgrade is exact** in the same way, for the rest of the qualifying year. What a member buys earns a tier above their earned one exactly when it completes a route to that tier or a higher one, whatever is on loan.
- **No loan hides an upgrade.** Every tier above the earned one has a route for its yearly threshold, any lifetime threshold and each of its open trials, and there's no other route. Completing one is just what it takes to meet that threshold or target. Each opens on the standing's day, and closes with the year or the offer, or never if it's for lifetime status.
- **The losses** are just the days so far on which the tier was lower both than on the day before and than it would have been without that day's refunds of earlier purchases, oldest first. A refund on its purchase's own day is never a loss. Each loss is from the lower of those two tiers to the one that was left, and names those purchases in byte order. It gives the amount that came back of a purchase that day exactly when that's less than its original amount.
- **A loss is never of a tier above the one that the member held the day before.**
- **Checking terms, recording activity and working out a standing never panic,** unless memory runs out.

Where the proofs stop:
- They suppose that the terms never change. New terms, such as a higher visit minimum, apply to the whole history. So they can drop a member by several levels at once, or take lifetime status away.
- Completing a route takes both its spending and its visits, and each visit takes a purchase of the minimum or more. So a route can cost more than the spending that it shows.
- Renewals and upgrades are proved exact only if nothing happens but new purchases: no refund, no new offer, no late record of an earlier purchase, and nothing already recorded for a later day. The new purchases have to be accepted, and the day of the fall can be no later than the year 9996.
- The proofs end at the `Standing`. Nothing in the command is proved.
- They hold the code to this README as it's restated in [entry.stet](src/loyalty/entry.stet), [ledger.stet](src/loyalty/ledger.stet), [rules.stet](src/loyalty/rules.stet), [review.stet](src/loyalty/review.stet), [trial.stet](src/loyalty/trial.stet), [future.stet](src/loyalty/future.stet), [proofs/routes.stet](src/loyalty/proofs/routes.stet) and [losses.stet](src/loyalty/losses.stet), so they can't show that the spec was read rightly. Those read the terms and compare dates through a few of the code's own one-line helpers. `Program.new`'s claims cover the ones that read the terms, and the model below uses none of them.

The claims to start from are on `Program.new`, `Standing.new` and `Member`'s methods, and in [proved.stet](src/loyalty/proved.stet).

Only tested, on generated histories with up to five tiers, any first month, and a visit minimum or none:
- That no claim is listed twice, and that the oldest comes first. A plain model checks this, along with every claim's basis and dates.
- That each route names the tier that it earns, and the right threshold or trial. That a renewal's routes open no earlier than the standing's day, and each asks for something.
- That the upgrades are in order, and none is listed twice. The plain model checks the whole list.
- That a refunded purchase, or part of one, leaves no trace in the rest of a standing but for the losses, and that anything dated after its day leaves none at all.
- That a loss names no purchase twice. The plain model checks this, along with the rest of each loss and the earned tier.
- That the order in which activity was recorded never changes a standing.

That `--member` shows just the member whose name has the bytes given is only tested, on generated names.

Only tested on examples: the order of a renewal's routes, that trials which tie go by their ids, which reason a refusal gives, reading the files, the rest of the command line, and the report in words and in JSON. That includes the line on the minimum, and that a minimum of 0 leaves the report as it is with none.

Checked at run time: that amounts, dates, targets and names are in range as they're made or read, and that a level given to `Program.tier` or `Program.terms_of` exists.
