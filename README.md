# Loyalty Tier Standing

Members of a rewards program keep asking why they're Silver, and when they'll be Gold. This Stet library works that out from the operator's terms and each member's purchases, refunds and trial offers. For any date, it gives a member's tier, why they hold it, and what they need to keep it or to move up. A small command drives it.

## A first report
Run these from the top of the project, to see where one of the demo's members stands:

    stet build
    tmp/main demo/terms.json demo/activity.jsonl --on 2026-06-01 --member ann

The second command prints:

    ann is Silver on 2026-06-01: dropped one level from Gold at the yearly review
      This year (2026-01-01 to 2026-12-31): spent 89.50 in 1 visit
      Lifetime: spent 1,139.50 in 3 visits
      Claims:
        Silver from 2026-01-01 through 2026-12-31: dropped one level from Gold at the yearly review
      To keep Silver, and not drop to Member on 2027-01-01:
        spend 160.50 more by 2026-12-31 (yearly threshold)
        or spend 3,860.50 more by 2026-12-31 (lifetime threshold)
      To move up:
        Gold: spend 910.50 more and make 1 more visit by 2026-12-31 (yearly threshold)
        Platinum: spend 2,910.50 more and make 2 more visits by 2026-12-31 (yearly threshold)

Ann earned Gold in 2024, and earned nothing in 2025, so she has come down one level. The whole answer is her *standing*. Each line that says what to spend is a *route*. The routes that keep her tier are its *renewal*, and those that move her up are her *upgrades*.

## How tiers work
A purchase earns *credit*: its amount, and one visit if it's made for the terms' visit minimum or more. Smaller ones never add up to a visit. A threshold is met when both its spending and its visits are.

A *claim* is one reason to hold a tier. A member holds the highest tier among their unexpired claims, or the base tier if they have none.

| Claim | Starts | Ends |
|-|-|-|
| Qualified | when one qualifying year's credit meets the tier's threshold | with the next qualifying year |
| Soft landing | when a yearly review would drop an earned tier by two levels or more. It's for the tier one below | after a year |
| Trial | on the offer's first day | when its target is met, or on the offer's last day |
| Won trial | when purchases during the offer meet its target | with the qualifying year after the one in which the offer ends |
| Lifetime | when all years' credit meets the tier's lifetime threshold | never |

A trial only lends its tier, so its claim is called a *loan*. A member's *earned tier* is the highest among their unexpired claims other than loans, or else the base tier.

From the day of a part refund, everything is worked out as if its purchase had been made for that much less. But a visit stays while any of its purchase is left, even less than the minimum. From the day that refunds have taken it all, it's as if it had never been made.

## The input files
### The terms
The first file gives the terms as JSON, with the tiers from lowest to highest. This is [demo/terms.json](demo/terms.json):

    {
      "base": "Member",
      "first_month": 1,
      "tiers": [
        {"name": "Silver", "yearly": {"spend": 250, "visits": 1}, "lifetime": {"spend": 5000}},
        {"name": "Gold", "yearly": {"spend": 1000, "visits": 2}},
        {"name": "Platinum", "yearly": {"spend": 3000, "visits": 3}}
      ]
    }

A tier may leave out its `lifetime` threshold, and a threshold may leave out `spend` or `visits`. These three fields are optional too:
- `base` names the base tier, which is Member by default.
- `first_month` is the month in which a qualifying year starts, which is January by default.
- `visit_minimum` is the least that a purchase can be made for and count as a visit, which is 0 by default.

### The activity
The second file, or `-` for standard input, has a line of JSON for each purchase, refund and trial offer, in any order. [demo/activity.jsonl](demo/activity.jsonl) is one. These are the four kinds of line:

    {"type":"purchase","member":"ann","id":"a3","date":"2025-12-20","amount":300}
    {"type":"refund","member":"ann","purchase":"a3","date":"2026-01-08"}
    {"type":"refund","member":"ann","purchase":"a3","id":"r1","date":"2025-12-27","amount":40}
    {"type":"trial","member":"bob","id":"summer","tier":"Platinum","starts":"2026-05-01","ends":"2026-07-31","target":{"spend":800,"visits":2}}

A refund with an `amount` is a part refund. The amount is above 0, and the refund must have an `id`. A refund without an amount takes all that's left after any part refunds of the same day, and its `id` is optional.

The command refuses a file that has any of these, whatever day it's asked about. Where refunds clash, it names the last of their lines.
- A refund is of an unknown purchase, or is dated before its purchase.
- Two of a member's refunds have the same id.
- Part refunds add up to more than their purchase.
- A part refund is dated after its purchase's refund without an amount.
- A purchase has two refunds without an amount, or has one when part refunds take all of it.

### Recording an exchange
The activity can't tell an exchange from a return and a new purchase, so even an exchange at the same price can cost a tier if it's recorded as both. The refund takes credit from the old purchase's year and trials, and the new purchase counts only on its own date. That can undo a won trial whose offer has ended, or a tier that a December purchase earned if it's exchanged in January.

So record only an exchange's difference:
- nothing, if it's even;
- a part refund of the old purchase, if the new item costs less;
- a purchase, if it costs more.

## The command
    tmp/main TERMS ACTIVITY [--on DATE] [--member NAME] [--history] [--json]

- `--on` gives the day to report on. Without it, the command uses today's date in UTC.
- `--member` shows one member, and without it everyone is shown.
- `--history` adds the claims that have ended, and the older losses to refunds.
- `--json` prints a line of JSON for each member, with the whole standing. That includes `earned_tier`, any `earned_renewal`, and all the `refund_losses`.

The command exits with 1 for bad data or an unknown member. It exits with 2 for a bad command line, a file that can't be read or output that can't be written.

`--member` shows the member whose name has exactly the bytes given, so a name that isn't UTF-8 is unknown. Join a name that starts with a dash to the option, as in `--member=-x`. No argument can carry a name that holds U+0000, or one that's longer than the system allows. Such a name is accepted and is in the full report, but `--member` can't find it.

## The report's other lines
### Under a loan
In the demo, Bob has earned Silver, and a trial lends him Platinum.

    tmp/main demo/terms.json demo/activity.jsonl --on 2026-06-01 --member bob

His report ends:

      To keep Platinum, and not drop to Silver on 2026-08-01:
        spend 480.00 more and make 1 more visit by 2026-07-31 (target of trial summer)
        or spend 2,680.00 more and make 2 more visits by 2026-07-31 (yearly threshold)
      To keep Silver as the earned tier, and not drop to Member on 2028-01-01:
        spend 250.00 more and make 1 more visit by 2027-12-31 (yearly threshold, counting from 2027-01-01)
        or spend 680.00 more and make 1 more visit by 2026-12-31 (yearly threshold), which earns Gold
        or spend 480.00 more and make 1 more visit by 2026-07-31 (target of trial summer), which earns Platinum
        or spend 4,680.00 more by 2027-12-31 (lifetime threshold)
      To move up from Silver as the earned tier:
        Gold: spend 680.00 more and make 1 more visit by 2026-12-31 (yearly threshold)
        Platinum: spend 480.00 more and make 1 more visit by 2026-07-31 (target of trial summer)
        Platinum: spend 2,680.00 more and make 2 more visits by 2026-12-31 (yearly threshold)

While a loan holds a member above their earned tier, that tier has a second renewal, unless it's the base tier or is held for life. The heading of the upgrades then names it too. The upgrades are always the routes to every tier above the earned one, including the target of each open trial of such a tier.

In any renewal, a higher tier can be the easiest way to keep this one, by its lifetime threshold or by the soft landing that follows it. Such a route says which tier it earns.

### Losses to refunds
A refund's one trace is the list of *losses*. A loss is a day on which the member's tier was lower both than on the day before and than it would have been without that day's refunds. The tier that was lost is the lower of those two. Here Eve earns Gold, and then has two refunds:

    tmp/main demo/terms.json - --on 2026-06-01 <<'END'
    {"type":"purchase","member":"eve","id":"e1","date":"2026-02-01","amount":600}
    {"type":"purchase","member":"eve","id":"e2","date":"2026-03-01","amount":500}
    {"type":"refund","member":"eve","purchase":"e2","date":"2026-04-10"}
    {"type":"refund","member":"eve","purchase":"e1","id":"r1","date":"2026-05-04","amount":400}
    END

Her report includes:

      Lost to refunds:
        2026-04-10: Silver in place of Gold, after the refund of e2
        2026-05-04: Member in place of Silver, after the refund of 400.00 of e1

The losses follow any claims, oldest first. Without `--history`, the words have only those from this qualifying year and the one before.

A loss names each earlier purchase that had a refund that day, in the byte order of their ids. It gives the total of that day's refunds of a purchase where they took less than its original amount. In JSON, a loss has `purchases`, and `parts` for those with an amount, as in `[{"purchase":"e1","amount":400.00}]`.

A refund on its purchase's own day is never a loss. Nor is one that leaves that day's tier alone, even if it lowers the earned tier or shortens a claim. The renewal shows what to do about that.

### The visit minimum
Where the minimum is above 0, one more line follows "Lifetime:". For a minimum of 10, it says "A visit is a purchase of 10.00 or more."

## The library
The library is src/loyalty/, and [loyalty.stet](src/loyalty/loyalty.stet) lists its types. It reads no files and no clock. To use it in another project, run `stet add THIS_FOLDER/src/loyalty rewards/loyalty` there, and import `rewards/loyalty`.

Make a `Program` from your terms and a `Member` for each person. Call `purchase`, `refund`, `refund_part` and `offer_trial`, and then `Standing.new(member, date)`. `refund(purchase_id, date)` takes the refund's id as an optional third argument, and a part refund is `refund_part(purchase_id, PartRefund { id, date, amount })`. [demo/example.stet](demo/example.stet) is a whole program to start from:

    stet build demo/example.stet -o tmp/example && tmp/example

## What's proved
The library's rules are proved for all terms, histories and dates, within the limits under "Where the proofs stop". Nothing in the command is proved. `stet prove` checks the proofs. To read what they state, start from `Program.new`, `Member`'s methods, `Standing.new` and [proved.stet](src/loyalty/proved.stet).

### What's accepted
- Terms are accepted exactly when their names differ and their thresholds rise. The program then has just the names, thresholds, first month and visit minimum that it was given.
- A valid purchase or offer is accepted, and so is a refund that isn't listed as refused under "The activity". Nothing else is accepted, and whatever is refused changes nothing.
- Checking terms, recording activity and working out a standing never panic, unless memory runs out.

### Credit
- A purchase adds its whole amount to its own year, from its date on, and one visit exactly when it's made for the minimum or more. One below the minimum never changes the visits of a year, a trial or a lifetime, however it's refunded.
- A refund takes just its amount, or just the rest if it has none, from its purchase's year and no other, from the refund's date on. A visit goes exactly when nothing of its purchase is left, whatever the minimum. A purchase's refunds never take back more than it earned, however they're split or ordered.
- The credit that's shown is that of the purchases that count on the day.

### Tiers
- A standing's claims are those in the table above. A threshold or target that's met gives its claim, from the first day on which it's met to the day in the table, and one that isn't met gives none. A soft landing is given when it's due, and only then.
- The tier is the highest that any unexpired claim supports, and the earned tier is the highest without loans. The tier's basis is the claim that lasts longest, and then an earned one before a loan.
- Buying never lowers the tier. Unless a refund comes between two days, the earned tier falls by at most one level for each review between them, and lifetime status lasts.
- After refunds, the tier, the earned tier and the credit are as if the purchase had been made for what's left of it, or never made if nothing is. The exception is that a visit stays a visit, even if what's left is below the minimum.

### Renewals and upgrades
- What a member buys by their tier's last day keeps that tier, or gives a higher one, exactly when it completes one of the renewal's routes. If they do nothing, they fall to the tier that's shown.
- The earned tier has a renewal of its own exactly when a loan is above it, and it's neither the base tier nor held for life. That renewal is as exact, and loans count neither as keeping the tier nor toward the one that it falls to.
- For the rest of the qualifying year, what a member buys earns a tier above their earned one exactly when it completes an upgrade to that tier or a higher one, whatever is on loan.
- Every tier above the earned one has an upgrade for its yearly threshold, any lifetime threshold and each of its open trials, and there's no other. Completing one is just what it takes to meet that threshold or target. Each opens on the standing's day, and closes with the year or the offer, or never if it's for lifetime status.

### Losses
- The losses are just the days so far that "Losses to refunds" describes, oldest first, each with the tiers, purchases and amounts that it gives.
- A loss is never of a tier above the one that the member held the day before.

### Where the proofs stop
- They end at the `Standing`, so they don't cover reading the files or writing the report.
- They suppose that the terms never change. New terms, such as a higher visit minimum, apply to the whole history. So they can drop a member by several levels at once, or take lifetime status away.
- Completing a route takes both its spending and its visits, and each visit takes a purchase of the minimum or more. So a route can cost more than the spending that it shows.
- Renewals and upgrades are proved exact only if nothing happens but new purchases: no refund, no new offer, no late record of an earlier purchase, and nothing already recorded for a later day. The new purchases have to be accepted, and the day of the fall can be no later than the year 9996.
- They hold the code to this README as it's restated in the `spec fn`s of src/loyalty/, so they can't show that the spec was read rightly. Those read the terms and compare dates through a few of the code's own one-line helpers. `Program.new`'s claims cover the ones that read the terms, and the tests' plain model uses none of them.

## What's only tested
`stet test --scripts` runs the tests. These are tried on generated histories, with up to five tiers, any first month, and a visit minimum or none:
- No claim or upgrade is listed twice, both lists are in order, and a loss names no purchase twice. A slow, plain model checks these, along with the earned tier and all the rest of each claim, upgrade and loss.
- Each route names the tier that it earns, and the right threshold or trial. A renewal's routes open no earlier than the standing's day, and each asks for something.
- A refunded purchase, or part of one, leaves no trace in the rest of a standing but for the losses. Anything that's dated after a standing's day leaves none at all.
- The order in which activity was recorded never changes a standing.

That `--member` shows just the member whose name has the bytes given is tried on generated names.

These are only tried on examples:
- In the library, they are the order of a renewal's routes, that trials which tie go by their ids, and which reason a refusal gives.
- In the command, they are reading the files, the rest of the command line, and the report in words and in JSON. That includes the line on the minimum, and that a minimum of 0 leaves the report as it is with none.

Two things are checked as the program runs. Amounts, dates, targets and names have to be in range as they're made or read, and a level that's given to `Program.tier` or `Program.terms_of` has to exist.
