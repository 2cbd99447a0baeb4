# Loyalty Tier Standing

A Stet library that turns purchases, refunds and trial offers into loyalty tiers, with a small command that drives it. For any date, it gives a member's tier, why they hold it, and what they need to keep it or to move up.

## How tiers work
A purchase earns its amount and one visit. A threshold is met when both its spending and its visits are. A member holds the highest tier among their unexpired claims, or the base tier if they have none.

| Claim | Starts | Ends |
|-|-|-|
| Qualified | when one qualifying year's credit meets the tier's threshold | with the next qualifying year |
| Soft landing | when a yearly review would drop an earned tier by two levels or more. It's for the tier one below | after a year |
| Trial | on the offer's first day | when its target is met, or on the offer's last day |
| Won trial | when purchases during the offer meet its target | with the qualifying year after the one in which the offer ends |
| Lifetime | when all years' credit meets the tier's lifetime threshold | never |

From the day of a refund, everything is worked out as if its purchase had never been made.

## The command
    stet build
    tmp/main demo/terms.json demo/activity.jsonl --on 2026-06-01 --member ann

prints

    ann is Silver on 2026-06-01: dropped one level from Gold at the yearly review
      This year (2026-01-01 to 2026-12-31): spent 89.50 in 1 visit
      Lifetime: spent 1,139.50 in 3 visits
      Claims:
        Silver from 2026-01-01 through 2026-12-31: dropped one level from Gold at the yearly review
      To keep Silver, and not drop to Member on 2027-01-01:
        spend 160.50 more by 2026-12-31 (yearly threshold)
        or spend 3,860.50 more by 2026-12-31 (lifetime threshold)
      To move up:
        Gold: spend 910.50 more and make 1 more visit by 2026-12-31 (yearly threshold)
        Platinum: spend 2,910.50 more and make 2 more visits by 2026-12-31 (yearly threshold)

Without `--member` it shows everyone, and without `--on` it uses today's date in UTC. `--history` adds the claims that have ended, and `--json` prints a line of JSON for each member. It exits with 1 for bad data or an unknown member, and with 2 for a bad command line or a file that can't be read.

The terms, as in [demo/terms.json](demo/terms.json), list the tiers from lowest to highest. `base` (the base tier's name), `first_month` (when a qualifying year starts) and a tier's `lifetime` are optional, and a threshold may leave out `spend` or `visits`.

The activity file, or `-` for standard input, has these lines in any order:

    {"type":"purchase","member":"ann","id":"a3","date":"2025-12-20","amount":300}
    {"type":"refund","member":"ann","purchase":"a3","date":"2026-01-08"}
    {"type":"trial","member":"bob","id":"summer","tier":"Platinum","starts":"2026-05-01","ends":"2026-07-31","target":{"spend":800,"visits":2}}

## The library
The library is src/loyalty/, and [loyalty.stet](src/loyalty/loyalty.stet) lists its types. It reads no files and no clock. To use it in another project, run `stet add THIS_FOLDER/src/loyalty rewards/loyalty` there, and import `rewards/loyalty`.

Make a `Program` from your terms and a `Member` for each person. Call `purchase`, `refund` and `offer_trial`, and then `Standing.new(member, date)`. [demo/example.stet](demo/example.stet) is a whole program to start from:

    stet build demo/example.stet -o tmp/example && tmp/example

## What's proved, and what's tested
Proved:
- The tier in a standing is the highest that any of its unexpired claims supports.
- Among those claims, a tier that was earned and held at the end of a past year is followed by at least the tier below it, for all of the next year.
- In the ledger, a refund takes away exactly the amount and the visit that its purchase added, from the purchase's year and from no other. A second refund is refused, and a refused purchase or refund changes nothing.
- Given some credit and a target, the shortfall is exact: that much more meets the target, and nothing less does.

Only tested, on examples and on generated histories, some against a plain model:
- Which claims a history earns, and their dates.
- That each route to a renewal or an upgrade uses the right credit, target and deadline.
- That buying more never lowers a tier, a refunded purchase leaves no trace, and lifetime status doesn't expire.

Checking the terms and offers, reading the files and wording the report are tested on examples. That years and sums stay in range inside the library is checked at run time.
