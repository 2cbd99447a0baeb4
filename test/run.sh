#!/bin/sh
# Runs the built program, $PROGRAM, on large and extreme inputs. It starts in an empty folder.
set -eu

expect_count() {
  count=$(grep -cF -- "$2" out || true)
  [ "$count" = "$1" ] || { echo "expected $1 lines with '$2', but got $count"; exit 1; }
}

# Prints purchases of 1.00 each, newest first. The arguments are how many members, years and purchases.
purchases() {
  awk -v members="$1" -v years="$2" -v count="$3" 'BEGIN {
    for (i = 0; i < count; i++) {
      printf "{\"type\":\"purchase\",\"member\":\"m%d\",\"id\":\"%d\",", i % members, i
      printf "\"date\":\"%04d-06-%02d\",\"amount\":1}\n", 2025 - int(i * years / count), 1 + i % 28
    }
  }'
}

cat > terms <<'END'
{"tiers": [
  {"name": "Silver", "yearly": {"spend": 1}, "lifetime": {"visits": 500000}},
  {"name": "Gold", "yearly": {"spend": 5}}
]}
END

# Many members.
purchases 50000 2 500000 | "$PROGRAM" terms - --on 2027-01-01 > out
expect_count 50000 'is Silver on 2027-01-01: dropped one level from Gold'

# One member with a very long history, asked about on the last possible day.
purchases 1 2000 500000 | "$PROGRAM" terms - --on 9996-12-31 > out
expect_count 1 'Silver from 2025-06-28 for life'

# One member whose 100,000 purchases are each refunded on the next day, which costs them Silver.
awk 'BEGIN {
  for (i = 0; i < 100000; i++) {
    month = sprintf("%04d-%02d", 1 + int(i / 12), 1 + i % 12)
    printf "{\"type\":\"purchase\",\"member\":\"m\",\"id\":\"%d\",\"date\":\"%s-01\",\"amount\":1}\n", i, month
    printf "{\"type\":\"refund\",\"member\":\"m\",\"purchase\":\"%d\",\"date\":\"%s-02\"}\n", i, month
  }
}' | "$PROGRAM" terms - --on 9996-12-31 --history > out
expect_count 100000 'Member in place of Silver, after the refund of'

# On the demo's terms, 100,000 members with 20 purchases over five years, two of them refunded a
# fortnight later. Their report has to take under 10 seconds.
cat > demo_terms <<'END'
{"tiers": [
  {"name": "Silver", "yearly": {"spend": 250, "visits": 1}, "lifetime": {"spend": 5000}},
  {"name": "Gold", "yearly": {"spend": 1000, "visits": 2}},
  {"name": "Platinum", "yearly": {"spend": 3000, "visits": 3}}
]}
END
awk 'BEGIN {
  for (i = 0; i < 2000000; i++) {
    member = i % 100000; id = int(i / 100000)
    month = sprintf("%d-%02d", 2022 + int(id / 4), 1 + id % 4 * 3)
    printf "{\"type\":\"purchase\",\"member\":\"m%d\",\"id\":\"%d\",", member, id
    printf "\"date\":\"%s-01\",\"amount\":250}\n", month
    if (id == 3 || id == 12) {
      printf "{\"type\":\"refund\",\"member\":\"m%d\",\"purchase\":\"%d\",", member, id
      printf "\"date\":\"%s-15\"}\n", month
    }
  }
}' > activity
timeout 10 "$PROGRAM" demo_terms activity --on 2026-12-31 --json > out
expect_count 100000 '"refund_losses":[{"date":"2022-10-15","purchases":["3"],'

# The same members, with four part refunds each as well. The first costs them Gold.
awk 'BEGIN {
  for (i = 0; i < 400000; i++) {
    member = i % 100000; id = 7 + 4 * int(i / 100000)
    printf "{\"type\":\"refund\",\"member\":\"m%d\",\"purchase\":\"%d\",", member, id
    printf "\"id\":\"r%d\",\"date\":\"%d-10-15\",\"amount\":25.50}\n", id, 2022 + int(id / 4)
  }
}' >> activity
timeout 10 "$PROGRAM" demo_terms activity --on 2026-12-31 --json > out
expect_count 100000 '"parts":[{"purchase":"7","amount":25.50}]'

# With a minimum of 250.00, every purchase that's left is still a visit. With a cent more, none is.
sed '1s/{/{"visit_minimum": 250, /' demo_terms > minimum_terms
timeout 10 "$PROGRAM" minimum_terms activity --on 2026-12-31 > out
expect_count 100000 'Lifetime: spent 4,398.00 in 18 visits'

sed '1s/{/{"visit_minimum": 250.01, /' demo_terms > minimum_terms
timeout 10 "$PROGRAM" minimum_terms activity --on 2026-12-31 > out
expect_count 100000 'Lifetime: spent 4,398.00 in 0 visits'

# The same members, each with an open trial as well.
awk 'BEGIN {
  for (member = 0; member < 100000; member++) {
    printf "{\"type\":\"trial\",\"member\":\"m%d\",\"id\":\"winter\",\"tier\":\"Platinum\",", member
    printf "\"starts\":\"2026-11-01\",\"ends\":\"2027-01-31\",\"target\":{\"spend\":800}}\n"
  }
}' >> activity
timeout 10 "$PROGRAM" demo_terms activity --on 2026-12-31 --json > out
expect_count 100000 '"upgrades":[{"tier":{"level":2,"name":"Gold"},"way":"yearly","shortfall":{"spend":25.50,'

# Prints a purchase, and the parts of 0.10 in which it all comes back, ten a day. The argument is
# how many parts.
returned_in_parts() {
  awk -v count="$1" 'BEGIN {
    printf "{\"type\":\"purchase\",\"member\":\"m\",\"id\":\"p\","
    printf "\"date\":\"2023-12-31\",\"amount\":%d}\n", count / 10
    for (i = 0; i < count; i++) {
      day = int(i / 10)
      printf "{\"type\":\"refund\",\"member\":\"m\",\"purchase\":\"p\",\"id\":\"%d\",\"amount\":0.10,", i
      printf "\"date\":\"%d-%02d-%02d\"}\n", 2024 + int(day / 336), 1 + int(day / 28) % 12, 1 + day % 28
    }
  }'
}

returned_in_parts 10000 > activity
timeout 10 "$PROGRAM" demo_terms activity --on 2026-12-31 --json > out
expect_count 1 '"lifetime_credit":{"spend":0.00,"visits":0}'

# A hundred times as many, which would show any work that grows with the square of the parts.
returned_in_parts 1000000 > activity
timeout 10 "$PROGRAM" demo_terms activity --on 9996-12-31 --history > out
expect_count 1 'Member in place of Silver, after the refund of 1.00 of p'

# A real argument's bytes, which a simulated machine only stands in for.
printf '%s\n' '{"type":"purchase","member":"x\udbff\ude80","id":"p","date":"2026-02-01","amount":600}' > activity
"$PROGRAM" demo_terms activity --on 2026-03-01 > everyone
"$PROGRAM" demo_terms activity --on 2026-03-01 --member "$(printf 'x\364\217\272\200')" > out
cmp everyone out
code=0
"$PROGRAM" demo_terms activity --on 2026-03-01 --member "$(printf 'x\200')" > out 2> err || code=$?
[ "$code" = 1 ] && [ ! -s out ] || { echo "expected no report and exit code 1, but got $code"; exit 1; }

# The largest amount.
echo '{"type":"purchase","member":"m","id":"p","date":"2025-01-01","amount":92233720368547758.07}' > activity
"$PROGRAM" terms activity --on 2025-01-01 > out
expect_count 1 'Lifetime: spent 92,233,720,368,547,758.07 in 1 visit'

# The largest minimum.
sed '1s/{/{"visit_minimum": 92233720368547758.07, /' terms > minimum_terms
"$PROGRAM" minimum_terms activity --on 2025-01-01 > out
expect_count 1 'Lifetime: spent 92,233,720,368,547,758.07 in 1 visit'
expect_count 1 'A visit is a purchase of 92,233,720,368,547,758.07 or more.'

# The demo's report, when standard output is on a full disk. Not every system has such a device.
if [ -c /dev/full ]; then
  demo=$(dirname "$0")/../demo
  code=0
  "$PROGRAM" "$demo/terms.json" "$demo/activity.jsonl" --on 2026-06-01 > /dev/full 2> out || code=$?
  [ "$code" = 2 ] || { echo "expected exit code 2 on a full disk, but got $code"; exit 1; }
  expect_count 1 'loyalty: "standard output": the disk is full'
fi
