#!/bin/sh
# Runs the built program, $PROGRAM, on large and extreme inputs. It starts in an empty folder.
set -eu

expect_count() {
  count=$(grep -cF -- "$2" out || true)
  [ "$count" = "$1" ] || { echo "expected $1 lines with '$2', but got $count"; exit 1; }
}

# Prints purchases of 1.00 each, newest first. The arguments are how many members, years and purchases.
purchases() {
  awk -v members="$1" -v years="$2" -v count="$3" 'BEGIN {
    for (i = 0; i < count; i++) {
      printf "{\"type\":\"purchase\",\"member\":\"m%d\",\"id\":\"%d\",", i % members, i
      printf "\"date\":\"%04d-06-%02d\",\"amount\":1}\n", 2025 - int(i * years / count), 1 + i % 28
    }
  }'
}

cat > terms <<'END'
{"tiers": [
  {"name": "Silver", "yearly": {"spend": 1}, "lifetime": {"visits": 500000}},
  {"name": "Gold", "yearly": {"spend": 5}}
]}
END

# Many members.
purchases 50000 2 500000 | "$PROGRAM" terms - --on 2027-01-01 > out
expect_count 50000 'is Silver on 2027-01-01: dropped one level from Gold'

# One member with a very long history, asked about on the last possible day.
purchases 1 2000 500000 | "$PROGRAM" terms - --on 9996-12-31 > out
expect_count 1 'Silver from 2025-06-28 for life'

# The largest amount.
echo '{"type":"purchase","member":"m","id":"p","date":"2025-01-01","amount":92233720368547758.07}' |
  "$PROGRAM" terms - --on 2025-01-01 > out
expect_count 1 'Lifetime: spent 92,233,720,368,547,758.07 in 1 visit'
