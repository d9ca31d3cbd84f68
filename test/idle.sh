#!/bin/sh
# Runs the built program, $PROGRAM, on a thousand deals that are idle for most of a long outage.
set -eu

# The outage leaves every wait as it was.
seq 1000 | sed 's/.*/1h deal& asia price 900/' > deals.txt
"$PROGRAM" --activity deals.txt --days 30 --outage europe-3 0h 2h > expected
timeout 10 "$PROGRAM" --activity deals.txt --days 30 --outage europe-3 0h 30d > out
cmp expected out

timeout 10 "$PROGRAM" --summary --deals 1000 --days 30 --edits 1 --rushes 0 \
  --outage asia-3 0h 30d > out
cat out
grep -qE '^all +90000 +0 .*( ms| [0-9]\.[0-9] s)$' out
