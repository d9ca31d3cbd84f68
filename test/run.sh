#!/bin/sh
# Runs the built program, $PROGRAM, on a small day and on a large and troubled month.
set -eu

expect_line() {
  grep -qE -- "$1" out || { echo "expected a line like '$1' in:"; tail -n 20 out; exit 1; }
}

"$PROGRAM" > out
expect_line '^all +112 +0 '
expect_line 'takes over'

# 10 deals x 30 days x (3 shifts x 100 edits + 2 rushes x 10 edits) make 96,000 edits.
"$PROGRAM" --deals 10 --days 30 --edits 100 --rushes 2 --nodes 5 --loss 5 --duplicates 5 \
  --outage europe 30h 40h --outage asia-1 100h 200h > out
expect_line '^all +96000 +0 '
[ "$(grep -cE 'a tonne|tonnes|days to pay|for week' out)" = 96000 ]

# With one node cut off for most of a month, the longest wait is under ten seconds.
"$PROGRAM" --summary --deals 2 --days 30 --edits 100 --outage asia-1 8h 700h > out
expect_line '^all +19200 +0 .*( ms| [0-9]\.[0-9] s)$'

code=0
"$PROGRAM" --nodes 0 2> out || code=$?
[ "$code" = 2 ]
expect_line nodes
