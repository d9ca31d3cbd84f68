#!/bin/sh
# Runs the built program, $PROGRAM, on a deal of 100,000 lines, half of them quotes.
set -eu

# Takes the milliseconds between lines.
write_day() {
  awk -v gap="$1" 'BEGIN {
    split("asia europe americas", offices)
    for (n = 1; n <= 100000; n++) {
      printf "%dms cocoa %s %s\n", n * gap, offices[int(n / 7) % 3 + 1], n % 2 ? "price " n : "quote"
    }
  }' > day.txt
}

# Takes the same, and then any options.
replay() {
  write_day "$1"
  shift

  "$PROGRAM" --activity day.txt "$@" > out
  tail -n 14 out
  grep -qE '^all +50000 +0 ' out
  grep -qE '^quotes +50000 +0 ' out
  [ "$(grep -c 'quotes as of position' out)" = 50000 ]
}

replay 860 --outage asia-1 2h 20h
grep -qE '^quotes .*( ms| [0-9]\.[0-9] s)$' out

# With every line at one instant, each lost message has a node ask for the log thousands of times.
replay 0 --loss 1

# Staff give up on thousands of lines while Europe is cut off, and every edit still gets in.
write_day 860
"$PROGRAM" --activity day.txt --outage europe 8h 16h --patience 30s > out
tail -n 15 out
gave_up=$(grep -c ' gave up  ' out)
[ "$gave_up" -gt 10000 ]
[ "$(tail -n 1 out)" = "Times staff gave up: $gave_up" ]
[ "$(grep 'prices it at' out | grep -vc 'not committed')" = 50000 ]
