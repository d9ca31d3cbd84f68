#!/bin/sh
# Runs the built program, $PROGRAM, on bulk loads over a bad network, and checks its peak memory.
set -eu

if ! env time -f %M true 2> /dev/null; then
  echo "it needs GNU time" > "$SKIP_FILE"
  exit 0
fi

# Takes the number of edits, and how many come each millisecond. Allows them 10 KB each.
load() {
  seq 0 $(($1 - 1)) | awk -v rate="$2" '{ print int($1 / rate) "ms d asia price 900" }' > burst.txt
  env time -f %M -o peak "$PROGRAM" --summary --activity burst.txt --loss 20 --duplicates 20 > out
  echo "$1 edits, $2 a millisecond: $(cat peak) KB"
  grep -qE "^all +$1 +0 " out
  [ "$(cat peak)" -lt $(($1 * 10000 / 1024)) ]
}

# The small load goes first, so that a fault is found before it takes all the machine's memory.
load 25000 100
load 100000 100
load 100000 10
