# Reviews

## 2027-01-08, at 831f7ba

### What I tried
- About 170,000 random replays, with each printed history checked against its input: the order of
  edits, each quote's terms and freshness, the 10 seconds of rule 8, the waits and the count under
  `--patience`, and rule 12. They had 1 to 7 nodes, loss, duplicates, overlapping outages, busy
  offices fighting over a deal, and candidates cut off during their votes. None broke a rule.
- Odd files and options: a byte order mark, CRLF, odd deal names, no last newline, a link, a pipe, a
  folder, huge numbers, the last allowed day, and zero or malformed times. None went wrong.
- About 100 runs of 20,000 to 100,000 lines, from all at one instant to spread over a month, with
  outages and loss. Those led to the bug below.

### Bug
**One idle node that's cut off turns a run of a second into minutes, though nobody is waiting.**

    seq 1000 | sed 's/.*/1h deal& asia price 900/' > deals.txt
    tmp/main --activity deals.txt --days 30 --outage europe-3 0h 30d

- Right: seconds at most. Each deal's one edit is confirmed in about 3 ms, and nothing happens after
  that. README.md warns that a long outage is slow because waiting edits and quotes are retried, but
  here there are none.
- Seen: 117 seconds. It takes 0.02 seconds with no outage, and 0.5 with `--outage europe-3 0h 2h`,
  which prints exactly the same. `--patience 30s` doesn't help. The answers are right.
- Made-up deals too: `--summary --deals 1000 --days 30 --edits 1 --rushes 0` takes 1.3 seconds, and
  141 with `--outage asia-3 0h 30d`, in which the longest wait is 1.6 s.

### For the owner to decide
NOTES.md allows each of these, so I don't count them as bugs, but each could hurt or mislead a user.
Each input is an activity file, with `;` between its lines.

1. **A price that staff walked away from replaces a newer one.** This is NOTES.md's open question.
   `1h c asia price 900; 2h c europe price 800; 5h c asia price 950`, with
   `--nodes 1 --patience 30s --outage europe-1 2h 9h`. The $800 had reached no node when staff gave
   up at 02:00:30, and the ticket says that they stop retrying. Yet it's committed at 09:00:02, and
   the final terms are $800, not $950.
2. **Staff give up on a working network, behind an edit that they gave up on hours ago.**
   `1h c asia price 900; 2h45s c europe price 800; 9h1s c europe quote; 9h2s c europe pay 30`, with
   `--patience 30s --outage europe 2h 9h`. The last two are made after the outage, and both show
   `gave up`, since the $800 isn't resent until 09:00:47.
3. **A failed leader can stay in place once staff have given up.**
   `1h c asia price 900; 3h c asia price 950`, with
   `--patience 30s --outage asia-1 2h 26h --outage americas 3h 3h1m`. The $950 is never committed,
   though eight nodes of nine work from 03:01 on. And with patience under a second, no quote is ever
   retried, so all are given up until some edit has the leader replaced.
4. **A third region's outage can stop a deal for hours.**
   `1h c asia price 900; 2h c europe price 800; 3h c asia price 950`, with
   `--window 1 --margin 1 --outage americas 2h150ms 9h`. The Americas fail between Europe's check
   and its vote. Europe waits 7 hours and Asia 6, though both are healthy.
5. **A printed wait can be longer than the patience,** though the ticket says that no reported one
   is. `1h c asia price 900; 3h c europe price 800`, with
   `--patience 1190ms --outage europe 3h 3h1s`, prints `1.2 s`. It's only rounding.
6. **With one node to a region, two very busy offices can shut out the third.** Rule 8 starts at
   three nodes. With `--nodes 1 --window 1 --margin 1`, no faults and the file below, Asia's longest
   wait is 9 minutes 21 seconds. With two or three nodes it's 1.8 s.

       awk 'BEGIN { print "0h d americas quote"; for (t = 0; t < 600000; t += 20) {
         print t + 2 "ms d europe pay 30"
         if (t % 100 == 0) print t + 48 "ms d americas ship 9"
         if (t % 20000 == 0) print t + 387 "ms d asia price 9" } }' > busy.txt
