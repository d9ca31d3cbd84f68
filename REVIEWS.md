# Reviews

## 2027-01-08, at 831f7ba

### What I tried
- About 170,000 random replays, with each printed history checked against its input: the order of
  edits, each quote's terms and freshness, the 10 seconds of rule 8, the waits and the count under
  `--patience`, and rule 12. They had 1 to 7 nodes, loss, duplicates, overlapping outages, busy
  offices fighting over a deal, and candidates cut off during their votes. None broke a rule.
- Odd files and options: a byte order mark, CRLF, odd deal names, no last newline, a link, a pipe, a
  folder, huge numbers, the last allowed day, and zero or malformed times. None went wrong.
- About 100 runs of 20,000 to 100,000 lines, from all at one instant to spread over a month, with
  outages and loss. Those led to the bug below.

### Bug
**One idle node that's cut off turns a run of a second into minutes, though nobody is waiting.**

    seq 1000 | sed 's/.*/1h deal& asia price 900/' > deals.txt
    tmp/main --activity deals.txt --days 30 --outage europe-3 0h 30d

- Right: seconds at most. Each deal's one edit is confirmed in about 3 ms, and nothing happens after
  that. README.md warns that a long outage is slow because waiting edits and quotes are retried, but
  here there are none.
- Seen: 117 seconds. It takes 0.02 seconds with no outage, and 0.5 with `--outage europe-3 0h 2h`,
  which prints exactly the same. `--patience 30s` doesn't help. The answers are right.
- Made-up deals too: `--summary --deals 1000 --days 30 --edits 1 --rushes 0` takes 1.3 seconds, and
  141 with `--outage asia-3 0h 30d`, in which the longest wait is 1.6 s.

### For the owner to decide
NOTES.md allows each of these, so I don't count them as bugs, but each could hurt or mislead a user.
Each input is an activity file, with `;` between its lines.

1. **A price that staff walked away from replaces a newer one.** This is NOTES.md's open question.
   `1h c asia price 900; 2h c europe price 800; 5h c asia price 950`, with
   `--nodes 1 --patience 30s --outage europe-1 2h 9h`. The $800 had reached no node when staff gave
   up at 02:00:30, and the ticket says that they stop retrying. Yet it's committed at 09:00:02, and
   the final terms are $800, not $950.
2. **Staff give up on a working network, behind an edit that they gave up on hours ago.**
   `1h c asia price 900; 2h45s c europe price 800; 9h1s c europe quote; 9h2s c europe pay 30`, with
   `--patience 30s --outage europe 2h 9h`. The last two are made after the outage, and both show
   `gave up`, since the $800 isn't resent until 09:00:47.
3. **A failed leader can stay in place once staff have given up.**
   `1h c asia price 900; 3h c asia price 950`, with
   `--patience 30s --outage asia-1 2h 26h --outage americas 3h 3h1m`. The $950 is never committed,
   though eight nodes of nine work from 03:01 on. And with patience under a second, no quote is ever
   retried, so all are given up until some edit has the leader replaced.
4. **A third region's outage can stop a deal for hours.**
   `1h c asia price 900; 2h c europe price 800; 3h c asia price 950`, with
   `--window 1 --margin 1 --outage americas 2h150ms 9h`. The Americas fail between Europe's check
   and its vote. Europe waits 7 hours and Asia 6, though both are healthy.
5. **A printed wait can be longer than the patience,** though the ticket says that no reported one
   is. `1h c asia price 900; 3h c europe price 800`, with
   `--patience 1190ms --outage europe 3h 3h1s`, prints `1.2 s`. It's only rounding.
6. **With one node to a region, two very busy offices can shut out the third.** Rule 8 starts at
   three nodes. With `--nodes 1 --window 1 --margin 1`, no faults and the file below, Asia's longest
   wait is 9 minutes 21 seconds. With two or three nodes it's 1.8 s.

       awk 'BEGIN { print "0h d americas quote"; for (t = 0; t < 600000; t += 20) {
         print t + 2 "ms d europe pay 30"
         if (t % 100 == 0) print t + 48 "ms d americas ship 9"
         if (t % 20000 == 0) print t + 387 "ms d asia price 9" } }' > busy.txt

## 2027-01-08, second review, at 0f2a9b8

The code is the same as at the review above, so its bug and its questions still stand.

### What I tried
- 5,000 runs of made-up deals, with 1 to 11 nodes, outages, loss and duplicates. Without
  `--patience`, each printed just what the build from before that option (f545eae) prints. I worked
  out the table of waits and the takeover counts again from the histories, and checked each takeover
  line against the margin and the outages. None was wrong.
- 20,000 replays with 3 to 12 nodes to a region, in which a minority of each region fails, comes
  back and fails again during commits and votes. Every edit and quote was answered in 10 seconds.
- 1,000 contests between busy offices, most with duplicates, up to 100%. None took over 5 seconds.
- Repeated and misspelled options, odd ways to write a time, UTF-16, two files joined, a 50 MB
  comment, a full disk, and the report fed back in as activity.
- About 100 large runs with dense bursts, duplicates, and outages that overlap. Those led to the bug.

### Bug
**A dense burst of edits takes over 14 GB on a network that both loses and repeats messages.**

    seq 0 99999 | awk '{ print int($1 / 100) "ms d asia price 900" }' > burst.txt
    tmp/main --summary --activity burst.txt --loss 20 --duplicates 20

- Right: a few hundred MB. README.md gives about 1 KB an edit, and 400 MB for 100,000 lines at one
  instant. None of its three costly things is here, and the rates are those of its own "bad
  network". The same lines, all at `0ms`, take 391 MB with the same options.
- Seen: it passed 14 GB after 16 seconds, and I stopped it. The first 25,000 lines take 565 MB, and
  the first 50,000 take 3.4 GB. With `--loss 5 --duplicates 5` the whole file finishes, in 13 GB,
  with every edit confirmed. It takes 889 MB with only `--loss 20`, 385 MB with only
  `--duplicates 20`, and 235 MB with neither.
- It needs a bulk load, since these 100,000 edits come in one second. Over ten seconds (`$1 / 10`)
  they take 1.9 GB. A like burst over a minute took under 250 MB.

### For the owner to decide
I don't count these as bugs. The first is an activity file, with `;` between its lines.

1. **A takeover that's seven hours old can stop a working deal for eleven more.**
   `1h c asia price 900; 2h c europe price 800; 3h c asia price 910; 7h c asia price 920;
   10h c asia price 950`, with
   `--window 1 --margin 1 --outage europe 2h200ms 9h --outage americas 6h 20h`. Europe is cut off
   just as it asks for votes, and Asia goes on committing. Back at 09:00, Europe deposes Asia,
   though its lead is long gone and the Americas have been out for three hours. Nothing commits
   until 20:00. The $950 waits 10 hours, or 2.6 ms if Europe's outage starts 100 ms sooner. NOTES.md
   allows it, as it does item 4 above, but here the Americas fail four hours after the check.
2. **Activity can be left out with no warning, and exit code 0.** `--activity a.txt --activity b.txt`
   replays only b.txt. And a file whose lines end in a bare carriage return, and whose first line is
   a comment, is read as one comment, so the report has no edits.
3. **Some outages cost several times what README.md's figures suggest.** The answers looked right.
   - 100,000 edits over a day, a third from each office in turn, take 31 seconds with
     `--outage asia 8h 24h`. Adding `--outage europe 0h 9h` makes it 92.
   - 100,000 edits from Europe in the first minute of a deal that Asia leads take 6 seconds with
     `--outage europe 0h 10m30s`. Adding `--margin 7` makes it 44.
