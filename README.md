# Quorums Close to the Customer

An exporter's sales offices in Asia, Europe and the Americas edit the same deals as the working day
moves around the world. Saving an edit takes about 3 ms in the region that has the deal, and 100 to
220 ms from abroad, so a deal should move to the region that's busy with it.

This command simulates the servers, or *nodes*, that would do that. You give it a day of sales
activity, or let it make one up, and it prints each deal's history and how long the staff waited.
Use it to choose how readily deals should move, and to see what an outage or a bad network would do.

## An example

Build the program with `stet build`, which writes tmp/main. Save this as day.txt:

    # time  deal   office    action
    1h      cocoa  asia      price 900
    9h      cocoa  europe    order 300
    10h     cocoa  europe    price 950
    11h     cocoa  europe    order 350
    12h     cocoa  europe    price 930
    13h     cocoa  europe    price 940
    16h     cocoa  americas  quote

Then replay it:

    $ tmp/main --activity day.txt
    Deal cocoa, first led by asia-1
    day  time (UTC)    node        position      wait  event
      1  01:00:00.002  asia-1             1    2.4 ms  asia prices it at $900 a tonne
      1  09:00:00.087  asia-1             2  168.6 ms  europe sets the order to 300 tonnes
      1  10:00:00.082  asia-1             3  167.7 ms  europe prices it at $950 a tonne
      1  11:00:00.082  asia-1             4  168.7 ms  europe sets the order to 350 tonnes
      1  12:00:00.085  asia-1             5  341.9 ms  europe prices it at $930 a tonne
      1  12:00:00.170  europe-1                        * tries a takeover, leading recent edits 4 to 1
      1  12:00:00.339  europe-1                        * takes over after 168.8 ms, with 5 edits recovered
      1  13:00:00.002  europe-1           6    2.5 ms  europe prices it at $940 a tonne
      1  16:00:00.096  americas-1             96.2 ms  americas quotes as of position 6: $940 a tonne, 350 tonnes
    Final terms: $940 a tonne, 350 tonnes

    Waiting times
                    edits  unanswered    median       95%   longest
    from asia           1           0    2.4 ms    2.4 ms    2.4 ms
    from europe         5           0  168.6 ms  341.9 ms  341.9 ms
    from americas       0           0         -         -         -
    leader at home      2           0    2.4 ms    2.5 ms    2.5 ms
    leader abroad       4           0  168.6 ms  341.9 ms  341.9 ms
    all                 6           0  167.7 ms  341.9 ms  341.9 ms
    quotes              1           0   96.2 ms   96.2 ms   96.2 ms

    Takeovers: 1 tried, 1 won, 0 lost, 0 undecided
    Median time to win the vote: 168.8 ms
    Times blocked before a vote: 0

Europe waits for Asia until its fourth edit earns it the deal, and its next edit takes 2.5 ms.

An edit's line shows when it was *committed*, or made final, and by which node. It also has the
edit's position in the history, and how long its author waited. A *quote* reads the deal's current
terms, and its line shows when staff got the answer, and from which node. Lines with a star are
about takeovers. Whatever was never committed or answered is listed last. In the waiting times,
"leader at home" counts the edits that were committed in their author's own region.

## How a deal moves

Each region has three nodes, unless you set `--nodes`. One node is a deal's *leader*, and it commits
an edit once a majority of its own region holds it. It answers a quote once such a majority confirms
that it still leads.

A region tries to take a deal over when it has made more of the recent edits than any other region,
by a margin. By default the last 6 edits count (`--window`), and the margin is 3 (`--margin`). One
of its nodes first checks who answers, in a *roll call*, and then asks for votes. It needs a
majority in every region. The region that has the deal replaces a silent leader by the same vote,
with no need for a lead, once staff have had to retry an edit or a quote.

## Trying outages and other days

`--outage` cuts off a node or a region between two times. When the leader is cut off, a neighbor
replaces it:

    $ tmp/main --activity day.txt --outage asia-1 2h 24h
    ...
      1  09:00:01.293  asia-3                          * tries to replace asia-1, which doesn't answer
      1  09:00:01.506  asia-3                          * takes over after 213.0 ms, with 1 edit recovered
      1  09:00:01.509  asia-3             2     1.6 s  europe sets the order to 300 tonnes

A region that's cut off blocks takeovers, but the leader goes on working:

    $ tmp/main --activity day.txt --outage americas 11h 14h
    ...
      1  12:00:01.000  europe-1                        * is blocked from taking over: no majority answers in americas
      1  13:00:00.089  asia-1             6  173.0 ms  europe prices it at $940 a tonne

With `--patience`, staff give up on an edit or a quote that has no answer that long after they made
it. An answer at exactly that time still counts.

    $ tmp/main --activity day.txt --outage europe 8h 9h30m --patience 30s
    ...
      1  09:30:02.488  asia-1             2   gave up  europe sets the order to 300 tonnes
    ...
    Times staff gave up: 1

Such a wait counts as unanswered in the waiting times. Giving up drops a quote, but never withdraws
an edit. The office resends it until it gets in, even if it then replaces a newer price.

Without `--activity`, the program makes up the deals and their edits:

    tmp/main                                               # two deals and one day
    tmp/main --summary --days 30 --edits 100               # the waiting times with takeovers
    tmp/main --summary --days 30 --edits 100 --margin 7    # and without: 7 is above the window
    tmp/main --loss 20 --duplicates 20 --nodes 5 --seed 9  # a bad network
    tmp/main --help                                        # every option

## Activity files

Each line has a time, a deal, an office and an action, with spaces or tabs between them. Times count
from midnight UTC on day 1, as in `8h30m` or `26h`, and so do those of `--outage`. The actions are
`price N` and `order N` (1 to 1000000000), `pay N` (0 to 365 days), `ship N` (week 1 to 53) and
`quote`. Blank lines, and those that start with `#`, are skipped.

Lines may come in any order, and those with equal times are made in the file's order. A deal is
first led by node 1 of the office on its earliest line. The run covers whole days through the latest
line's, or `--days` if that's more.

Lines end in a line feed, with or without a carriage return before it. Any other carriage return
makes its line bad, even in a comment. The program exits with 2 for a bad line, an unreadable file,
a second `--activity`, or one beside `--deals`, `--edits`, `--strays` or `--rushes`.

## Limits that you could meet

None of these loses a committed edit, but each keeps staff waiting.

- A region that fails between a takeover's roll call and its vote stops the deal until it's back,
  since the old leader has been deposed by then.
- A node that's cut off just as it asks for votes goes on asking when it's back. So it can depose a
  working leader hours later.
- For up to a minute after an outage, an office's new edits and quotes can wait behind an earlier
  edit of its own, which is stuck until its next retry.
- With heavy loss and only a bare majority of nodes working, replacing a leader can take hours,
  since a single roll call has to hear from nearly all of them.
- With one node to a region, two very busy offices can shut out the third for minutes.
- With a patience of under a second, staff never retry a quote. So quotes alone never have a failed
  leader replaced.

## Time and memory

Each deal is simulated whole, at about 1 KB an edit, and a deal with 900,000 edits takes about 15
seconds. A day of 100,000 lines, half of them quotes, takes under 2 seconds, or about 4 seconds and
330 MB if they're all at one instant. Memory grows in step with the number of edits on a bad network
too: 100,000 in one second, with 20% of messages lost and 20% repeated, take about 8 seconds and
330 MB. A run that doesn't fit in memory stops with exit code 102. Days with no edit or quote
outstanding cost next to nothing, whatever is cut off. Three things cost much more:

- A long outage is slow, since each waiting edit or quote is retried every minute.
  `--summary --deals 1 --days 8 --edits 100 --outage asia 0h 192h` takes about 9 seconds and 300 MB,
  or 3 seconds and 9 MB with `--patience 30s`. 100,000 edits over a day, a third from each office in
  turn, take about three minutes with `--outage asia 8h 24h --outage europe 0h 9h`.
- Time grows with up to the cube of the number of nodes. `--nodes 400` takes about 5 seconds.
- The window is counted again for each edit from abroad. One that holds all of a deal's 60,000 edits
  takes about 8 seconds.

## What's proved

The compiler proves these of the code that the command runs, when you run `stet prove`. They hold
for any number of nodes, however messages are lost, delayed, reordered or repeated. They assume that
no node forgets its state or forges a message. They cover the run's record, and putting that into
words is only tested.

**Every office sees the same history.** No two nodes ever disagree about a committed edit, and none
takes one back. An edit is committed only once a majority of the leader's region holds it. The run
records exactly the history of the node that's furthest on.

**A takeover loses nothing.** The winner has every edit that an earlier leader committed, before it
adds any of its own. Every leader but a deal's first was elected by a majority in every region. A
win or a loss is recorded only after its attempt, and at most once.

**No edit is repeated or out of turn.** An edit is in a history at most once, and only after its
office's previous one. That the simulated work is all that staff did, in the order that they did it,
is only tested. So is that an edit reaches the leader unaltered.

**No quote is stale or made up.** Each was asked for, and shows exactly the terms as of a committed
position. That position includes every edit that was committed before the quote was asked for, and
all the earlier edits of its own office.

**A node tries for a deal only with good reason.** A majority in every region has to have answered
its roll call. To take the deal from another region, its own must lead the recent edits that it
knows of by the margin, and the score that it reports is the true count. A quote never starts such a
takeover, and nor does resending an edit that staff gave up on. To replace a leader in its own
region, that leader must not have answered, and the node where an edit or a quote was retried must
have said that it's still waiting. Nodes answer roll calls truthfully. That a roll call starts when
it should, and lasts long enough to learn what the node has missed, is only tested.

**Staff are never told of a commit before it happens,** and a node that's cut off tells them
nothing.

**No recorded wait is longer than `--patience`,** though rounding can make a printed one look so. An
edit or a quote with no answer is `gave up` if that time ran out by the end of the run, and
otherwise `unanswered`. That staff who did get an answer in time are never shown as `gave up` is
only tested.

**Nodes act on what reaches them.** A leader adds each edit whose turn has come, and commits it as
soon as a majority of its region has answered. A node votes for a takeover unless it knows of one
that outranks it, and a takeover wins as soon as it has counted its majorities. If a roll call
that's still open shows that a silent leader should be replaced, the node does try, at any margin.

## What's only tested

The proofs don't show that anything gets done in the end, or how soon. `stet test --scripts` checks
these on examples and on random runs:

- Once a majority in every region can be reached, every edit gets in, whether or not staff gave up
  on it, and every quote that they still want is answered.
- With three or more nodes to a region, and one of them cut off once, every edit is confirmed within
  10 seconds. So is every quote answered, if staff wait that long.
- A region with a lead does try for the deal, and takeovers finish. One that's blocked leaves the
  leader working, and names the silent regions.
- A quote is as fast as an edit, and needs no third region. An edit or a quote that's held up by its
  office's earlier edit goes ahead as soon as that one commits.
- Staff retry on time, and stop when their patience runs out. Patience changes nothing until then.
- A node that's back from an outage has caught up a minute later.
- The simulator gives each node the window and the margin that you chose, shows it each of its
  commits at once, and records each event at the node and the time where it happened.
- Idle days are cheap, and a burst's memory grows in step with its edits.
- The options, the reading of activity files, the made-up days, the simulated network, and the
  report's words, percentiles and final terms are as described here and in NOTES.md.

Indexes and arithmetic are checked as the program runs, and so is that no event is planned for a
time that has passed. It isn't proved that the program never stops on such a check.

## For its next programmer

NOTES.md has the rules that must always hold, and the finer ones. The code is in src/:

| Part | Modules |
|-|-|
| A node's log | `replica`, with `edits`, `excerpt`, `messages` and `quorum` |
| A node's decisions | `steward`, whose parts in steward/ are routing, roll calls and takeovers, with `reminders` and `margin` |
| Quotes | `clerk`, `terms` |
| What staff do | `workday` makes it up, `activity` reads it, `requests` numbers it, and `staff` sees it through |
| The simulation | `simulation`, `cluster`, `network`, `offices`, `chronicle` |
| The command | `main`, `report` |
| The proof, in reading order | `moves`, `past`, `safety`, `recording`, `guarantees`, `freshness` |

The main claims are in `guarantees` and `replica`, and on `Steward.react` and `simulation.run`. Each
module's tests are beside it. src/whole_runs/ tests the outcomes of simulations, src/whole_reports/
has the command's exact output, and the scripts in test/ run the built program on large inputs.
