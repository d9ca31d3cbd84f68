# Quorums Close to the Customer

An exporter's offices in Asia, Europe and the Americas edit the same deals as the working day moves.
Each deal has its own log and leader. An edit commits on a majority of the leader's region, which
takes about 3 ms there and 100 to 220 ms from abroad. A region that leads the recent edits by a
margin takes the deal over, which needs a majority in every region. The region that has the deal
replaces its own silent leader by the same vote, with no lead, as soon as an edit is overdue. Each
office's edits commit in the order that it made them. A quote reads a deal's current terms, as
fast as an edit, once the leader has checked with a majority of its region that it still leads.

This program has the rules that each node follows, a simulated network, and a command that plays the
staff's day and prints each deal's history and the waiting times.

## Running it

Build it with `stet build`, which writes tmp/main.

    tmp/main                                # two deals, one day, with competing takeovers
    tmp/main --outage americas 10h 14h      # Europe can't take over while the Americas are cut off
    tmp/main --outage asia-1 2h 6h          # a leader fails, and is replaced
    tmp/main --summary --days 30 --edits 100               # the waiting times with takeovers
    tmp/main --summary --days 30 --edits 100 --margin 7    # and without: 7 is above the window
    tmp/main --loss 20 --duplicates 20 --nodes 5 --seed 9  # a bad network
    tmp/main --activity day.txt --margin 2                 # try a margin on a real day
    tmp/main --outage europe 9h 14h --patience 30s         # how often would staff walk away?
    tmp/main --help

A history has a line for each edit, with the leader that committed it and how long its author
waited. Lines with a star are takeovers:

    1  08:04:44.918  asia-2            20  418.2 ms  americas prices it at $940 a tonne
    1  08:04:44.959  europe-2                        * tries a takeover, leading recent edits 5 to 1
    1  08:04:45.016  americas-2                      * tries a takeover, leading recent edits 5 to 1
    1  08:04:45.062  europe-2                        * gives way to americas-2
    1  08:04:45.224  americas-2                      * takes over after 208.0 ms, with 20 edits recovered
    1  08:27:09.268  americas-2        21   95.0 ms  europe allows 45 days to pay

A replacement begins with `* tries to replace asia-1, which doesn't answer`, and counts as a
takeover.

### Replaying your own activity

`--activity FILE` replays edits and quotes, in place of `--deals`, `--edits`, `--strays` and
`--rushes`:

    # time  deal   office  action
    8h30m   cocoa  europe  price 1250
    9h      cocoa  asia    quote

Spaces or tabs separate the fields, and times are written as for `--outage`. The actions are
`price N` and `order N` (1 to 1000000000), `pay N` (0 to 365), `ship N` (1 to 53) and `quote`. Lines
may come in any order, and those with equal times are made in the file's order. A deal is first led
by node 1 of the office on its earliest line. The run covers whole days through the latest line's,
or `--days` if that's more. Lines end in a line feed, with or without a carriage return before it.
Any other carriage return makes its line bad, even in a comment. A bad line, an unreadable file or a
second `--activity` exits with 2.

A quote's line has the time when staff got the answer, and the node that gave it to them:

      1  08:30:00.002  europe-1         1    2.5 ms  europe prices it at $1,250 a tonne
      1  09:00:00.173  asia-1              173.6 ms  asia quotes as of position 1: $1,250 a tonne
    Final terms: $1,250 a tonne

A quote waits for its own office's earlier edits. It's retried like an edit, and can have a silent
leader replaced, but never counts toward a takeover. Those that are never answered are listed among
the uncommitted edits, and the waiting times have a last row for quotes.

### Letting staff give up

With `--patience TIME`, staff give up on an edit or a quote that has no answer that long after they
made it. An answer at exactly that time still counts. The wait is shown as `gave up`, and counts as
unanswered in the waiting times. The report ends with `Times staff gave up: N`.

      1  10:00:02.488  asia-1           2   gave up  europe prices it at $800 a tonne
      1  11:00:00.165  europe-1            165.4 ms  europe quotes as of position 2: $800 a tonne
      1  09:05:00.000                       gave up  not answered: europe asks for a quote

Giving up drops a quote, but never withdraws an edit, even one that then replaces a newer price. The
office resends it, and it has a silent leader replaced just as if staff were waiting. It gets in
once a majority in every region can be reached.

### Time and memory

Each deal is simulated whole, at about 1 KB an edit, and a deal with 900,000 edits takes about 15
seconds. A day of 100,000 lines, half of them quotes, takes under 2 seconds, or about 5 seconds and
400 MB if they're all at one instant. Memory grows in step with the number of edits on a bad network
too: 100,000 in one second, with 20% of messages lost and 20% repeated, take about 9 seconds and
330 MB. A run that doesn't fit in memory stops with exit code 102. Days with no edit or quote
outstanding cost next to nothing, whatever is cut off. Three things cost much more:

- A long outage, since each waiting edit or quote is retried every minute. With Asia cut off for 8
  days, a deal of 2,560 edits takes about 10 seconds and 200 MB. So does that day of 100,000 lines,
  with one office cut off for 8 hours. `--patience` saves little, since edits are still resent.
- Hundreds of nodes, since time grows with up to the cube of their number. `--nodes 400` takes about
  5 seconds.
- A huge window, which is counted again for each edit from abroad. One that holds all of a deal's
  60,000 edits takes about 8 seconds.

## What's proved

### The log

These hold for any number of regions and nodes, however messages are lost, delayed, reordered or
repeated, and whenever nodes choose to act. They're about the code that the command runs, and assume
that no node forgets its state or forges a message. A node's history is the committed part of its
log. The claims are mostly in src/guarantees.stet and src/replica.stet.

- Each log position has one value. Any two nodes' histories agree, and a node's history only grows.
- From the moment a node wins a takeover, its log starts with every edit that any node has committed
  under an earlier leader. Only then can it add its own.
- A leader commits only on answers from a majority of its own region, and every committed edit stays
  in the logs of a majority of some region.
- Every leader but a deal's first was elected by a majority in every region. So none is elected
  without a vote from each region.
- No edit is in a log twice, and a leader appends only the edits that it's given, unaltered.
- Each edit and quote names its office's previous edit in the list of work that's simulated. No
  history has an edit ahead of the one that it names, or without it. That the list has all that
  staff did, in the order that they did it, is only tested.
- A node acts on what reaches it. A leader adds each edit whose turn has come, and commits as soon
  as a majority of its own region has answered. A node votes for a takeover unless it knows of one
  that outranks it, and a takeover wins as soon as it has counted a majority in every region. That
  these steps get to happen is only tested.

### When a node tries a takeover

Before it asks for votes, a node holds a roll call, to see who answers and what it has missed. These
hold for each decision that a node makes, and the claims are in src/steward.stet. That a roll call
starts when it should, and stays open long enough for the answers, is only tested.

- A node tries only after a majority in every region has answered its roll call.
- It tries to take a deal from another region only when its own leads every other by the margin, and
  the score that it reports is the true count.
- The edits that count are the last `--window` that it knows of: its history, then the later commits
  that the roll call told of, then the other edits that have reached it, oldest first.
- A quote never counts. Neither a quote nor the resending of an edit that staff gave up on starts a
  takeover from another region.
- It tries to replace a leader in its own region only if that leader, the latest that it has heard
  of, hasn't answered, and an edit or a quote is overdue. That means that it was retried or resent
  at some node, and that node has answered that it still lacks the commit, or the quote's answer.
- It replaces nobody for an edit that's in its own history, unless another region reported that edit
  overdue when it was there already.
- If the roll call is still open when the conditions for a replacement are met, it does try, at any
  margin.
- It answers a roll call truthfully: with the latest leader that it knows of, the commits that it
  has and the caller lacks, and whether it has what's overdue. It makes up no retry.

### A whole run

These hold for every simulated run, and the claims are in src/simulation.stet and
src/chronicle.stet. They stop at the run's record, before it's put into words.

- The recorded commits are exactly the history of the node that's furthest on, numbered in order,
  with no edit twice, and each after the edit that it names as its office's previous one.
- No quote is made up. Each was asked for, and shows exactly the last price, order, payment and
  shipping as of a position that was committed when staff got the answer.
- No quote is stale. That position includes every edit that was committed before the time when it
  was asked for, and its office's previous edit, and so all of that office's earlier ones.
- Staff are told of a commit only after it happens. A node confirms only edits that are in its own
  history, and a node that's cut off ends nobody's wait.
- No wait is longer than `--patience`, though rounding can make a printed one look so, and no quote
  is recorded after that time.
- An edit or a quote with no recorded wait is `gave up` if its patience ran out by the end of the
  run, and otherwise `unanswered`. Without the option, nobody gives up.
- When staff first hear an answer in time, their wait is noted. That it's kept until the run ends,
  so that staff who got an answer are never shown as `gave up`, is only tested.
- A takeover's end is recorded only after its attempt, and at most once. A win has the number of
  edits that the winner recovered and the time since its attempt. A loss names the node that the
  loser now follows.

## What's only tested

- That anything gets done from end to end: that a region with a lead does try, that takeovers
  finish, and that once a majority in every region can be reached, every edit gets in and every
  quote that staff still want is answered.
- That with three or more nodes to a region, and one of them cut off once, every edit is confirmed
  and every quote answered within 10 seconds, if staff wait that long. That includes getting word of
  a retry to the leader's region, and pausing a contest between busy offices.
- That staff go on retrying until their patience runs out and then stop, that their later work goes
  on as usual, and that patience changes nothing until somebody gives up. That an edit which they
  gave up on still gets in, and within the 10 seconds above.
- That a quote needs no other region, is as fast as an edit, and goes ahead as soon as its office's
  edits commit. And that a node knows which of its quotes are still unanswered.
- That a blocked takeover leaves the present leader working, and names the silent regions.
- That a roll call's answers add up to what a majority of any region knew when it began. The proofs
  cover what each node answers, and what the caller does with the answers that it gets.
- That an edit keeps its contents on the way to the leader, including which edit it follows. The
  proofs about confirming it know it only by its number, and that numbers follow the order of making
  is tested too.
- That an edit which reached the leader early gets in as soon as the one before it does.
- That the simulator gives each steward its own replica and the chosen policy, and shows it each
  commit at once, so that no edit counts as both committed and waiting.
- That the simulator records each event at the node and the time where it happened, and that a loser
  gives way to some other node that really tried.
- When staff retry and nodes send reminders, and who wins a tie. That idle days are cheap, and that
  a node which comes back has caught up a minute later.
- That a burst's memory grows in step with its edits.
- The simulated network and staff, the report's words, percentiles and final terms, the options, and
  reading an activity file and putting its lines in order.

## What's checked as it runs

Indexes and arithmetic are checked, and so is that no event is planned for a time that has passed.
It isn't proved that the program never stops on such a check.

## Where things are in src/

| Part | Modules |
|-|-|
| A node's rules | `replica` keeps the log, `steward` routes edits and decides on takeovers, `clerk` answers quotes, with `quorum`, `margin`, `edits`, `excerpt`, `terms` and `messages` |
| The simulation | `cluster`, `network`, `offices`, `workday`, `simulation`, `chronicle` |
| The command | `main`, `activity`, `report` |
| The proof, in reading order | `moves`, `past`, `safety`, `recording`, `guarantees`, `freshness` |
